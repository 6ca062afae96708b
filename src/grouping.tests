type Truck = t1 | t2
type Street = elm | oak

// In days, so that ties and gaps of just four days come up often.
type Day = Int where 0 <= it <= 9
type Step = lift(Truck, Day, Street) | weigh(Truck, Day) | void(u8)

fn time_of(day: Day) -> Moment { Moment.from_seconds(1_800_000_000) + 24h * day }

fn weighing_of(truck: Truck, at: Moment) -> Weighing {
  Weighing { truck: truck.name, at, stream: :garbage, loaded_kg: 9000, empty_kg: 8000 }
}

test "whatever the order of posting, each lift is in its truck's next load within four days" (
  steps: List<Step>,
) {
  var state = State {}, lifts = List<(Truck, Day, Street)>(), tickets = Map<Text, (Truck, Day)>()
  for number, step in steps {
    match step {
      :lift(truck, day, street) => {
        key: LiftKey = (truck.name, time_of(day), "{number}")
        add_lifts(edit state, Map.of_pairs([(key, Bin { street: street.name, liters: 240 })]))
        lifts.push((truck, day, street))
      }
      :weigh(truck, day) => {
        if tickets.values().has((truck, day)) { continue }
        add_ticket(edit state, "{number}", weighing_of(truck, time_of(day)))
        tickets["{number}"] = (truck, day)
      }
      :void(choice) => {
        if tickets.is_empty() { continue }
        id = tickets.keys()[Int(choice) % tickets.size]
        void_ticket(edit state, id, Remark { by: "sue", at: time_of(9), note: "" })
        _ = tickets.swap_remove(id)
        expect state.tickets.get(id)?.bins.size == 0
      }
    }
  }

  for id, (truck, day) in tickets {
    bins = state.tickets.get(id)?.bins else panic("the ticket was added")
    for street in Street.all {
      expected = lifts.count(((lifted_by, lifted, on)) => {
        is_emptied =
          tickets.any((_, (other, emptied)) => other == truck and lifted <= emptied < day)
        lifted_by == truck and on == street and day - 4 <= lifted <= day and not is_emptied
      })

      expect (bins.get(Bin { street: street.name, liters: 240 }) else 0) == expected
    }
  }
}

test "a lift a moment too early or too late is left out, whichever is posted first" {
  at = time_of(5)
  var lifts = Map<LiftKey, Bin>()
  for (street, lifted) in [
    ("early", at - 96h - 1ms),
    ("first", at - 96h),
    ("last", at),
    ("late", at + 1ms),
  ] {
    lifts[("t1", lifted, "a")] = Bin { street, liters: 240 }
  }

  var state = State {}
  lifts_come_first = each(true, false)
  if lifts_come_first { add_lifts(edit state, lifts) }
  add_ticket(edit state, "1", weighing_of(:t1, at))
  if not lifts_come_first { add_lifts(edit state, lifts) }

  bins = state.tickets.get("1")?.bins else panic("the ticket was added")
  expect bins.map((bin, _) => bin.street).join(" ") == "first last"
}
