import ./state { LiftCount, Remark, Weighing }

const noon = Moment.from_seconds(1_800_000_000)

fn bin(street: Str) -> Bin { Bin { street, liters: 240 } }

fn lift(edit state: State, at: Moment, street: Str, truck: Str = "T1") {
  state.lifts.insert((truck, at, street), bin(street))
}

// Stores a ticket that says it has these bins, whatever was lifted.
fn put_ticket(edit state: State, id: Str, at: Moment, streets: [Str]) {
  var bins = Map<Bin, LiftCount>()
  for street in streets { bins[bin(street)] = streets.count(other => other == street) }
  weighing = Weighing { truck: "T1", at, stream: :garbage, loaded_kg: 900, empty_kg: 0 }
  state.tickets.put(id, Ticket { weighing, bins })
}

fn mark_void(edit state: State, id: Str) {
  remark = Remark { by: "sue", at: noon, note: "" }
  _ = state.tickets.update(id, ticket => { ticket.standing.voided = remark })
}

// The morning's load has a bin on Elm, and the evening's has one on Oak and one on Pier.
fn passes(make_edit: fn(edit State)) -> Bool {
  var before = State {}
  lift(edit before, noon - 4h, "elm")
  lift(edit before, noon, "oak")
  lift(edit before, noon + 2h, "pier")
  put_ticket(edit before, "morning", noon - 3h, ["elm"])
  put_ticket(edit before, "evening", noon + 6h, ["oak", "pier"])

  var after = copy before
  make_edit(edit after)
  bins_match_lifts(before, after)
}

// Each way of filling a load with up to two bins from each street.
fn any_bins() -> List<Str> {
  var streets = List<Str>()
  for street in ["elm", "oak", "pier"] {
    for _ in 0..each(0..3) { streets.push(street) }
  }

  streets
}

test "a ticket's bins don't change by themselves" {
  bins = any_bins()
  expect passes(state => put_ticket(edit state, "evening", noon + 6h, bins))
    == (bins == ["oak", "pier"])
}

test "a late lift has to be added to its load, once" {
  bins = any_bins()
  is_passed = passes(state => {
    lift(edit state, noon + 6h, "oak")
    put_ticket(edit state, "evening", noon + 6h, bins)
  })

  expect is_passed == (bins == ["oak", "oak", "pier"])
}

test "a lift needs no ticket only if its truck has none in the next four days" {
  expect not passes(state => lift(edit state, noon - 99h, "elm"))
  expect passes(state => lift(edit state, noon - 99h - 1ms, "elm"))
  expect passes(state => lift(edit state, noon + 6h + 1ms, "elm"))
  expect passes(state => lift(edit state, noon, "elm", truck: each("T0", "T2")))
}

test "a late lift isn't missed among others that have no ticket" {
  expect not passes(state => {
    lift(edit state, noon - 200h, "elm")
    lift(edit state, noon - 200h, "elm", truck: "T0")
    lift(edit state, noon + 7h, "elm")
    lift(edit state, noon + 1h, "elm")
  })
}

test "a late ticket has to take its lifts from the next one" {
  (own, next) = (any_bins(), any_bins())
  is_passed = passes(state => {
    put_ticket(edit state, "noon", noon, own)
    put_ticket(edit state, "evening", noon + 6h, next)
  })

  expect is_passed == (own == ["oak"] and next == ["pier"])
}

test "a void ticket has to give its lifts to the next one" {
  (own, next) = (any_bins(), any_bins())
  is_passed = passes(state => {
    put_ticket(edit state, "morning", noon - 3h, own)
    mark_void(edit state, "morning")
    put_ticket(edit state, "evening", noon + 6h, next)
  })

  expect is_passed == (own.is_empty() and next == ["elm", "oak", "pier"])
}
