// These tests break each rule in `State.rules` on purpose. The routes never do, so nothing else
// would notice if a rule were weakened.
import time

const noon = Moment.from_seconds(1_800_000_000)
const evening = noon + 6h  // No ticket here is this late, so a lift at this time is in no load.

fn ticket(at: Moment, loaded_kg: Kg, stream: Stream = :garbage) -> Ticket {
  Ticket { weighing: Weighing { truck: "T1", at, stream, loaded_kg, empty_kg: 0 } }
}

fn bin(liters: Liters) -> Bin { Bin { street: "elm", liters } }

fn remark() -> Remark { Remark { by: "sue", at: noon, note: "" } }

fn month(number: time.Month) -> Month { time.YearMonth { year: 2026, month: number } }

fn edition(garbage_kg: Int) -> Edition {
  Edition { published: remark(), unallocated: Totals { garbage_kg }, neighborhoods: [] }
}

// Returns whether the rules let T1 make this edit in that role, to a State with one of everything.
fn is_allowed(role: Role, make_edit: fn(edit State)) -> Bool {
  var before = State {}
  before.neighborhoods.put("north", Neighborhood { name: "North" })
  before.streets.put("elm", Street { name: "Elm", neighborhood: "north" })
  before.lifts.put(("T1", evening, "a"), bin(240))
  before.tickets.put("1", ticket(noon, 900))
  before.tickets.put("void", Ticket {
    ..ticket(noon - 1h, 900),
    standing: Standing { voided: remark() },
  })

  rejected = Ticket {
    ..ticket(noon - 2h, 900, :recycling),
    standing: Standing { rejection: remark() },
  }

  before.tickets.put("rejected", rejected)
  before.tickets.put("rejected-void", Ticket {
    ..rejected,
    standing: Standing { rejection: remark(), voided: remark() },
  })

  before.editions.put((month(10), 1), edition(900))

  var after = copy before, tx = saved_state.fake_tx(access.caller_id(role, "T1"), noon, role.code)
  make_edit(edit after)
  saved_state.run_rules(before, after, edit tx)
  tx.broken_rule is none
}

fn may_mark(role: Role, change: fn(edit Standing)) -> Bool {
  is_allowed(role, state => {
    _ = state.tickets.update("1", row => change(edit row.standing))
  })
}

test "nobody but the admin changes keys" {
  key = Key { role: :supervisor, name: "eve", hash: "00" }
  expect not is_allowed(each(Role.all), state => state.keys.put("k", key))
}

test "every street is in a neighborhood that exists" {
  expect is_allowed(:supervisor, state => state.streets.remove("elm"))
  expect not is_allowed(:supervisor, state => state.neighborhoods.remove("north"))
  expect not is_allowed(:supervisor, state => state.streets.put("oak", Street {
    name: "Oak",
    neighborhood: "west",
  }))
}

test "a truck adds its own lifts, and nobody changes one" {
  role = each(Role.all)
  expect is_allowed(role, state => state.lifts.put(("T1", evening, "b"), bin(240)))
    == (role == :truck)
  expect not is_allowed(role, state => state.lifts.put(("T2", evening, "b"), bin(240)))
  expect not is_allowed(role, state => state.lifts.put(("T1", evening, "a"), bin(120)))
  expect not is_allowed(role, state => state.lifts.remove(("T1", evening, "a")))
}

test "the scale house adds tickets, and nobody reweighs or removes one" {
  role = each(Role.all)
  expect is_allowed(role, state => state.tickets.put("2", ticket(noon + 1h, 900)))
    == (role == :scale)
  expect not is_allowed(role, state => state.tickets.put("1", ticket(noon, 901)))
  expect not is_allowed(role, state => state.tickets.remove("1"))
}

test "only a supervisor reviews or voids a ticket, and nobody rejects garbage" {
  role = each(Role.all)
  review = Review { verdict: :accept, revision: 1, remark: remark() }
  expect may_mark(role, standing => { standing.review = review }) == (role == :supervisor)
  expect may_mark(role, standing => { standing.voided = remark() }) == (role == :supervisor)
  expect not may_mark(role, standing => { standing.rejection = remark() })
}

test "a review is made at the ticket's revision, which never goes back" {
  revision = each(0, 1, 2)
  review = Review { verdict: :accept, revision, remark: remark() }
  expect may_mark(:supervisor, standing => { standing.review = review }) == (revision == 1)
  expect may_mark(:supervisor, standing => { standing.revision = revision }) == (revision >= 1)
}

test "a ticket's bins don't change without its revision, and a new ticket has no review" {
  was = ticket(noon, 900)
  expect not keeps_reviews_honest(was, Ticket { ..was, bins: Map.of_pairs([(bin(120), 1)]) })

  review = Review { verdict: :accept, revision: 1, remark: remark() }
  expect not keeps_reviews_honest(none, Ticket { ..was, standing: Standing { review } })
}

test "a void ticket stays void" {
  expect not is_allowed(:supervisor, state => {
    _ = state.tickets.update("void", row => { row.standing.voided = none })
  })
}

test "a lift isn't saved unless its ticket's bins have it, nor a bin without its lift" {
  (adds_lift, adds_bin) = (each(true, false), each(true, false))
  is_saved = is_allowed(:truck, state => {
    if adds_lift { state.lifts.put(("T1", noon, "b"), bin(240)) }
    if adds_bin {
      _ = state.tickets.update("1", row => {
        row.bins[bin(240)] = 1
        row.standing.revision += 1
      })
    }
  })

  expect is_saved == (adds_lift == adds_bin)
}

test "a replacement names a void ticket, and starts with its rejection or lack of one" {
  (named, is_rejected) = (each("void", "rejected-void", "rejected", "nope"), each(true, false))
  standing = Standing { rejection: if is_rejected { remark() } else { none } }
  new = Ticket { ..ticket(noon + 1h, 900, :recycling), standing, replaces: named }
  expect is_allowed(:scale, state => state.tickets.put("2", new))
    == (named == if is_rejected { "rejected-void" } else { "void" })
}

test "nobody changes which ticket is replaced" {
  expect not is_allowed(each(Role.all), state => {
    _ = state.tickets.update("1", row => { row.replaces = "void" })
  })
}

test "only a supervisor withdraws a rejection, and not from a void ticket" {
  (role, id) = (each(Role.all), each("rejected", "rejected-void"))
  is_withdrawn = is_allowed(role, state => {
    _ = state.tickets.update(id, row => { row.standing.rejection = none })
  })

  expect is_withdrawn == (role == :supervisor and id == "rejected")
}

test "only a supervisor publishes, and only a month's next edition" {
  role = each(Role.all)
  key = (month(each(9, 10)), each(0, 1, 2, 3))
  expect is_allowed(role, state => state.editions.put(key, edition(901)))
    == (role == :supervisor and (key == (month(9), 1) or key == (month(10), 2)))
}

test "nobody removes an edition" {
  expect not is_allowed(each(Role.all), state => state.editions.remove((month(10), 1)))
}

test "what counted in a month is saved only with its edition" {
  published = each(9, 11)
  is_saved = is_allowed(:supervisor, state => {
    state.editions.put((month(published), 1), edition(900))
    state.counted.put(month(9), CountedLoads { by_id: Map() })
  })

  expect is_saved == (published == 9)
}
