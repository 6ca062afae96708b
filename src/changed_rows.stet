// Loops over the rows that a change to the stored data added, edited or removed.
//
// The store has no such loop, and `all_changes` finds those rows without reading the whole table.
// It stops at a row that's given false, and visits that one again. So these always give true, and
// each row is visited just once.
import ./state { Bin, LiftKey, State, Ticket }

pub fn for_each_changed_ticket(before: State, after: State, visit: fn(Text, Ticket?, Ticket?)) {
  _ = after.tickets.all_changes(before.tickets, (id, was, now) => {
    visit(id, was, now)
    true
  })
}

pub fn for_each_changed_lift(before: State, after: State, visit: fn(LiftKey, Bin?, Bin?)) {
  _ = after.lifts.all_changes(before.lifts, (key, was, now) => {
    visit(key, was, now)
    true
  })
}
