// The lists of tickets and of changes are in order of time, and then of id. In both, a cursor is
// the id of the last ticket seen.
import error
import ./entries { Entry }
import ./state { Id, State }

pub type Position = (Moment, Text)

pub fn position_of(entry: Entry) -> Position { (entry.weighing.at, entry.id) }

// The position that a page comes after, in a list that has nothing before `start`.
pub fn last_seen(state: State, cursor: Id?, start: Moment) -> Position {
  if cursor is some(id) {
    ticket = error.check_field("cursor", state.tickets.get(id), "isn't from an earlier page")
    if ticket.weighing.at >= start { return (ticket.weighing.at, id) }
  }

  (start, "")
}
