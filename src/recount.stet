// Checks, at every save, that each ticket's bins are just the lifts of its load.
//
// This judges grouping.stet, so it shares no code with it, not even the four days.
import ./changed_rows { for_each_changed_lift, for_each_changed_ticket }
import ./state { Bin, State, Ticket }

const longest_load = 96h

type Counts = Map<Bin, Int>

// Returns whether every ticket's bins match the lifts, given that they did `before`.
//
// A batch of late lifts may touch a thousand loads, which are too many to count again. So a ticket
// isn't recounted if it has kept its bins, and gained just its new lifts.
pub fn bins_match_lifts(before: State, after: State) -> Bool {
  var gained = new_lifts_by_ticket(before, after), doubtful = Set<Text>()
  for_each_changed_ticket(before, after, (id, was, now) => {
    ticket = now else return
    added = gained.swap_remove(id) else Counts()
    if was is some(earlier) and earlier.standing.voided == ticket.standing.voided {
      if not has_gained_just(earlier, ticket, added) { doubtful.add(id) }
    } else {
      // A load ends here that didn't, or the reverse, so the truck's next one has changed too.
      doubtful.add(id)
      if following_ticket(after, ticket) is some(next) { doubtful.add(next) }
    }
  })

  doubtful.extend(gained.keys())  // These have new lifts, and yet weren't edited.
  doubtful.all(id => {
    ticket = after.tickets.get(id) else return false
    lifted = lifts_of(after, ticket)
    ticket.bins.size == lifted.size and ticket.bins.all((bin, count) => lifted.get(bin) == count)
  })
}

fn new_lifts_by_ticket(before: State, after: State) -> Map<Text, Counts> {
  // Most lifts come before their ticket does. So note a time from which a truck has none, to save
  // looking for each of the rest.
  var gained = Map<Text, Counts>(), open_since = Map<Text, Moment>()
  for_each_changed_lift(before, after, ((truck, at, _), _, now) => {
    bin = now else return
    if open_since.get(truck) is some(since) and since <= at { return }

    later = after.tickets.all_by(it => it.truck).under(truck).from((truck, at)).limit(1)
    if (copy later).through((truck, at + longest_load)).keys() is [id] {
      gained.get_or_insert(id, Counts()).increment(bin)
    } else if later.keys().is_empty() {
      open_since[truck] = at
    }
  })

  gained
}

fn has_gained_just(was: Ticket, now: Ticket, added: Counts) -> Bool {
  now.bins.size == was.bins.size + added.count((bin, _) => not was.bins.has(bin))
    and now.bins.all((bin, count) => count == (was.bins.get(bin) else 0) + (added.get(bin) else 0))
}

fn following_ticket(state: State, ticket: Ticket) -> Text? {
  (truck, at) = (ticket.weighing.truck, ticket.weighing.at)
  later = state.tickets.all_by(it => it.truck).after((truck, at))
  later.through((truck, at + longest_load)).limit(1).keys().first()
}

// What the truck lifted in the four days up to the ticket, and hadn't already emptied.
fn lifts_of(state: State, ticket: Ticket) -> Counts {
  var counts = Counts()
  if ticket.standing.voided is not none { return counts }
  (truck, at) = (ticket.weighing.truck, ticket.weighing.at)
  var lifts = state.lifts.all().from((truck, at - longest_load)).through((truck, at))
  earlier = state.tickets.all_by(it => it.truck).under(truck).before((truck, at))
  for emptied in earlier.reversed().limit(1) { lifts = lifts.after(emptied.walk_key()) }
  for lift in take lifts { counts.increment(lift.value()) }
  counts
}
