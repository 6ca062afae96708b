// Finds a ticket's bins on today's map. An entry depends on no other load's weight.
import ./fit { Lifted, Sample }
import ./grouping
import ./reviews { ReviewState }
import ./state { Bin, LiftCount, Liters, Standing, State, Ticket, Weighing }

// A read holds all of a month's tickets at once, and a truck can send any number of street names.
const max_named_streets = 20
pub type NamedStreets = List<Text> where it.size <= max_named_streets

// A ticket whose lifts have been found on the map. `lifted` leaves out those on unknown streets,
// and is empty if a supervisor has set the lifts aside.
pub type Entry {
  pub readonly id: Text,
  pub readonly weighing: Weighing,
  pub readonly standing: Standing,
  pub readonly review_state: ReviewState,
  pub readonly replaces: Text?,
  pub readonly lifts: Int,
  pub readonly lifted: List<Lifted>,
  pub readonly unknown_streets: NamedStreets,  // The first few, in order.
  pub readonly unknown_street_count: Size,
  pub readonly may_be_reweighed: Bool,
}
  claim @review_state == reviews.state_of(@standing, not @unknown_streets.is_empty())
  claim if @review_state == :set_aside { @lifted.is_empty() }

pub spec fn has_bins_in(state: State, ticket: Ticket, neighborhood: Str) -> Bool {
  any bin, _ in ticket.bins {
    state.streets.row(bin.street) is some(street) and street.neighborhood == neighborhood
  }
}

// A ticket has nothing to be shared by if none of its bins is on the map, as when it has no lifts,
// or if they've been set aside.
pub spec fn has_nothing_to_share_by(state: State, ticket: Ticket) -> Bool {
  reviews.is_reviewed_as(ticket.standing, :set_aside)
    or every bin, _ in ticket.bins { state.streets.row(bin.street) is none }
}

pub spec fn is_garbage_with_no_lifts(ticket: Ticket) -> Bool {
  ticket.weighing.stream == :garbage and ticket.standing.voided is none and ticket.bins.size == 0
}

// Whether the entry says what's stored about its ticket.
pub spec fn Entry.is_true_to(self, state: State) -> Bool {
  opaque
  state.tickets.row(@id) is some(ticket)
    and @weighing == ticket.weighing
    and @standing == ticket.standing
    and @lifted.is_empty() == has_nothing_to_share_by(state, ticket)
    and @unknown_streets.is_empty()
      == (every bin, _ in ticket.bins { state.streets.row(bin.street) is not none })
    and every bins in @lifted { has_bins_in(state, ticket, bins.neighborhood) }
    and (not @may_be_reweighed or is_garbage_with_no_lifts(ticket))
}

// How many of these bins are of one size, and in one neighborhood.
spec fn count_of(
  state: State,
  bins: [MapEntry<Bin, LiftCount>],
  neighborhood: Text,
  liters: Int,
) -> Int {
  bins.sum(entry => {
    is_there =
      state.streets.row(entry.key.street) is some(street) and street.neighborhood == neighborhood
    if is_there and entry.key.liters == liters { entry.value } else { 0 }
  })
}

pub fn locate(state: State, id: Str) -> Entry {
  claim result.id == id and result.is_true_to(state)
  claim if state.tickets.row(id) is some(stored) {
    every bins in result.lifted {
      bins.count == count_of(state, stored.bins.entry_list(), bins.neighborhood, bins.liters)
    }
  }

  // No bin that's on the map is left out, unless the lifts have been set aside.
  claim if state.tickets.row(id) is some(stored) and not result.lifted.is_empty() {
    every bin, _ in stored.bins {
      if state.streets.row(bin.street) is some(street) {
        any bins in result.lifted {
          bins.neighborhood == street.neighborhood and bins.liters == bin.liters
        }
      }
    }
  }

  ticket = state.tickets.get(id) else panic("an index has only stored tickets")
  var counts = Map<(Text, Liters), LiftCount>(), unknown = Set<Text>(), lifts = 0
  for bin, count in ticket.bins {
    invariant every done, _ in ticket.bins {
      _rest.has(done)
        or if state.streets.row(done.street) is none { unknown.size > 0 } else { counts.size > 0 }
    }

    invariant every done, _ in ticket.bins {
      if not _rest.has(done) and state.streets.row(done.street) is some(street) {
        counts.has((street.neighborhood, done.liters))
      }
    }

    invariant unknown.size == 0
      or any done, _ in ticket.bins { state.streets.row(done.street) is none }
    invariant counts.size == 0
      or any done, _ in ticket.bins { state.streets.row(done.street) is not none }
    invariant every (neighborhood, _), _ in counts { has_bins_in(state, ticket, neighborhood) }
    invariant every place: Text {
      every liters: Liters {
        (counts.get((place, liters)) else 0) + count_of(state, _rest.entry_list(), place, liters)
          == count_of(state, ticket.bins.entry_list(), place, liters)
      }
    }

    lifts += count
    if state.streets.get(bin.street) is some(street) {
      key: (Text, Liters) = (street.neighborhood, bin.liters)
      counts[key] = (counts.get(key) else 0) + count
    } else {
      unknown.add(bin.street)
    }
  }

  // These are sorted so that the order in which lifts were posted can't tip a rounding.
  var lifted = counts.map(((neighborhood, liters), count) => Lifted { neighborhood, liters, count })
  lifted.sort_by(bins => (bins.neighborhood[..], bins.liters))

  review_state = reviews.state_of(ticket.standing, has_unknown_streets: unknown.size > 0)
  if review_state == :set_aside { lifted.clear() }
  Entry {
    id,
    weighing: ticket.weighing,
    standing: ticket.standing,
    review_state,
    replaces: ticket.replaces,
    lifts,
    lifted,
    unknown_streets: unknown.keys().sorted().first_items(max_named_streets),
    unknown_street_count: unknown.size,
    may_be_reweighed: may_be_reweighed(state, ticket),
  }
}

// A load that the plant turns away may be weighed again at the dump, with nothing lifted between.
fn may_be_reweighed(state: State, ticket: Ticket) -> Bool {
  claim if result { is_garbage_with_no_lifts(ticket) }

  ticket.weighing.stream == :garbage
    and ticket.standing.voided is none
    and ticket.bins.is_empty()
    and grouping.previous_ticket(state, ticket.weighing)?.standing.rejection is not none
}

// Returns none unless all that's in the load is known, since only then does its weight tell
// anything.
pub fn Entry.sample_to_judge(self) -> Sample? {
  if @lifted.is_empty() or not @unknown_streets.is_empty() { return none }
  Sample { net_kg: @weighing.net_kg(), lifted: @lifted }
}

// Returns none for a small load too, which has no part in the fit or in judging any other.
pub spec fn Entry.sample_to_fit(self) -> Sample? {
  if fit.is_small(@lifted) { none } else { @sample_to_judge() }
}
