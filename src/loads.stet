// Settles a month's tickets: fits bin weights to them, flags the implausible and shares each out.
//
// None of this is stored. It's worked out from the tickets and the map at each read, so it can't be
// out of date. Each month is fitted by itself, so that a trend isn't averaged away.
import json { Json }
import ./bands
import ./calendar { Calendar, Month }
import ./fit { Lifted, Sample, Weights }
import ./grouping
import ./screening { Misfit }
import ./shares { Allocation }
import ./state { Bin, LiftCount, Liters, Standing, State, Stream, Ticket, Verdict, Weighing }

// A read holds all of a month's tickets at once, and a truck can send any number of street names.
const max_named_streets = 20
pub type NamedStreets = List<Text> where it.size <= max_named_streets

// A ticket whose lifts have been found on the map. `lifted` leaves out those on unknown streets,
// and is empty if a supervisor has set the lifts aside.
pub data Entry {
  id: Text,
  weighing: Weighing,
  standing: Standing,
  replaces: Text?,
  lifts: Int,
  lifted: List<Lifted>,
  unknown_streets: NamedStreets,  // The first few, in order.
  unknown_street_count: Size,
  may_be_reweighed: Bool,
}

// Whether a supervisor gave this verdict on the ticket as it is now.
pub spec fn is_reviewed_as(standing: Standing, verdict: Verdict) -> Bool {
  standing.review is some(review)
    and review.revision == standing.revision
    and review.verdict == verdict
}

// Whether a supervisor's last word on the ticket was to set it aside, however long ago.
pub spec fn was_set_aside(standing: Standing) -> Bool {
  standing.review is some(review) and review.verdict == :set_aside
}

// Accepting a load's unknown streets doesn't accept its weight, nor the reverse.
pub spec fn is_accepted_with(standing: Standing, flag: Flag?) -> Bool {
  is_reviewed_as(standing, :accept)
    and standing.review?.had_unknown_streets == (flag == :unknown_streets)
}

pub spec fn has_bins_in(state: State, ticket: Ticket, neighborhood: Str) -> Bool {
  any bin, _ in ticket.bins {
    state.streets.row(bin.street) is some(street) and street.neighborhood == neighborhood
  }
}

// A ticket has nothing to be shared by if none of its bins is on the map, as when it has no lifts,
// or if they've been set aside.
pub spec fn has_nothing_to_share_by(state: State, ticket: Ticket) -> Bool {
  is_reviewed_as(ticket.standing, :set_aside)
    or every bin, _ in ticket.bins { state.streets.row(bin.street) is none }
}

pub spec fn is_garbage_with_no_lifts(ticket: Ticket) -> Bool {
  ticket.weighing.stream == :garbage and ticket.standing.voided is none and ticket.bins.size == 0
}

// Whether the entry says what's stored about its ticket.
pub spec fn Entry.is_true_to(self, state: State) -> Bool {
  opaque
  state.tickets.row(@id) is some(ticket)
    and @weighing == ticket.weighing
    and @standing == ticket.standing
    and @lifted.is_empty() == has_nothing_to_share_by(state, ticket)
    and @unknown_streets.is_empty()
      == (every bin, _ in ticket.bins { state.streets.row(bin.street) is not none })
    and every bins in @lifted { has_bins_in(state, ticket, bins.neighborhood) }
    and (not @may_be_reweighed or is_garbage_with_no_lifts(ticket))
}

// How many of these bins are of one size, and in one neighborhood.
spec fn count_of(
  state: State,
  bins: [MapEntry<Bin, LiftCount>],
  neighborhood: Text,
  liters: Int,
) -> Int {
  bins.sum(entry => {
    is_there =
      state.streets.row(entry.key.street) is some(street) and street.neighborhood == neighborhood
    if is_there and entry.key.liters == liters { entry.value } else { 0 }
  })
}

fn locate(state: State, id: Str) -> Entry {
  claim result.id == id and result.is_true_to(state)
  claim if state.tickets.row(id) is some(stored) {
    every bins in result.lifted {
      bins.count == count_of(state, stored.bins.entry_list(), bins.neighborhood, bins.liters)
    }
  }

  // No bin that's on the map is left out, unless the lifts have been set aside.
  claim if state.tickets.row(id) is some(stored) and not result.lifted.is_empty() {
    every bin, _ in stored.bins {
      if state.streets.row(bin.street) is some(street) {
        any bins in result.lifted {
          bins.neighborhood == street.neighborhood and bins.liters == bin.liters
        }
      }
    }
  }

  ticket = state.tickets.get(id) else panic("an index has only stored tickets")
  var counts = Map<(Text, Liters), LiftCount>(), unknown = Set<Text>(), lifts = 0
  for bin, count in ticket.bins {
    invariant every done, _ in ticket.bins {
      _rest.has(done)
        or if state.streets.row(done.street) is none { unknown.size > 0 } else { counts.size > 0 }
    }

    invariant every done, _ in ticket.bins {
      if not _rest.has(done) and state.streets.row(done.street) is some(street) {
        counts.has((street.neighborhood, done.liters))
      }
    }

    invariant unknown.size == 0
      or any done, _ in ticket.bins { state.streets.row(done.street) is none }
    invariant counts.size == 0
      or any done, _ in ticket.bins { state.streets.row(done.street) is not none }
    invariant every (neighborhood, _), _ in counts { has_bins_in(state, ticket, neighborhood) }
    invariant every place: Text {
      every liters: Liters {
        (counts.get((place, liters)) else 0) + count_of(state, _rest.entry_list(), place, liters)
          == count_of(state, ticket.bins.entry_list(), place, liters)
      }
    }

    lifts += count
    if state.streets.get(bin.street) is some(street) {
      key: (Text, Liters) = (street.neighborhood, bin.liters)
      counts[key] = (counts.get(key) else 0) + count
    } else {
      unknown.add(bin.street)
    }
  }

  // These are sorted so that the order in which lifts were posted can't tip a rounding.
  var lifted = counts.map(((neighborhood, liters), count) => Lifted { neighborhood, liters, count })
  lifted.sort_by(bins => (bins.neighborhood[..], bins.liters))
  if ticket.standing.verdict() == :set_aside { lifted.clear() }
  Entry {
    id,
    weighing: ticket.weighing,
    standing: ticket.standing,
    replaces: ticket.replaces,
    lifts,
    lifted,
    unknown_streets: unknown.keys().sorted().first_items(max_named_streets),
    unknown_street_count: unknown.size,
    may_be_reweighed: may_be_reweighed(state, ticket),
  }
}

// A load that the plant turns away may be weighed again at the dump, with nothing lifted between.
fn may_be_reweighed(state: State, ticket: Ticket) -> Bool {
  ticket.weighing.stream == :garbage
    and ticket.standing.voided is none
    and ticket.bins.is_empty()
    and grouping.previous_ticket(state, ticket.weighing)?.standing.rejection is not none
}

// Returns none unless all that's in the load is known, since only then does its weight tell
// anything.
fn Entry.sample(self) -> Sample? {
  if @lifted.is_empty() or not @unknown_streets.is_empty() { return none }
  Sample { net_kg: @weighing.net_kg(), lifted: @lifted }
}

// Returns none for a small load too, which has no part in the fit or in judging any other.
spec fn Entry.full_sample(self) -> Sample? {
  if fit.is_small(@lifted) { none } else { @sample() }
}

fn Entry.is_accepted(self) -> Bool {
  @standing.verdict() == :accept
    and @standing.review?.had_unknown_streets == not @unknown_streets.is_empty()
}

pub type Flag = unknown_streets | too_heavy | too_light | maybe_reweighed | lifts_changed
pub Flag is Json

// `lifts_changed` is only for a load that would otherwise have no flag.
spec fn finds_fault(flag: Flag?) -> Bool { flag is not none and flag != :lifts_changed }

pub type Status = allocated | in_review | unallocated | void
pub Status is Json

pub type Load {
  pub readonly entry: Entry,
  pub readonly allocation: Allocation,
  pub readonly expected_kg: Int?,
  pub readonly flag: Flag?,
}
  claim @allocation.net_kg == @entry.weighing.loaded_kg - @entry.weighing.empty_kg

  // A ticket is shared out if it has lifts on the map, and otherwise it isn't.
  claim @allocation.shares.is_empty() == @entry.lifted.is_empty()
  claim every share in @allocation.shares {
    @entry.lifted.any(bins => bins.neighborhood == share.neighborhood)
  }

  // A load with a street that isn't on the map, or with an implausible weight, is flagged.
  claim (@flag == :unknown_streets) == not @entry.unknown_streets.is_empty()
  claim if @flag == :maybe_reweighed { @entry.may_be_reweighed }
  claim if not finds_fault(@flag) and not @entry.lifted.is_empty() {
    screening.is_plausible(@allocation.net_kg, @entry.lifted, @expected_kg)
  }

  // Nothing else counts against a small load's weight.
  claim if @flag is some(:too_heavy | :too_light) and fit.is_small(@entry.lifted) {
    not screening.is_plausible(@allocation.net_kg, @entry.lifted, @expected_kg)
  }

  // One that's shared out in spite of a `set_aside` is flagged too.
  claim (@flag == :lifts_changed)
    == (was_set_aside(@entry.standing) and not @entry.lifted.is_empty() and not finds_fault(@flag))

pub fn Load.status(self) -> Status {
  spec is_void = @entry.standing.voided is not none
  claim (result == :void) == is_void
  claim (result == :unallocated) == (not is_void and @entry.lifted.is_empty())

  // Only accepting its present revision and kind of flag takes a flagged load out of the queue.
  claim (result == :in_review)
    == (not is_void
      and not @entry.lifted.is_empty()
      and @flag is not none
      and not is_accepted_with(@entry.standing, @flag))

  if @entry.standing.voided is not none {
    :void
  } else if @allocation.shares.is_empty() {
    :unallocated
  } else if @flag is none or @entry.is_accepted() {
    :allocated
  } else {
    :in_review
  }
}

// A rejected load was still lifted from recycling bins, so it's fitted and shared out as recycling.
// Only what it's counted as changes.
pub fn Load.counted_as(self) -> Stream {
  if @entry.standing.rejection is none { @entry.weighing.stream } else { :garbage }
}

// One stream's bin weights, and its implausible loads by id, apart from small ones.
pub data StreamFit { weights: Weights, misfits: Map<Text, Misfit> }

// The loads of one stream whose weight is judged, and that aren't small.
spec fn samples_of(entries: [Entry], stream: Stream) -> [Sample] {
  entries.filter_map(entry => if entry.weighing.stream == stream {
    entry.full_sample()
  } else {
    none
  })
}

// Whether the median of its own stream's entries gives no reason to flag it.
spec fn Entry.passes_its_band(self, entries: [Entry]) -> Bool {
  sample = @full_sample() else return true
  bands.passes(sample, screening.possible(samples_of(entries, @weighing.stream)))
}

fn fit_stream(entries: [Entry], stream: Stream) -> StreamFit {
  claim every entry in entries {
    if entry.weighing.stream == stream and not result.misfits.has(entry.id) {
      entry.passes_its_band(entries)
    }
  }

  claim every entry in entries {
    if entry.weighing.stream == stream
        and not result.misfits.has(entry.id)
        and entry.full_sample() is some(sample) {
      screening.could_weigh(sample.net_kg, sample.lifted)
        and screening.is_near(sample.net_kg, result.weights.expected_kg(sample))
    }
  }

  var ids = List<Text>(), samples = List<Sample>()
  for at, entry in entries {
    invariant ids.size == samples.size
    invariant identical(samples[..], samples_of(entries[..at], stream))
    invariant every done in entries[..at] {
      if done.weighing.stream == stream and done.full_sample() is some(sample) {
        any i in 0..ids.size { ids[i] == done.id and identical(samples[i], sample) }
      }
    }

    if entry.weighing.stream == stream
        and entry.sample() is some(sample)
        and not sample.is_small() {
      ids.push(entry.id)
      samples.push(sample)
    }
  }

  screened = screening.screen(samples)
  var misfits = Map<Text, Misfit>()
  for i, id in ids {
    invariant every done in 0..i { screened.misfits[done] is none or misfits.has(ids[done]) }

    if screened.misfits[i] is some(misfit) { misfits[id] = misfit }
  }

  StreamFit { weights: screened.weights, misfits }
}

fn settle(entry: Entry, fitted: StreamFit) -> Load {
  claim identical(result.entry, entry)
  claim if fitted.misfits.has(entry.id) and entry.full_sample() is not none {
    finds_fault(result.flag)
  }

  proved require if not fitted.misfits.has(entry.id) and entry.full_sample() is some(sample) {
    screening.could_weigh(sample.net_kg, sample.lifted)
      and screening.is_near(sample.net_kg, fitted.weights.expected_kg(sample))
  }

  (weights, sample) = (fitted.weights, entry.sample())
  expected_kg = if weights.loads > 0 { sample.map(it => weights.expected_kg(it)) } else { none }
  misfit = match sample {
    some(small) if small.is_small() => screening.judge_small(small, expected_kg)
    some(_) => fitted.misfits.get(entry.id)
    none => none
  }

  // A `set_aside` that still stands leaves nothing to share by.
  set_aside_has_lapsed =
    entry.standing.review?.verdict == :set_aside and not entry.lifted.is_empty()
  flag: Flag? = match misfit {
    _ if not entry.unknown_streets.is_empty() => :unknown_streets
    _ if entry.may_be_reweighed => :maybe_reweighed
    some(:too_heavy) => :too_heavy
    some(:too_light) => :too_light
    none if set_aside_has_lapsed => :lifts_changed
    none => none
  }

  allocation = shares.allocate(entry.weighing.net_kg(), entry.lifted, weights)
  Load { entry, allocation, expected_kg, flag }
}

// `loads` are in order of time, and then of id.
pub data Settled { loads: List<Load>, garbage: StreamFit, recycling: StreamFit }

pub fn settle_month(state: State, city: Calendar, month: Month) -> Settled {
  // There's a load for each of the month's tickets, and no other.
  claim any State.tickets_in(_, _, asked) returned ids {
    asked == month and result.loads.map(load => load.entry.id) == ids
  }

  claim every load in result.loads { load.entry.is_true_to(state) }
  claim every load in result.loads {
    finds_fault(load.flag) or load.entry.passes_its_band(result.loads.map(each => each.entry))
  }

  entries = state.tickets_in(city, month).map(id => locate(state, id))
  (garbage, recycling) = (fit_stream(entries, :garbage), fit_stream(entries, :recycling))
  loads = entries.map(entry => match entry.weighing.stream {
    :garbage => settle(entry, garbage)
    :recycling => settle(entry, recycling)
  })

  prove every entry in entries { entry.is_true_to(state) }
  prove every i, load in loads { identical(load.entry, entries[i]) }
  prove identical(loads.map(each => each.entry), entries)
  prove every i, load in loads {
    finds_fault(load.flag) or entries[i].passes_its_band(entries)
  }

  Settled { loads, garbage, recycling }
}
