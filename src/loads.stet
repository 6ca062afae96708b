// Settles a month's tickets: fits bin weights to them, flags the implausible and shares each out.
//
// None of this is stored. It's worked out from the tickets and the map at each read, so it can't be
// out of date. Each month is fitted by itself, so that a trend isn't averaged away.
import json { Json }
import server/http
import ./calendar { Calendar, Month }
import ./fit { Lifted, Sample, Weights }
import ./screening { Misfit }
import ./shares { Allocation }
import ./state { LiftCount, Liters, Standing, State, Stream, Ticket, Weighing }

// For a route that settles months, which in a large city takes longer than most requests may.
pub const route_options = http.Options { slow: :cut }

// A ticket whose lifts have been found on the map. `lifted` leaves out those on unknown streets,
// and is empty if a supervisor has set the lifts aside.
pub data Entry {
  id: Text,
  weighing: Weighing,
  standing: Standing,
  lifts: Int,
  lifted: List<Lifted>,
  unknown_streets: List<Text>,
}

fn locate(state: State, id: Str, ticket: Ticket) -> Entry {
  var counts = Map<(Text, Liters), LiftCount>(), unknown = Set<Text>(), lifts = 0
  for bin, count in ticket.bins {
    lifts += count
    if state.streets.get(bin.street) is some(street) {
      key: (Text, Liters) = (street.neighborhood, bin.liters)
      counts[key] = (counts.get(key) else 0) + count
    } else {
      unknown.add(bin.street)
    }
  }

  // These are sorted so that the order in which lifts were posted can't tip a rounding.
  var lifted = counts.map(((neighborhood, liters), count) => Lifted { neighborhood, liters, count })
  lifted.sort_by(bins => (bins.neighborhood[..], bins.liters))
  if ticket.standing.verdict() == :set_aside { lifted.clear() }
  Entry {
    id,
    weighing: ticket.weighing,
    standing: ticket.standing,
    lifts,
    lifted,
    unknown_streets: unknown.keys().sorted(),
  }
}

// Returns none unless all that's in the load is known, since only then does its weight tell
// anything.
fn Entry.sample(self) -> Sample? {
  if @lifted.is_empty() or not @unknown_streets.is_empty() { return none }
  Sample { net_kg: @weighing.net_kg(), lifted: @lifted }
}

pub type Flag = unknown_streets | too_heavy | too_light
pub Flag is Json

pub type Status = allocated | in_review | unallocated | void
pub Status is Json

pub type Load {
  pub readonly entry: Entry,
  pub readonly allocation: Allocation,
  pub readonly expected_kg: Int?,
  pub readonly flag: Flag?,
}
  claim @allocation.net_kg == @entry.weighing.loaded_kg - @entry.weighing.empty_kg

  // A ticket is shared out if it has lifts on the map, and otherwise it isn't.
  claim @allocation.shares.is_empty() == @entry.lifted.is_empty()
  claim every share in @allocation.shares {
    @entry.lifted.any(bins => bins.neighborhood == share.neighborhood)
  }

pub fn Load.status(self) -> Status {
  if @entry.standing.voided is not none {
    :void
  } else if @allocation.shares.is_empty() {
    :unallocated
  } else if @flag is none or @entry.standing.verdict() == :accept {
    :allocated
  } else {
    :in_review
  }
}

// A rejected load was still lifted from recycling bins, so it's fitted and shared out as recycling.
// Only what it's counted as changes.
pub fn Load.counted_as(self) -> Stream {
  if @entry.standing.rejection is none { @entry.weighing.stream } else { :garbage }
}

// One stream's bin weights, and its implausible loads by id.
pub data StreamFit { weights: Weights, misfits: Map<Text, Misfit> }

fn fit_stream(entries: [Entry], stream: Stream) -> StreamFit {
  var ids = List<Text>(), samples = List<Sample>()
  for entry in entries {
    if entry.weighing.stream == stream and entry.sample() is some(sample) {
      ids.push(entry.id)
      samples.push(sample)
    }
  }

  screened = screening.screen(samples)
  var misfits = Map<Text, Misfit>()
  for i, id in ids {
    if screened.misfits[i] is some(misfit) { misfits[id] = misfit }
  }

  StreamFit { weights: screened.weights, misfits }
}

fn settle(entry: Entry, fitted: StreamFit) -> Load {
  weights = fitted.weights
  flag: Flag? = match fitted.misfits.get(entry.id) {
    some(:too_heavy) => :too_heavy
    some(:too_light) => :too_light
    none => if entry.unknown_streets.is_empty() { none } else { :unknown_streets }
  }

  expected_kg = if weights.loads > 0 {
    entry.sample().map(sample => weights.expected_kg(sample))
  } else {
    none
  }

  allocation = shares.allocate(entry.weighing.net_kg(), entry.lifted, weights)
  Load { entry, allocation, expected_kg, flag }
}

// `loads` are in order of time, and then of id.
pub data Settled { loads: List<Load>, garbage: StreamFit, recycling: StreamFit }

pub fn settle_month(state: State, city: Calendar, month: Month) -> Settled {
  tickets = state.tickets.all_by(it => it.time).from(city.start(month)).before(city.end(month))
  entries = tickets.map(row => locate(state, row.key(), row.value()))
  (garbage, recycling) = (fit_stream(entries, :garbage), fit_stream(entries, :recycling))
  loads = entries.map(entry => match entry.weighing.stream {
    :garbage => settle(entry, garbage)
    :recycling => settle(entry, recycling)
  })

  Settled { loads, garbage, recycling }
}
