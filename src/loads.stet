// Settles a month's tickets: each is found on the map, judged, flagged and shared out.
//
// None of this is stored. It's worked out from the tickets and the map at each read, so it can't be
// out of date. Each month is fitted by itself, so that a trend isn't averaged away.
import json { Json }
import ./calendar { Calendar, Month }
import ./entries { Entry, locate }
import ./fit
import ./flags { doubts_streets_or_weight, Flag }
import ./judging { fit_stream, Judgment, passes_its_band, StreamFit }
import ./reviews
import ./screening
import ./shares { Allocation }
import ./state { Standing, State, Stream }

// Accepting a load's unknown streets doesn't accept its weight, nor the reverse.
pub spec fn is_accepted_with(standing: Standing, flag: Flag?) -> Bool {
  reviews.is_reviewed_as(standing, :accept)
    and standing.review?.had_unknown_streets == (flag == :unknown_streets)
}

pub type Status = allocated | in_review | unallocated | void
pub Status is Json

pub type Load {
  pub readonly entry: Entry,
  pub readonly allocation: Allocation,
  pub readonly expected_kg: Int?,
  pub readonly flag: Flag?,
}
  claim @allocation.net_kg == @entry.weighing.loaded_kg - @entry.weighing.empty_kg

  // A ticket is shared out if it has lifts on the map, and otherwise it isn't.
  claim @allocation.shares.is_empty() == @entry.lifted.is_empty()
  claim every share in @allocation.shares {
    @entry.lifted.any(bins => bins.neighborhood == share.neighborhood)
  }

  // A load with a street that isn't on the map, or with an implausible weight, is flagged.
  claim (@flag == :unknown_streets) == not @entry.unknown_streets.is_empty()
  claim if @flag == :maybe_reweighed { @entry.may_be_reweighed }
  claim if not doubts_streets_or_weight(@flag) and not @entry.lifted.is_empty() {
    screening.is_plausible(@allocation.net_kg, @entry.lifted, @expected_kg)
  }

  // Nothing else counts against a small load's weight.
  claim if @flag is some(:too_heavy | :too_light) and fit.is_small(@entry.lifted) {
    not screening.is_plausible(@allocation.net_kg, @entry.lifted, @expected_kg)
  }

  // One that's shared out in spite of a `set_aside` is flagged too.
  claim (@flag == :lifts_changed)
    == (reviews.was_set_aside(@entry.standing)
      and not @entry.lifted.is_empty()
      and not doubts_streets_or_weight(@flag))

pub fn Load.status(self) -> Status {
  spec is_void = @entry.standing.voided is not none
  claim (result == :void) == is_void
  claim (result == :unallocated) == (not is_void and @entry.lifted.is_empty())

  // Only accepting its present revision and kind of flag takes a flagged load out of the queue.
  claim (result == :in_review)
    == (not is_void
      and not @entry.lifted.is_empty()
      and @flag is not none
      and not is_accepted_with(@entry.standing, @flag))

  if @entry.standing.voided is not none {
    :void
  } else if @allocation.shares.is_empty() {
    :unallocated
  } else if @flag is none or @entry.review_state == :accepted {
    :allocated
  } else {
    :in_review
  }
}

// A rejected load was still lifted from recycling bins, so it's fitted and shared out as recycling.
// Only what it's counted as changes.
pub fn Load.counted_as(self) -> Stream {
  if @entry.standing.rejection is none { @entry.weighing.stream } else { :garbage }
}

fn settle(entry: Entry, fitted: StreamFit) -> Load {
  claim identical(result.entry, entry)
  claim if fitted.misfits.has(entry.id) and entry.sample_to_fit() is not none {
    doubts_streets_or_weight(result.flag)
  }

  proved require if fit.is_small(entry.lifted) { not fitted.misfits.has(entry.id) }

  Judgment { expected_kg, misfit } = fitted.judge(entry)
  flag = flags.first_that_applies(entry, misfit)
  allocation = shares.allocate(entry.weighing.net_kg(), entry.lifted, fitted.weights)
  Load { entry, allocation, expected_kg, flag }
}

// `loads` are in order of time, and then of id.
pub data Settled { loads: List<Load>, garbage: StreamFit, recycling: StreamFit }

pub fn settle_month(state: State, city: Calendar, month: Month) -> Settled {
  // There's a load for each of the month's tickets, and no other.
  claim any State.tickets_in(_, _, asked) returned ids {
    asked == month and result.loads.map(load => load.entry.id) == ids
  }

  claim every load in result.loads { load.entry.is_true_to(state) }
  claim every load in result.loads {
    doubts_streets_or_weight(load.flag)
      or passes_its_band(load.entry, result.loads.map(each => each.entry))
  }

  entries = state.tickets_in(city, month).map(id => locate(state, id))
  (garbage, recycling) = (fit_stream(entries, :garbage), fit_stream(entries, :recycling))
  loads = entries.map(entry => match entry.weighing.stream {
    :garbage => settle(entry, garbage)
    :recycling => settle(entry, recycling)
  })

  prove every entry in entries { entry.is_true_to(state) }
  prove every i, load in loads { identical(load.entry, entries[i]) }
  prove identical(loads.map(each => each.entry), entries)
  prove every i, load in loads {
    doubts_streets_or_weight(load.flag) or passes_its_band(entries[i], entries)
  }

  Settled { loads, garbage, recycling }
}
