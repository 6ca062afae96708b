// An edition is a month's figures as they were published. The live ones go on changing.
import error
import unicode
import ./calendar { Calendar, Month }
import ./changes
import ./loads { Load }
import ./reviews
import ./state { Edition, EditionRow, Remark, State }
import ./tonnage { Tonnage }

pub data Numbered { number: Int, edition: Edition }

pub fn latest(state: State, month: Month) -> Numbered? {
  claim (result is none) == (state.editions.count_in(:under(month)) == 0)
  claim if result is some(last) {
    last.number == state.editions.count_in(:under(month))
      and state.editions.row((month, last.number)) == last.edition
  }

  number = state.editions.count_under(month)
  if number == 0 { return none }
  edition = state.editions.get((month, number)) else panic("editions are numbered from 1")
  Numbered { number, edition }
}

pub fn tonnage_of(edition: Edition) -> Tonnage {
  claim result.is_as_in(edition)

  var sums = Tonnage()
  sums.add_edition(edition)
  sums
}

fn sum_of_loads(settled: [Load]) -> Tonnage {
  claim result.is_sum_of(settled)
  claim every id, _ in result.neighborhoods {
    any load in settled {
      load.allocation.shares.any(share => share.neighborhood == id)
    }
  }

  var sums = Tonnage()
  sums.add_all(settled)
  sums
}

pub fn live_tonnage(state: State, city: Calendar, month: Month) -> Tonnage {
  claim any loads.settle_month(_, _, asked) returned settled {
    asked == month and result.is_sum_of(settled.loads)
  }

  sum_of_loads(loads.settle_month(state, city, month).loads)
}

pub fn is_outdated(edition: Edition, live: Tonnage) -> Bool {
  claim result == not live.is_as_in(edition)

  published = tonnage_of(edition)
  live.city != published.city
    or live.unallocated != published.unallocated
    or not live.differing(published).is_empty()
}

// It has a row for each of today's neighborhoods.
fn edition_of(state: State, live: Tonnage, published: Remark) -> Edition {
  claim result.published == published
  claim if every id, _ in live.neighborhoods { state.neighborhoods.row(id) is not none } {
    live.is_as_in(result)
  }

  neighborhoods = state.neighborhoods.all()
    .to_list()
    .map(((id, place)) => { EditionRow { id, name: place.name, totals: live.of(id) } })

  edition = Edition { published, unallocated: live.unallocated, neighborhoods }
  prove if every id, _ in live.neighborhoods { state.neighborhoods.row(id) is not none } {
    live.is_as_in(edition)
  } by {
    tonnage.rows_make_edition(live, edition)
  }

  edition
}

// Whether a supervisor has yet to say if the load should count as it does.
spec fn waits_for_supervisor(load: Load) -> Bool {
  standing = load.entry.standing
  is_reviewed =
    reviews.is_reviewed_as(standing, :accept) or reviews.is_reviewed_as(standing, :set_aside)
  load.status() == :in_review
    or (load.flag == :maybe_reweighed and not is_reviewed)
    or (reviews.was_set_aside(standing) and load.status() == :allocated)
}

// Saves the month's live figures as its next edition.
pub fn publish(edit state: State, city: Calendar, month: Month, published: Remark) -> Numbered {
  // What's saved and returned is the sum of the month's loads, of which none is waiting.
  claim if succeeds and (old state).has_whole_map() {
    any loads.settle_month(_, _, asked) returned settled {
      asked == month
        and (every load in settled.loads { not waits_for_supervisor(load) })
        and any sum_of_loads(_) returned live {
          live.is_sum_of(settled.loads) and live.is_as_in(result.edition)
        }
    }
  }

  claim if succeeds {
    city.end(month) <= published.at
      and result.number == (old state).editions.count_in(:under(month)) + 1
      and state.editions.row((month, result.number)) == result.edition
  }

  // It changes nothing that the live figures come from.
  claim identical(state, State { ..old state, editions: state.editions, counted: state.counted })

  if published.at < city.end(month) {
    fail error.conflict("the month hasn't ended", code: "not_over")
  }

  settled = loads.settle_month(state, city, month).loads
  if settled.any(load => load.status() == :in_review) {
    fail error.conflict("some of the month's loads are in review", code: "in_review")
  }

  if settled.any(load => load.flag == :maybe_reweighed and not load.entry.review_state.stands) {
    fail error.conflict(
      "one of the month's tickets may be a second weighing, so void or review it",
      code: "maybe_reweighed",
    )
  }

  live = sum_of_loads(settled)
  var number = 1
  if latest(state, month) is some(last) {
    if not is_outdated(last.edition, live) {
      fail error.conflict("no figure has changed since the last edition", code: "unchanged")
    }

    if unicode.trim(published.note).is_empty() {
      fail error.with_field(error.bad_request("has to say why the figures changed"), "note")
    }

    number = last.number + 1
  }

  edition = edition_of(state, live, published)
  state.editions.insert((month, number), edition)
  state.counted.put(month, changes.counted_loads(settled))
  Numbered { number, edition }
}
