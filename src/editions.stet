// An edition is a month's figures as they were published. The live ones go on changing.
import error
import unicode
import ./calendar { Calendar, Month }
import ./changes
import ./loads { Load }
import ./state { Edition, EditionRow, Remark, State }
import ./tonnage { Tonnage }

pub data Numbered { number: Int, edition: Edition }

pub fn latest(state: State, month: Month) -> Numbered? {
  number = state.editions.count_under(month)
  if number == 0 { return none }
  edition = state.editions.get((month, number)) else panic("editions are numbered from 1")
  Numbered { number, edition }
}

pub fn tonnage_of(edition: Edition) -> Tonnage {
  var sums = Tonnage()
  sums.add_edition(edition)
  sums
}

fn add_up(settled: [Load]) -> Tonnage {
  var sums = Tonnage()
  sums.add_all(settled)
  sums
}

pub fn live_tonnage(state: State, city: Calendar, month: Month) -> Tonnage {
  add_up(loads.settle_month(state, city, month).loads)
}

// The city's figures are the sum of the others, so they can't be the only ones to differ.
pub fn is_outdated(edition: Edition, live: Tonnage) -> Bool {
  live.unallocated != edition.unallocated or not live.differing(tonnage_of(edition)).is_empty()
}

// Saves the month's live figures as its next edition.
pub fn publish(edit state: State, city: Calendar, month: Month, published: Remark) -> Numbered {
  if published.at < city.end(month) {
    fail error.conflict("the month hasn't ended", code: "not_over")
  }

  settled = loads.settle_month(state, city, month).loads
  if settled.any(load => load.status() == :in_review) {
    fail error.conflict("some of the month's loads are in review", code: "in_review")
  }

  live = add_up(settled)
  var number = 1
  if latest(state, month) is some(last) {
    if not is_outdated(last.edition, live) {
      fail error.conflict("no figure has changed since the last edition", code: "unchanged")
    }

    if unicode.trim(published.note).is_empty() {
      fail error.with_field(error.bad_request("has to say why the figures changed"), "note")
    }

    number = last.number + 1
  }

  neighborhoods = state.neighborhoods.all()
    .to_list()
    .map(((id, place)) => { EditionRow { id, name: place.name, totals: live.of(id) } })

  edition = Edition { published, unallocated: live.unallocated, neighborhoods }
  state.editions.insert((month, number), edition)
  state.counted.put(month, changes.counted_loads(settled))
  Numbered { number, edition }
}
