// Adds up a report's months, each by its latest edition or else by its live figures.
import json { Json }
import ./calendar { Calendar, Month }
import ./editions
import ./loads
import ./state { Edition, State }
import ./tonnage { Tonnage }

pub data EditionUsed { month: Month, edition: Int, outdated: Bool }
pub EditionUsed is Json

// Some months, added up. `names` has each neighborhood with kilograms in one of the `editions`,
// under its name in the last of those.
pub data Tally { sums: Tonnage, editions: List<EditionUsed> = [], names: Map<Text, Text> = Map() }

pub spec fn has_a_name_for_all(state: State, tally: Tally) -> Bool {
  every id, _ in tally.sums.neighborhoods {
    state.neighborhoods.row(id) is not none or tally.names.has(id)
  }
}

fn add_live(edit sums: Tonnage, state: State, city: Calendar, month: Month) {
  // Each of the month's loads is added once, and nothing else is.
  claim any loads.settle_month(_, _, asked) returned settled {
    asked == month and sums.has_gained(old sums, settled.loads)
  }

  claim if state.has_whole_map() {
    every id, _ in sums.neighborhoods {
      (old sums).neighborhoods.has(id) or state.neighborhoods.row(id) is not none
    }
  }

  sums.add_all(loads.settle_month(state, city, month).loads)
}

fn add_names(edit names: Map<Text, Text>, edition: Edition) {
  claim every id, _ in old names { names.has(id) }
  claim every row in edition.neighborhoods { row.totals.is_zero() or names.has(row.id) }

  for row in edition.neighborhoods {
    if not row.totals.is_zero() { names[row.id] = row.name }
  }
}

fn add_month(edit tally: Tally, state: State, city: Calendar, month: Month, live: Bool) {
  spec number = if live { 0 } else { state.editions.count_in(:under(month)) }

  // A month counts once: by its live figures, or else by its latest edition.
  claim if number == 0 {
    tally.editions == old tally.editions and any loads.settle_month(_, _, asked) returned settled {
      asked == month and tally.sums.has_gained(old tally.sums, settled.loads)
    }
  }

  // An edition that's used is listed, and is called outdated just if a live figure differs.
  claim if number > 0 {
    state.editions.row((month, number)) is some(edition)
      and tally.sums.has_gained_edition(old tally.sums, edition)
      and any editions.live_tonnage(_, _, asked) returned now {
        asked == month
          and tally.editions
            == old tally.editions
              + [EditionUsed { month, edition: number, outdated: not now.is_as_in(edition) }]
      }
  }

  claim if state.has_whole_map() and has_a_name_for_all(state, old tally) {
    has_a_name_for_all(state, tally)
  }

  if not live and editions.latest(state, month) is some(last) {
    outdated = editions.is_outdated(last.edition, editions.live_tonnage(state, city, month))
    tally.sums.add_edition(last.edition)
    tally.editions.push(EditionUsed { month, edition: last.number, outdated })
    add_names(edit tally.names, last.edition)
  } else {
    add_live(edit tally.sums, state, city, month)
  }
}

pub fn tally_months(state: State, city: Calendar, months: [Month], live: Bool) -> Tally {
  // It adds each of the months in turn.
  claim add_month.calls.size == months.size
  claim before add_month(_, _, _, month, is_live) {
    months.get(add_month.calls.size) == month and is_live == live
  }

  claim if state.has_whole_map() { has_a_name_for_all(state, result) }

  var tally = Tally { sums: Tonnage() }
  for month in months { add_month(edit tally, state, city, month, live) }
  tally
}
