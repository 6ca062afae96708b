// What the council reads: a period's tonnage and recycling rates, as a whole or month by month.
part tonnes

import format
import json { Json }
import server/http { Request, Response }
import server/verbs { Verbs }
import ./access { Official }
import ./calendar { Calendar, Month }
import ./editions
import ./figures { Figures, Row }
import ./loads
import ./periods { Period }
import ./slow_routes
import ./state { Edition, State }
import ./tonnage { Figure, Percent, Tonnage, Totals }

pub fn add_routes(edit router: http.Router<Text>) {
  router.with(slow_routes.options, group => {
    group.read("GET /reports/tonnage", show_tonnage)
    group.read("GET /reports/trend", show_trend)
  })
}

data EditionUsed is Json { month: Month, edition: Int, outdated: Bool }

// Here and below, F is the figures in one unit or the other.
data Report<F> {
  from: Month,
  to: Month,
  city: F,
  unallocated: F,
  neighborhoods: List<Row<F>>,
  editions: List<EditionUsed>,
}

Report<F: Json> is Json

// Some months, added up. `names` has each neighborhood with kilograms in one of the `editions`,
// under its name in the last of those.
data Tally { sums: Tonnage, editions: List<EditionUsed> = [], names: Map<Text, Text> = Map() }

spec fn has_a_name_for_all(state: State, tally: Tally) -> Bool {
  every id, _ in tally.sums.neighborhoods {
    state.neighborhoods.row(id) is not none or tally.names.has(id)
  }
}

fn add_live(edit sums: Tonnage, state: State, city: Calendar, month: Month) {
  // Each of the month's loads is added once, and nothing else is.
  claim any loads.settle_month(_, _, asked) returned settled {
    asked == month and sums.has_gained(old sums, settled.loads)
  }

  claim if state.has_whole_map() {
    every id, _ in sums.neighborhoods {
      (old sums).neighborhoods.has(id) or state.neighborhoods.row(id) is not none
    }
  }

  sums.add_all(loads.settle_month(state, city, month).loads)
}

fn add_names(edit names: Map<Text, Text>, edition: Edition) {
  claim every id, _ in old names { names.has(id) }
  claim every row in edition.neighborhoods { row.totals.is_zero() or names.has(row.id) }

  for row in edition.neighborhoods {
    if not row.totals.is_zero() { names[row.id] = row.name }
  }
}

fn add_month(edit tally: Tally, state: State, city: Calendar, month: Month, live: Bool) {
  spec number = if live { 0 } else { state.editions.count_in(:under(month)) }

  // A month counts once: by its live figures, or else by its latest edition.
  claim if number == 0 {
    tally.editions == old tally.editions and any loads.settle_month(_, _, asked) returned settled {
      asked == month and tally.sums.has_gained(old tally.sums, settled.loads)
    }
  }

  // An edition that's used is listed, and is called outdated just if a live figure differs.
  claim if number > 0 {
    state.editions.row((month, number)) is some(edition)
      and tally.sums.has_gained_edition(old tally.sums, edition)
      and any editions.live_tonnage(_, _, asked) returned now {
        asked == month
          and tally.editions
            == old tally.editions
              + [EditionUsed { month, edition: number, outdated: not now.is_as_in(edition) }]
      }
  }

  claim if state.has_whole_map() and has_a_name_for_all(state, old tally) {
    has_a_name_for_all(state, tally)
  }

  if not live and editions.latest(state, month) is some(last) {
    outdated = editions.is_outdated(last.edition, editions.live_tonnage(state, city, month))
    tally.sums.add_edition(last.edition)
    tally.editions.push(EditionUsed { month, edition: last.number, outdated })
    add_names(edit tally.names, last.edition)
  } else {
    add_live(edit tally.sums, state, city, month)
  }
}

fn add_up(state: State, city: Calendar, months: [Month], live: Bool) -> Tally {
  // It adds each of the months in turn.
  claim add_month.calls.size == months.size
  claim before add_month(_, _, _, month, is_live) {
    months.get(add_month.calls.size) == month and is_live == live
  }

  claim if state.has_whole_map() { has_a_name_for_all(state, result) }

  var tally = Tally { sums: Tonnage() }
  for month in months { add_month(edit tally, state, city, month, live) }
  tally
}

data Place { id: Text, name: Text }

// Whether the places account for all that's allocated.
spec fn has_a_row_for_all(places: [Place], sums: Tonnage) -> Bool {
  opaque
  places.map(place => place.id).all_distinct(id => id)
    and every id, _ in sums.neighborhoods { places.map(place => place.id).has(id) }
}

// A report's rows, in order of id: today's neighborhoods, and the deleted ones that it charges.
fn places_in(state: State, tallies: [Tally]) -> List<Place> {
  claim every tally in tallies {
    if has_a_name_for_all(state, tally) { has_a_row_for_all(result, tally.sums) }
  }

  var names = Map<Text, Text>()
  for at, tally in tallies {
    invariant every done in tallies[..at] {
      every id, _ in done.names { names.has(id) }
    }

    put_all(edit names, tally.names)
  }

  today = state.neighborhoods.all().to_list()
  for at, (id, place) in today {
    invariant every done in tallies {
      every known, _ in done.names { names.has(known) }
    }

    invariant every (known, _) in today[..at] { names.has(known) }

    names[id] = place.name
  }

  in_order(names)
}

fn put_all(edit names: Map<Text, Text>, later: Map<Text, Text>) {
  claim every id: Text { names.has(id) == ((old names).has(id) or later.has(id)) }

  for id, name in later { names[id] = name }
}

fn in_order(names: Map<Text, Text>) -> List<Place> {
  claim result.map(place => place.id).all_distinct(id => id)
  claim every id, _ in names { result.map(place => place.id).has(id) }

  names.keys().sorted().map(id => Place { id, name: names.get(id) else panic("it's a key") })
}

fn report(state: State, city: Calendar, months: [Month], live: Bool) -> Report<Figures> {
  require not months.is_empty()

  claim any add_up(_, _, asked, is_live) returned tally {
    asked == months
      and is_live == live
      and result.editions == tally.editions
      and result.city.are_of(tally.sums.city)
      and result.unallocated.are_of(tally.sums.unallocated)
      and every row in result.neighborhoods { row.figures.value.are_of(tally.sums.of(row.id)) }
  }

  claim if state.has_whole_map() {
    every figure: Figure {
      result.city.kg(figure)
        == result.unallocated.kg(figure)
          + result.neighborhoods.sum(row => row.figures.value.kg(figure))
    }
  }

  whole = add_up(state, city, months, live)
  sums = whole.sums
  places = places_in(state, [whole])
  neighborhoods = places.map(place => {
    Row { id: place.id, name: place.name, figures: format.Flat(figures.of(sums.of(place.id))) }
  })

  prove every figure: Figure {
    if state.has_whole_map() {
      sums.city.kg(figure)
        == sums.unallocated.kg(figure) + neighborhoods.sum(row => row.figures.value.kg(figure))
    }
  } by {
    tonnage.rows_add_up(sums, places.map(place => place.id), figure)
  }

  Report {
    from: months[0],
    to: months[months.size - 1],
    city: figures.of(sums.city),
    unallocated: figures.of(sums.unallocated),
    neighborhoods,
    editions: whole.editions,
  }
}

fn show_tonnage(_: Official, request: Request, period: Period) -> Response {
  city = calendar.given()
  months = period.months(city, Clock.now(), usual_size: 1)
  match period.unit {
    :kg => slow_routes.reply(request, state => report(state, city, months, period.live))
    :tonnes => slow_routes.reply(
      request,
      state => report_in_tonnes(report(state, city, months, period.live)),
    )
  }
}

data Point<F> { month: Month, figures: format.Flat<F> }
Point<F: Json> is Json

data Series<F> { id: Text, name: Text, months: List<Point<F>> }
Series<F: Json> is Json

data Trend<F> {
  city: List<Point<F>>,
  unallocated: List<Point<F>>,
  neighborhoods: List<Series<F>>,
  editions: List<EditionUsed>,
}

Trend<F: Json> is Json

fn series(months: [(Month, Tally)], part: fn(Tonnage) -> Totals) -> List<Point<Figures>> {
  months.map(((month, tally)) => Point {
    month,
    figures: format.Flat(figures.of(part(tally.sums))),
  })
}

spec fn shows(points: [Point<Figures>], at: Int, month: Month, totals: Totals) -> Bool {
  points.get(at) is some(point) and point.month == month and point.figures.value.are_of(totals)
}

// Whether each series has the month's totals at this position.
spec fn shows_month(shown: Trend<Figures>, at: Int, month: Month, sums: Tonnage) -> Bool {
  shows(shown.city, at, month, sums.city)
    and shows(shown.unallocated, at, month, sums.unallocated)
    and every row in shown.neighborhoods { shows(row.months, at, month, sums.of(row.id)) }
}

spec fn kg_at(points: [Point<Figures>], at: Int, figure: Figure) -> Int {
  if points.get(at) is some(point) { point.figures.value.kg(figure) } else { 0 }
}

spec fn adds_up(shown: Trend<Figures>, at: Int) -> Bool {
  opaque
  every figure: Figure {
    kg_at(shown.city, at, figure)
      == kg_at(shown.unallocated, at, figure)
        + shown.neighborhoods.sum(row => kg_at(row.months, at, figure))
  }
}

fn trend(state: State, city: Calendar, months: [Month], live: Bool) -> Trend<Figures> {
  claim result.city.map(point => point.month) == months
  claim before add_up(_, _, asked, is_live) {
    asked.size == 1 and months.get(add_up.calls.size) == asked[0] and is_live == live
  }

  claim if state.has_whole_map() {
    every at in 0..months.size { adds_up(result, at) }
  }

  monthly = months.map(month => (month, add_up(state, city, [month], live)))
  tallies = monthly.map(((_, tally)) => tally)
  places = places_in(state, tallies)
  prove if state.has_whole_map() {
    every (_, tally) in monthly { has_a_name_for_all(state, tally) }
  }

  trend_of(places, monthly)
}

fn trend_of(places: [Place], months: [(Month, Tally)]) -> Trend<Figures> {
  claim result.city.size == months.size
  claim result.editions == months.flat_map(((_, tally)) => tally.editions)
  claim every at, (month, tally) in months { shows_month(result, at, month, tally.sums) }
  claim every at, (_, tally) in months {
    if has_a_row_for_all(places, tally.sums) { adds_up(result, at) }
  }

  neighborhoods = places.map(place => {
    Series { id: place.id, name: place.name, months: series(months, sums => sums.of(place.id)) }
  })

  shown = Trend {
    city: series(months, sums => sums.city),
    unallocated: series(months, sums => sums.unallocated),
    neighborhoods,
    editions: months.flat_map(((_, tally)) => tally.editions),
  }

  prove every at, (month, tally) in months {
    if has_a_row_for_all(places, tally.sums) { adds_up(shown, at) }
  } by {
    month_adds_up(places, shown, at, month, tally.sums)
  }

  shown
}

proof fn month_adds_up(
  places: [Place],
  shown: Trend<Figures>,
  at: Int,
  month: Month,
  sums: Tonnage,
) {
  require has_a_row_for_all(places, sums), shows_month(shown, at, month, sums)
  require shown.neighborhoods.map(row => row.id) == places.map(place => place.id)
  claim adds_up(shown, at)

  prove every figure: Figure {
    sums.city.kg(figure)
      == sums.unallocated.kg(figure) + shown.neighborhoods.sum(row => kg_at(row.months, at, figure))
  } by {
    tonnage.rows_add_up(sums, shown.neighborhoods.map(row => row.id), figure)
  }
}

fn show_trend(_: Official, request: Request, period: Period) -> Response {
  city = calendar.given()
  months = period.months(city, Clock.now(), usual_size: 12)
  match period.unit {
    :kg => slow_routes.reply(request, state => trend(state, city, months, period.live))
    :tonnes =>
      slow_routes.reply(request, state => trend_in_tonnes(trend(state, city, months, period.live)))
  }
}
