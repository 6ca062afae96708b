// What the council reads: a period's tonnage and recycling rates, as a whole or month by month.
part tonnes

import format
import json { Json }
import server/http { Request, Response }
import server/verbs { Verbs }
import ./access { Official }
import ./calendar { Calendar, Month }
import ./figures { Figures, Row }
import ./naming { has_a_row_for_all, names_of_rows, RowName }
import ./periods { Period }
import ./slow_routes
import ./state { State }
import ./tallies { EditionUsed, has_a_name_for_all, Tally, tally_months }
import ./tonnage { Figure, Percent, Tonnage, Totals }

pub fn add_routes(edit router: http.Router<Text>) {
  router.with(slow_routes.options, group => {
    group.read("GET /reports/tonnage", show_tonnage)
    group.read("GET /reports/trend", show_trend)
  })
}

// Here and below, F is the figures in one unit or the other.
data Report<F> {
  from: Month,
  to: Month,
  city: F,
  unallocated: F,
  neighborhoods: List<Row<F>>,
  editions: List<EditionUsed>,
}

Report<F: Json> is Json

fn report(state: State, city: Calendar, months: [Month], live: Bool) -> Report<Figures> {
  require not months.is_empty()

  claim any tally_months(_, _, asked, is_live) returned tally {
    asked == months
      and is_live == live
      and result.editions == tally.editions
      and result.city.are_of(tally.sums.city)
      and result.unallocated.are_of(tally.sums.unallocated)
      and every row in result.neighborhoods { row.figures.value.are_of(tally.sums.of(row.id)) }
  }

  claim if state.has_whole_map() {
    every figure: Figure {
      result.city.kg(figure)
        == result.unallocated.kg(figure)
          + result.neighborhoods.sum(row => row.figures.value.kg(figure))
    }
  }

  whole = tally_months(state, city, months, live)
  sums = whole.sums
  row_names = names_of_rows(state, [whole])
  neighborhoods = row_names.map(named => {
    Row { id: named.id, name: named.name, figures: format.Flat(figures.of(sums.of(named.id))) }
  })

  prove every figure: Figure {
    if state.has_whole_map() {
      sums.city.kg(figure)
        == sums.unallocated.kg(figure) + neighborhoods.sum(row => row.figures.value.kg(figure))
    }
  } by {
    tonnage.rows_add_up(sums, row_names.map(named => named.id), figure)
  }

  Report {
    from: months[0],
    to: months[months.size - 1],
    city: figures.of(sums.city),
    unallocated: figures.of(sums.unallocated),
    neighborhoods,
    editions: whole.editions,
  }
}

fn show_tonnage(_: Official, request: Request, period: Period) -> Response {
  city = calendar.given()
  months = period.months(city, Clock.now(), usual_size: 1)
  match period.unit {
    :kg => slow_routes.reply(request, state => report(state, city, months, period.live))
    :tonnes => slow_routes.reply(
      request,
      state => report_in_tonnes(report(state, city, months, period.live)),
    )
  }
}

data Point<F> { month: Month, figures: format.Flat<F> }
Point<F: Json> is Json

data Series<F> { id: Text, name: Text, months: List<Point<F>> }
Series<F: Json> is Json

data Trend<F> {
  city: List<Point<F>>,
  unallocated: List<Point<F>>,
  neighborhoods: List<Series<F>>,
  editions: List<EditionUsed>,
}

Trend<F: Json> is Json

fn series(months: [(Month, Tally)], part: fn(Tonnage) -> Totals) -> List<Point<Figures>> {
  months.map(((month, tally)) => Point {
    month,
    figures: format.Flat(figures.of(part(tally.sums))),
  })
}

spec fn shows(points: [Point<Figures>], at: Int, month: Month, totals: Totals) -> Bool {
  points.get(at) is some(point) and point.month == month and point.figures.value.are_of(totals)
}

// Whether each series has the month's totals at this position.
spec fn shows_month(shown: Trend<Figures>, at: Int, month: Month, sums: Tonnage) -> Bool {
  shows(shown.city, at, month, sums.city)
    and shows(shown.unallocated, at, month, sums.unallocated)
    and every row in shown.neighborhoods { shows(row.months, at, month, sums.of(row.id)) }
}

spec fn kg_at(points: [Point<Figures>], at: Int, figure: Figure) -> Int {
  if points.get(at) is some(point) { point.figures.value.kg(figure) } else { 0 }
}

spec fn adds_up(shown: Trend<Figures>, at: Int) -> Bool {
  opaque
  every figure: Figure {
    kg_at(shown.city, at, figure)
      == kg_at(shown.unallocated, at, figure)
        + shown.neighborhoods.sum(row => kg_at(row.months, at, figure))
  }
}

fn trend(state: State, city: Calendar, months: [Month], live: Bool) -> Trend<Figures> {
  claim result.city.map(point => point.month) == months
  claim before tally_months(_, _, asked, is_live) {
    asked.size == 1 and months.get(tally_months.calls.size) == asked[0] and is_live == live
  }

  claim if state.has_whole_map() {
    every at in 0..months.size { adds_up(result, at) }
  }

  monthly = months.map(month => (month, tally_months(state, city, [month], live)))
  tallies = monthly.map(((_, tally)) => tally)
  row_names = names_of_rows(state, tallies)
  prove if state.has_whole_map() {
    every (_, tally) in monthly { has_a_name_for_all(state, tally) }
  }

  trend_of(row_names, monthly)
}

fn trend_of(row_names: [RowName], months: [(Month, Tally)]) -> Trend<Figures> {
  claim result.city.size == months.size
  claim result.editions == months.flat_map(((_, tally)) => tally.editions)
  claim every at, (month, tally) in months { shows_month(result, at, month, tally.sums) }
  claim every at, (_, tally) in months {
    if has_a_row_for_all(row_names, tally.sums) { adds_up(result, at) }
  }

  neighborhoods = row_names.map(named => {
    Series { id: named.id, name: named.name, months: series(months, sums => sums.of(named.id)) }
  })

  shown = Trend {
    city: series(months, sums => sums.city),
    unallocated: series(months, sums => sums.unallocated),
    neighborhoods,
    editions: months.flat_map(((_, tally)) => tally.editions),
  }

  prove every at, (month, tally) in months {
    if has_a_row_for_all(row_names, tally.sums) { adds_up(shown, at) }
  } by {
    month_adds_up(row_names, shown, at, month, tally.sums)
  }

  shown
}

proof fn month_adds_up(
  row_names: [RowName],
  shown: Trend<Figures>,
  at: Int,
  month: Month,
  sums: Tonnage,
) {
  require has_a_row_for_all(row_names, sums), shows_month(shown, at, month, sums)
  require shown.neighborhoods.map(row => row.id) == row_names.map(named => named.id)
  claim adds_up(shown, at)

  prove every figure: Figure {
    sums.city.kg(figure)
      == sums.unallocated.kg(figure) + shown.neighborhoods.sum(row => kg_at(row.months, at, figure))
  } by {
    tonnage.rows_add_up(sums, shown.neighborhoods.map(row => row.id), figure)
  }
}

fn show_trend(_: Official, request: Request, period: Period) -> Response {
  city = calendar.given()
  months = period.months(city, Clock.now(), usual_size: 12)
  match period.unit {
    :kg => slow_routes.reply(request, state => trend(state, city, months, period.live))
    :tonnes =>
      slow_routes.reply(request, state => trend_in_tonnes(trend(state, city, months, period.live)))
  }
}
