// What the council reads: tonnage, recycling rates, their trends and the bin weights behind them.
import error
import format
import json { Json }
import server/http { Request, Response }
import server/verbs { Verbs }
import ./access { Official }
import ./calendar { Calendar, Month }
import ./fit { Weights }
import ./loads
import ./state { State }
import ./tonnage { Figure, Percent, Tonnage, Totals }

pub fn add_routes(edit router: http.Router<Text>) {
  router.with(loads.route_options, group => {
    group.read("GET /reports/tonnage", show_tonnage)
    group.read("GET /reports/trend", show_trend)
    group.read("GET /reports/bin-weights", show_bin_weights)
  })
}

pub data Figures {
  garbage_kg: Int,
  recycling_kg: Int,
  recycling_percent: Percent?,
  rejected_kg: Int,
  in_review_kg: Int,
}

pub Figures is Json { writes_null = true }

spec fn Figures.kg(self, figure: Figure) -> Int {
  match figure {
    :garbage => @garbage_kg
    :recycling => @recycling_kg
    :rejected => @rejected_kg
    :in_review => @in_review_kg
  }
}

spec fn Figures.are_of(self, totals: Totals) -> Bool {
  tonnage.is_rate_of(@recycling_percent, totals)
    and every figure: Figure { @kg(figure) == totals.kg(figure) }
}

pub fn figures(totals: Totals) -> Figures {
  claim result.are_of(totals)

  Totals { garbage_kg, recycling_kg, rejected_kg, in_review_kg } = totals
  Figures {
    garbage_kg,
    recycling_kg,
    recycling_percent: totals.recycling_percent(),
    rejected_kg,
    in_review_kg,
  }
}

pub data Row is Json { id: Text, name: Text, figures: format.Flat<Figures> }

data Report is Json {
  from: Month,
  to: Month,
  city: Figures,
  unallocated: Figures,
  neighborhoods: List<Row>,
}

spec fn has_a_row_for_all(state: State, sums: Tonnage) -> Bool {
  every id, _ in sums.neighborhoods { state.neighborhoods.row(id) is not none }
}

fn add_month(edit sums: Tonnage, state: State, city: Calendar, month: Month) {
  // Each of the month's loads is added once, and nothing else is.
  claim any loads.settle_month(_, _, asked) returned settled {
    asked == month and sums.has_gained(old sums, settled.loads)
  }

  claim if state.has_whole_map() and has_a_row_for_all(state, old sums) {
    has_a_row_for_all(state, sums)
  }

  sums.add_all(loads.settle_month(state, city, month).loads)
}

fn add_up(state: State, city: Calendar, months: [Month]) -> Tonnage {
  // It adds each of the months in turn.
  claim add_month.calls.size == months.size
  claim before add_month(_, _, _, month) { months.get(add_month.calls.size) == month }
  claim if state.has_whole_map() { has_a_row_for_all(state, result) }

  var sums = Tonnage()
  for month in months { add_month(edit sums, state, city, month) }
  sums
}

fn report(state: State, city: Calendar, months: [Month]) -> Report {
  require not months.is_empty()

  claim any add_up(_, _, asked) returned totals {
    asked == months
      and result.city.are_of(totals.city)
      and result.unallocated.are_of(totals.unallocated)
      and every row in result.neighborhoods { row.figures.value.are_of(totals.of(row.id)) }
  }

  claim if state.has_whole_map() {
    every figure: Figure {
      result.city.kg(figure)
        == result.unallocated.kg(figure)
          + result.neighborhoods.sum(row => row.figures.value.kg(figure))
    }
  }

  sums = add_up(state, city, months)
  places = state.neighborhoods.all().to_list()
  neighborhoods = places.map(((id, place)) => {
    Row { id, name: place.name, figures: format.Flat(figures(sums.of(id))) }
  })

  prove every figure: Figure {
    if state.has_whole_map() {
      sums.city.kg(figure)
        == sums.unallocated.kg(figure) + neighborhoods.sum(row => row.figures.value.kg(figure))
    }
  } by {
    places_add_up(state, sums, figure)
  }

  Report {
    from: months[0],
    to: months[months.size - 1],
    city: figures(sums.city),
    unallocated: figures(sums.unallocated),
    neighborhoods,
  }
}

proof fn places_add_up(state: State, sums: Tonnage, figure: Figure) {
  require has_a_row_for_all(state, sums)
  claim sums.city.kg(figure)
    == sums.unallocated.kg(figure) + state.neighborhoods.entries()
      .sum(place => tonnage.charged(sums.neighborhoods, place.0, figure))

  tonnage.rows_add_up(sums, state.neighborhoods.entries().map(place => place.0), figure)
}

const max_months = 60

data Period is http.Query { month: Month?, from: Month?, to: Month? }

// Unless it says otherwise, the period ends with this month and has `usual_size` months.
fn Period.months(self, city: Calendar, now: Moment, usual_size: Int) -> List<Month> {
  // No month is skipped or repeated.
  claim if succeeds {
    result.size > 0
      and (@from is none or @from == result[0])
      and (@to is none or @to == result[result.size - 1])
      and every at, month in result { result[0].months_until(month) == at }
  }

  // A `month` is the whole period, and is refused only with `from` or `to`.
  claim if @month is some(only) {
    if @from is none and @to is none { succeeds and result == [only] } else { fails }
  }

  if @month is some(only) {
    if @from is none and @to is none { return [only] }
    fail error.bad_request("give month, or from and to, but not both", code: "bad_period")
  }

  to = @to else city.month_of(now)
  from = @from else max(
    to.plus_months(1 - usual_size) else panic("a Month is long after the year 0"),
    calendar.first_month,
  )
  if not (0 <= from.months_until(to) < max_months) {
    fail error.bad_request("a period runs forward, for 1 to 60 months", code: "bad_period")
  }

  List.filled_by(from.months_until(to) + 1, at => {
    Month(from.plus_months(at) else panic("it's no later than `to`"))
  })
}

fn show_tonnage(_: Official, request: Request, period: Period) -> Response {
  city = calendar.given()
  months = period.months(city, Clock.now(), usual_size: 1)
  loads.reply(request, state => report(state, city, months))
}

data Point is Json { month: Month, figures: format.Flat<Figures> }
data Series is Json { id: Text, name: Text, months: List<Point> }
data Trend is Json { city: List<Point>, unallocated: List<Point>, neighborhoods: List<Series> }

fn series(months: [(Month, Tonnage)], part: fn(Tonnage) -> Totals) -> List<Point> {
  months.map(((month, sums)) => Point { month, figures: format.Flat(figures(part(sums))) })
}

spec fn shows(points: [Point], at: Int, month: Month, totals: Totals) -> Bool {
  points.get(at) is some(point) and point.month == month and point.figures.value.are_of(totals)
}

// Whether each series has the month's totals at this position.
spec fn Trend.shows_month(self, at: Int, month: Month, sums: Tonnage) -> Bool {
  shows(@city, at, month, sums.city)
    and shows(@unallocated, at, month, sums.unallocated)
    and every row in @neighborhoods { shows(row.months, at, month, sums.of(row.id)) }
}

spec fn kg_at(points: [Point], at: Int, figure: Figure) -> Int {
  if points.get(at) is some(point) { point.figures.value.kg(figure) } else { 0 }
}

spec fn Trend.adds_up(self, at: Int) -> Bool {
  opaque
  every figure: Figure {
    kg_at(@city, at, figure)
      == kg_at(@unallocated, at, figure) + @neighborhoods.sum(row => kg_at(row.months, at, figure))
  }
}

fn trend(state: State, city: Calendar, months: [Month]) -> Trend {
  claim result.city.map(point => point.month) == months
  claim before add_up(_, _, asked) {
    asked.size == 1 and months.get(add_up.calls.size) == asked[0]
  }

  claim if state.has_whole_map() {
    every at in 0..months.size { result.adds_up(at) }
  }

  monthly = months.map(month => (month, add_up(state, city, [month])))
  prove if state.has_whole_map() {
    every (_, sums) in monthly { has_a_row_for_all(state, sums) }
  }

  trend_of(state, monthly)
}

fn trend_of(state: State, months: [(Month, Tonnage)]) -> Trend {
  claim result.city.size == months.size
  claim every at, (month, sums) in months { result.shows_month(at, month, sums) }
  claim every at, (_, sums) in months {
    if has_a_row_for_all(state, sums) { result.adds_up(at) }
  }

  neighborhoods = state.neighborhoods.all().to_list().map(((id, place)) => {
    Series { id, name: place.name, months: series(months, sums => sums.of(id)) }
  })

  shown = Trend {
    city: series(months, sums => sums.city),
    unallocated: series(months, sums => sums.unallocated),
    neighborhoods,
  }

  prove every at, (month, sums) in months {
    if has_a_row_for_all(state, sums) { shown.adds_up(at) }
  } by {
    month_adds_up(state, shown, at, month, sums)
  }

  shown
}

proof fn month_adds_up(state: State, shown: Trend, at: Int, month: Month, sums: Tonnage) {
  require has_a_row_for_all(state, sums), shown.shows_month(at, month, sums)
  require shown.neighborhoods.map(row => row.id)
    == state.neighborhoods.entries().map(place => place.0)
  claim shown.adds_up(at)

  prove every figure: Figure {
    sums.city.kg(figure)
      == sums.unallocated.kg(figure) + shown.neighborhoods.sum(row => kg_at(row.months, at, figure))
  } by {
    tonnage.rows_add_up(sums, shown.neighborhoods.map(row => row.id), figure)
  }
}

fn show_trend(_: Official, request: Request, period: Period) -> Response {
  city = calendar.given()
  months = period.months(city, Clock.now(), usual_size: 12)
  loads.reply(request, state => trend(state, city, months))
}

data OneMonth is http.Query { month: Month? }
data BinWeight is Json { neighborhood: Text, liters: Int, grams: Int }

// `loads` is how many loads the weights were fitted to.
data StreamWeights is Json { loads: Int, bins: List<BinWeight> }
data BinWeights is Json { month: Month, garbage: StreamWeights, recycling: StreamWeights }

fn show_bin_weights(_: Official, request: Request, wanted: OneMonth) -> Response {
  city = calendar.given()
  month = wanted.month else city.month_of(Clock.now())
  loads.reply(request, state => {
    settled = loads.settle_month(state, city, month)
    BinWeights {
      month,
      garbage: listed(settled.garbage.weights),
      recycling: listed(settled.recycling.weights),
    }
  })
}

fn listed(weights: Weights) -> StreamWeights {
  bins = weights.fitted_bins().map(((neighborhood, liters)) => {
    BinWeight { neighborhood, liters, grams: weights.grams(neighborhood, liters) }
  })

  StreamWeights { loads: weights.loads, bins }
}
