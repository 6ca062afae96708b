// What the council reads: tonnage, recycling rates, their trends and the bin weights behind them.
import error
import format
import json { Json }
import server/http { Request }
import server/verbs { Verbs }
import ./access { Official }
import ./calendar { Calendar, Month }
import ./fit { Weights }
import ./loads
import ./state { database, State }
import ./tonnage { Figure, Percent, Tonnage, Totals }

pub fn add_routes(edit router: http.Router<Text>) {
  router.with(loads.route_options, group => {
    group.read("GET /reports/tonnage", show_tonnage)
    group.read("GET /reports/trend", show_trend)
    group.read("GET /reports/bin-weights", show_bin_weights)
  })
}

data Figures {
  garbage_kg: Int,
  recycling_kg: Int,
  recycling_percent: Percent?,
  rejected_kg: Int,
  in_review_kg: Int,
}

Figures is Json { writes_null = true }

spec fn Figures.kg(self, figure: Figure) -> Int {
  match figure {
    :garbage => @garbage_kg
    :recycling => @recycling_kg
    :rejected => @rejected_kg
    :in_review => @in_review_kg
  }
}

fn figures(totals: Totals) -> Figures {
  claim every figure: Figure { result.kg(figure) == totals.kg(figure) }

  Totals { garbage_kg, recycling_kg, rejected_kg, in_review_kg } = totals
  Figures {
    garbage_kg,
    recycling_kg,
    recycling_percent: totals.recycling_percent(),
    rejected_kg,
    in_review_kg,
  }
}

data Row is Json { id: Text, name: Text, figures: format.Flat<Figures> }

data Report is Json {
  from: Month,
  to: Month,
  city: Figures,
  unallocated: Figures,
  neighborhoods: List<Row>,
}

spec fn has_a_row_for_all(state: State, sums: Tonnage) -> Bool {
  every id, _ in sums.neighborhoods { state.neighborhoods.row(id) is not none }
}

fn add_up(state: State, city: Calendar, months: [Month]) -> Tonnage {
  claim if state.has_whole_map() { has_a_row_for_all(state, result) }

  var sums = Tonnage()
  for month in months {
    for load in loads.settle_month(state, city, month).loads { sums.add(load) }
  }

  sums
}

fn report(state: State, city: Calendar, months: [Month]) -> Report {
  require not months.is_empty()

  claim if state.has_whole_map() {
    every figure: Figure {
      result.city.kg(figure)
        == result.unallocated.kg(figure)
          + result.neighborhoods.sum(row => row.figures.value.kg(figure))
    }
  }

  sums = add_up(state, city, months)
  places = state.neighborhoods.all().to_list()
  neighborhoods = places.map(((id, place)) => {
    Row { id, name: place.name, figures: format.Flat(figures(sums.of(id))) }
  })

  prove every figure: Figure {
    if state.has_whole_map() {
      sums.city.kg(figure)
        == sums.unallocated.kg(figure) + neighborhoods.sum(row => row.figures.value.kg(figure))
    }
  } by {
    places_add_up(state, sums, figure)
  }

  Report {
    from: months[0],
    to: months[months.size - 1],
    city: figures(sums.city),
    unallocated: figures(sums.unallocated),
    neighborhoods,
  }
}

proof fn places_add_up(state: State, sums: Tonnage, figure: Figure) {
  require has_a_row_for_all(state, sums)
  claim sums.city.kg(figure)
    == sums.unallocated.kg(figure) + state.neighborhoods.entries()
      .sum(place => tonnage.charged(sums.neighborhoods, place.0, figure))

  tonnage.rows_add_up(sums, state.neighborhoods.entries().map(place => place.0), figure)
}

const max_months = 60

data Period is http.Query { from: Month?, to: Month? }

// Unless it says otherwise, the period ends with this month and has `usual_size` months.
fn Period.months(self, city: Calendar, now: Moment, usual_size: Int) -> List<Month> {
  to = @to else city.month_of(now)
  from = @from else max(
    to.plus_months(1 - usual_size) else panic("a Month is long after the year 0"),
    calendar.first_month,
  )
  if not (0 <= from.months_until(to) < max_months) {
    fail error.bad_request("a period runs forward, for 1 to 60 months", code: "bad_period")
  }

  from.through(to).map(month => Month(month))
}

fn show_tonnage(_: Official, request: Request, period: Period) -> Report {
  city = calendar.given()
  months = period.months(city, Clock.now(), usual_size: 1)
  database.read(request, state => report(state, city, months))
}

data Point is Json { month: Month, figures: format.Flat<Figures> }
data Series is Json { id: Text, name: Text, months: List<Point> }
data Trend is Json { city: List<Point>, unallocated: List<Point>, neighborhoods: List<Series> }

fn series(months: [(Month, Tonnage)], part: fn(Tonnage) -> Totals) -> List<Point> {
  months.map(((month, sums)) => Point { month, figures: format.Flat(figures(part(sums))) })
}

fn show_trend(_: Official, request: Request, period: Period) -> Trend {
  city = calendar.given()
  wanted = period.months(city, Clock.now(), usual_size: 12)
  database.read(request, state => {
    months = wanted.map(month => (month, add_up(state, city, [month])))
    neighborhoods = state.neighborhoods.all().map(row => {
      id = row.key()
      Series { id, name: row.value().name, months: series(months, sums => sums.of(id)) }
    })

    Trend {
      city: series(months, sums => sums.city),
      unallocated: series(months, sums => sums.unallocated),
      neighborhoods,
    }
  })
}

data OneMonth is http.Query { month: Month? }
data BinWeight is Json { neighborhood: Text, liters: Int, grams: Int }

// `loads` is how many loads the weights were fitted to.
data StreamWeights is Json { loads: Int, bins: List<BinWeight> }
data BinWeights is Json { month: Month, garbage: StreamWeights, recycling: StreamWeights }

fn show_bin_weights(_: Official, request: Request, wanted: OneMonth) -> BinWeights {
  city = calendar.given()
  month = wanted.month else city.month_of(Clock.now())
  database.read(request, state => {
    settled = loads.settle_month(state, city, month)
    BinWeights {
      month,
      garbage: listed(settled.garbage.weights),
      recycling: listed(settled.recycling.weights),
    }
  })
}

fn listed(weights: Weights) -> StreamWeights {
  bins = weights.fitted_bins().map(((neighborhood, liters)) => {
    BinWeight { neighborhood, liters, grams: weights.grams(neighborhood, liters) }
  })

  StreamWeights { loads: weights.loads, bins }
}
