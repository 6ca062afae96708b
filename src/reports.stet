// What the council reads: tonnage and recycling rates.
import error
import format
import json { Json }
import server/http { Request }
import server/verbs { Verbs }
import ./access { Official }
import ./calendar { Calendar, Month }
import ./loads
import ./state { database, State }
import ./tonnage { Percent, Tonnage, Totals }

pub fn add_routes(edit router: http.Router<Text>) {
  router.with(loads.route_options, group => { group.read("GET /reports/tonnage", show_tonnage) })
}

data Figures {
  garbage_kg: Int,
  recycling_kg: Int,
  recycling_percent: Percent?,
  rejected_kg: Int,
  in_review_kg: Int,
}

Figures is Json { writes_null = true }

fn figures(totals: Totals) -> Figures {
  Totals { garbage_kg, recycling_kg, rejected_kg, in_review_kg } = totals
  Figures {
    garbage_kg,
    recycling_kg,
    recycling_percent: totals.recycling_percent(),
    rejected_kg,
    in_review_kg,
  }
}

data Row is Json { id: Text, name: Text, figures: format.Flat<Figures> }

data Report is Json {
  from: Month,
  to: Month,
  city: Figures,
  unallocated: Figures,
  neighborhoods: List<Row>,
}

fn report(state: State, city: Calendar, months: [Month]) -> Report {
  require not months.is_empty()

  var sums = Tonnage()
  for month in months {
    for load in loads.settle_month(state, city, month).loads { sums.add(load) }
  }

  neighborhoods = state.neighborhoods.all().map(row => {
    Row { id: row.key(), name: row.value().name, figures: format.Flat(figures(sums.of(row.key()))) }
  })

  Report {
    from: months[0],
    to: months[months.size - 1],
    city: figures(sums.city),
    unallocated: figures(sums.unallocated),
    neighborhoods,
  }
}

const max_months = 60

data Period is http.Query { from: Month?, to: Month? }

// The period ends with this month unless it says otherwise.
fn Period.months(self, city: Calendar, now: Moment) -> List<Month> {
  to = @to else city.month_of(now)
  from = @from else to
  if not (0 <= from.months_until(to) < max_months) {
    fail error.bad_request("a period runs forward, for 1 to 60 months", code: "bad_period")
  }

  from.through(to).map(month => Month(month))
}

fn show_tonnage(_: Official, request: Request, period: Period) -> Report {
  city = calendar.given()
  months = period.months(city, Clock.now())
  database.read(request, state => report(state, city, months))
}
