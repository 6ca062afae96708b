// The routes that publish a month, show its editions and compare the latest with the live figures.
import error
import format
import json { Json }
import server/http { Request, Response }
import server/verbs { Verbs }
import ./access { Official, Supervisor }
import ./calendar { Calendar, Month }
import ./editions
import ./figures { Figures, Row }
import ./remarks { NullableReason, remark }
import ./slow_routes
import ./state { database, Edition, Remark, State }
import ./tonnage { Figure, Tonnage, Totals }

pub fn add_routes(edit router: http.Router<Text>) {
  router.with(slow_routes.options, group => {
    group.write("POST /months/:month/editions", post)
    group.read("GET /months/:month/editions/:number", show_edition)
    group.read("GET /months/:month", show_month)
  })
}

data EditionView is Json {
  month: Month,
  edition: Int,
  published: Remark,
  city: Figures,
  unallocated: Figures,
  neighborhoods: List<Row<Figures>>,
}

fn view(month: Month, number: Int, edition: Edition) -> EditionView {
  claim every figure: Figure {
    result.unallocated.kg(figure) == edition.unallocated.kg(figure)
      and result.city.kg(figure)
        == result.unallocated.kg(figure)
          + result.neighborhoods.sum(row => row.figures.value.kg(figure))
  }

  claim result.neighborhoods.size == edition.neighborhoods.size
  claim every at, row in edition.neighborhoods {
    result.neighborhoods[at].id == row.id
      and result.neighborhoods[at].name == row.name
      and result.neighborhoods[at].figures.value.are_of(row.totals)
  }

  EditionView {
    month,
    edition: number,
    published: edition.published,
    city: figures.of(editions.tonnage_of(edition).city),
    unallocated: figures.of(edition.unallocated),
    neighborhoods: edition.neighborhoods.map(row => {
      Row { id: row.id, name: row.name, figures: format.Flat(figures.of(row.totals)) }
    }),
  }
}

// The month is settled inside the change, so that no other write comes between that and the save.
fn post(by: Supervisor, request: Request, month: Month, reason: NullableReason) -> Response {
  city = calendar.given()
  database.write(request, by.caller, (state, tx) => {
    published = remark(tx, reason.note else "")
    saved = editions.publish(edit state, city, month, published)
    http.json_of(201, view(month, saved.number, saved.edition))
  })
}

fn show_edition(_: Official, request: Request, month: Month, number: Int) -> Response {
  slow_routes.reply(
    request,
    state => view(month, number, error.found(state.editions.get((month, number)))),
  )
}

data DifferenceRow is Json { id: Text, totals: format.Flat<Totals> }
data Difference is Json { city: Totals, unallocated: Totals, neighborhoods: List<DifferenceRow> }

fn difference(live: Tonnage, published: Tonnage) -> Difference {
  Difference {
    city: live.city.minus(published.city),
    unallocated: live.unallocated.minus(published.unallocated),
    neighborhoods: live.differing(published).map(id => {
      DifferenceRow { id, totals: format.Flat(live.of(id).minus(published.of(id))) }
    }),
  }
}

data Listed is Json { edition: Int, published: Remark }
data MonthView { month: Month, outdated: Bool, editions: List<Listed>, difference: Difference? }
MonthView is Json { writes_null = true }

fn month_view(state: State, city: Calendar, month: Month) -> MonthView {
  last = editions.latest(state, month)
    else return MonthView { month, outdated: false, editions: [], difference: none }
  live = editions.live_tonnage(state, city, month)
  MonthView {
    month,
    outdated: editions.is_outdated(last.edition, live),
    editions: state.editions.all().under(month).map(row => {
      Listed { edition: row.key().1, published: row.value().published }
    }),
    difference: difference(live, editions.tonnage_of(last.edition)),
  }
}

fn show_month(_: Official, request: Request, month: Month) -> Response {
  city = calendar.given()
  slow_routes.reply(request, state => month_view(state, city, month))
}
