// Trucks post the bins that they lift, and supervisors can look through them.
import error
import json { Json }
import time
import server/http { Request, Response }
import server/verbs { Verbs }
import ./access { Supervisor, Truck }
import ./calendar
import ./grouping
import ./paging { Page, PageSize }
import ./state { Bin, database, Id, LiftKey, Liters, Name, State, street_key }

// Several times what a crew can lift. It bounds the work of counting one load's bins.
const max_lifts_per_day = 10_000

pub fn add_routes(edit router: http.Router<Text>) {
  router.with(http.Options { max_body: 1 << 20 }, group => group.write("POST /lifts", post))
  router.read("GET /trucks/:truck/lifts", list)
}

data NewLift is Json { id: Id, at: Moment, street: Name, liters: Liters }
type NewLifts = List<NewLift> where it.size <= 1000, "must have at most 1,000 lifts"
data Batch is Json { lifts: NewLifts }
data Receipt is Json { added: Int, repeated: Int }

// A truck that got no reply sends its batch again, so a lift that's already here is skipped.
fn post(truck: Truck, request: Request, batch: Batch) -> Response {
  database.write(request, truck.caller, (state, tx) => {
    var new = Map<LiftKey, Bin>()
    for index, lift in batch.lifts {
      calendar.check_time("lifts[{index}].at", lift.at, tx.now)
      key: LiftKey = (truck.name, lift.at, lift.id)
      bin = Bin { street: street_key(lift.street), liters: lift.liters }
      known = state.lifts.get(key) else new.get(key)
      if known is none {
        new[key] = bin
      } else if known != bin {
        differs =
          error.conflict("was already posted with another street or size", code: "lift_differs")
        fail error.with_field(differs, "lifts[{index}]")
      }
    }

    grouping.add_lifts(edit state, new)
    for day in Set.of(new.map(((_, at, _), _) => time.date(at))) {
      check_quota(state, truck.name, day)
    }

    http.json_of(200, Receipt { added: new.size, repeated: batch.lifts.size - new.size })
  })
}

fn check_quota(state: State, truck: Str, day: time.Date) {
  start = day.start_of_day()
  if state.lifts.all().from((truck, start)).before((truck, start + 24h)).count()
      > max_lifts_per_day {
    fail error.conflict("a truck may post 10,000 lifts for one day", code: "too_many_lifts")
  }
}

data Wanted is http.Query { from: Moment?, cursor: Text = "", limit: PageSize = 100 }

// `ticket` is null for a lift that no ticket has claimed.
data LiftView { id: Text, at: Moment, street: Text, liters: Int, ticket: Text? }
LiftView is Json { writes_null = true }

fn list(_: Supervisor, request: Request, truck: Id, wanted: Wanted) -> Page<LiftView> {
  database.read(request, state => {
    lifts = state.lifts.all().under(truck).from((truck, wanted.from else Moment.epoch()))
    page = lifts.page(wanted.cursor, wanted.limit, ((_, at, id), bin) => {
      ticket = grouping.ticket_for(state, truck, at)
      LiftView { id, at, street: bin.street, liters: bin.liters, ticket }
    })

    Page { items: page.items, next: page.next }
  })
}
