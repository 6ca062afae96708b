// Lists the tickets that have changed since their month's latest edition.
import json { Json }
import sha256 { Sha256 }
import server/http { Request, Response }
import server/verbs { Verbs }
import ./access { Official }
import ./calendar { Calendar, Month }
import ./cursors
import ./fit { Lifted }
import ./loads { Load }
import ./paging { Page, PageSize }
import ./slow_routes
import ./state { Counted, CountedLoads, Id, State }

pub fn add_routes(edit router: http.Router<Text>) {
  router.with(slow_routes.options, group => group.read("GET /months/:month/changes", list))
}

// These hashes are saved, so neither this text nor the order of a load's bins may ever change.
fn hash_of(lifted: [Lifted]) -> [u8; 32] {
  var hash = Sha256()
  for bins in lifted { hash.add("{bins.neighborhood} {bins.liters} {bins.count}\n") }
  hash.digest()
}

// Returns none for a void ticket, which doesn't count.
fn how_counted(load: Load) -> Counted? {
  if load.status() == :void { return none }
  Counted {
    counted_as: load.counted_as(),
    lifts: load.entry.lifts,
    shared_by: hash_of(load.entry.lifted),
  }
}

pub fn counted_loads(settled: [Load]) -> CountedLoads {
  var by_id = Map<Text, Counted>()
  for load in settled {
    if how_counted(load) is some(counted) { by_id[load.entry.id] = counted }
  }

  CountedLoads { by_id }
}

type Change = added | voided | rejection | bins
Change is Json

fn change_between(published: Counted?, live: Counted?) -> Change? {
  match (published, live) {
    (none, none) => none
    (none, some(_)) => :added
    (some(_), none) => :voided
    (some(was), some(now)) if was.counted_as != now.counted_as => :rejection
    (some(was), some(now)) => if was == now { none } else { :bins }
  }
}

data Changed is Json { id: Text, change: Change }

data Wanted is http.Query { cursor: Id?, limit: PageSize = 100 }

fn page(state: State, city: Calendar, month: Month, wanted: Wanted) -> Page<Changed> {
  var seen = cursors.last_seen(state, wanted.cursor, city.start(month))
  var items = List<Changed>()
  published = state.counted.get(month) else return Page { items, next: none }
  for load in loads.settle_month(state, city, month).loads {
    (id, position) = (load.entry.id, cursors.position_of(load.entry))
    if position <= seen { continue }
    change = change_between(published.by_id.get(id), how_counted(load)) else continue
    if items.size == wanted.limit { return Page { items, next: seen.1 } }
    items.push(Changed { id, change })
    seen = position
  }

  Page { items, next: none }
}

fn list(_: Official, request: Request, month: Month, wanted: Wanted) -> Response {
  city = calendar.given()
  slow_routes.reply(request, state => page(state, city, month, wanted))
}
