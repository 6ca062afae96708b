// The scale house posts a ticket for each load that it weighs, and officials see how it was shared.
import error
import json { Json }
import server/http { Request, Response }
import server/verbs { Verbs }
import ./access { Official, ScaleHouse }
import ./calendar { Calendar, Month }
import ./cursors
import ./entries { NamedStreets }
import ./flags { Flag }
import ./grouping
import ./loads { Load, Status }
import ./paging { Page, PageSize }
import ./reviews
import ./shares { Share }
import ./slow_routes
import ./state { database, Id, Kg, Remark, Review, State, Stream, Ticket, Weighing }

pub fn add_routes(edit router: http.Router<Text>) {
  router.with(grouping.route_options, group => group.write("POST /tickets", post))
  router.with(slow_routes.options, group => {
    group.read("GET /tickets", list)
    group.read("GET /tickets/:id", show)
  })
}

data NewTicket is Json {
  id: Id,
  truck: Id,
  at: Moment,
  stream: Stream,
  loaded_kg: Kg,
  empty_kg: Kg,
  replaces: Id?,
}

data Receipt is Json { id: Text, net_kg: Int }

// The same ticket may be posted again, as after a lost reply.
fn post(by: ScaleHouse, request: Request, new: NewTicket) -> Response {
  NewTicket { id, truck, at, stream, loaded_kg, empty_kg, replaces } = new
  if empty_kg > loaded_kg {
    fail error.with_field(
      error.bad_request("is more than loaded_kg", code: "bad_weights"),
      "empty_kg",
    )
  }

  weighing = Weighing { truck, at, stream, loaded_kg, empty_kg }
  receipt = Receipt { id, net_kg: weighing.net_kg() }
  database.write(request, by.caller, (state, tx) => {
    if state.tickets.get(id) is some(known) {
      if known.weighing == weighing and known.replaces == replaces {
        return http.json_of(200, receipt)
      }

      fail error.conflict("a different ticket has that id", code: "ticket_differs")
    }

    calendar.check_time("at", at, tx.now)
    if state.tickets.has_conflict(id, Ticket { weighing }) {
      fail error.conflict("the truck has another ticket at that time", code: "already_weighed")
    }

    if replaces is some(void_id) { check_replaceable(state, void_id) }
    grouping.add_ticket(edit state, id, weighing, replaces)
    http.json_of(201, receipt)
  })
}

fn check_replaceable(state: State, id: Str) {
  ticket = state.tickets.get(id)
    else fail error.conflict("the ticket to replace doesn't exist", code: "no_such_ticket")
  if ticket.standing.voided is none {
    fail error.conflict("the ticket to replace isn't void", code: "not_void")
  }

  if state.tickets.count_by(it => it.replaces, id) > 0 {
    fail error.conflict("another ticket already replaces that one", code: "already_replaced")
  }
}

data TicketView {
  id: Text,
  truck: Text,
  at: Moment,
  stream: Stream,
  loaded_kg: Int,
  empty_kg: Int,
  net_kg: Int,
  replaces: Text?,
  counted_as: Stream,
  status: Status,
  flag: Flag?,
  expected_kg: Int?,
  lifts: Int,
  unknown_streets: NamedStreets,
  unknown_street_count: Int,
  shares: List<Share>,
  revision: Int,
  review: Review?,
  rejection: Remark?,
  voided: Remark?,
}

TicketView is Json { writes_null = true }

// What a reader can rely on in a ticket that's shown, given what's stored.
spec fn TicketView.is_true_to(self, state: State) -> Bool {
  opaque
  ticket = state.tickets.row(@id) else return false
  is_void = ticket.standing.voided is not none
  is_shared = not entries.has_nothing_to_share_by(state, ticket)
  is_waiting = @flag is not none and not loads.is_accepted_with(ticket.standing, @flag)

  (@status == :void) == is_void
    and (@status == :unallocated) == (not is_void and not is_shared)
    and (@status == :in_review) == (not is_void and is_shared and is_waiting)
    and (@status != :allocated or not reviews.was_set_aside(ticket.standing))
    and (@flag == :unknown_streets)
      == (any bin, _ in ticket.bins { state.streets.row(bin.street) is none })
    and (@flag != :maybe_reweighed or entries.is_garbage_with_no_lifts(ticket))
    and @revision == ticket.standing.revision
    and @net_kg == ticket.weighing.loaded_kg - ticket.weighing.empty_kg
    and @shares.sum(share => share.kg) == (if is_shared { @net_kg } else { 0 })
    and every share in @shares {
      share.kg >= 0 and entries.has_bins_in(state, ticket, share.neighborhood)
    }
}

fn view(load: Load) -> TicketView {
  claim result.id == load.entry.id and result.status == load.status()
  claim result.flag == load.flag and result.expected_kg == load.expected_kg
  claim every state: State {
    if load.entry.is_true_to(state) { result.is_true_to(state) }
  }

  Weighing { truck, at, stream, loaded_kg, empty_kg } = load.entry.weighing
  TicketView {
    id: load.entry.id,
    truck,
    at,
    stream,
    loaded_kg,
    empty_kg,
    net_kg: load.allocation.net_kg,
    replaces: load.entry.replaces,
    counted_as: load.counted_as(),
    status: load.status(),
    flag: load.flag,
    expected_kg: load.expected_kg,
    lifts: load.entry.lifts,
    unknown_streets: load.entry.unknown_streets,
    unknown_street_count: load.entry.unknown_street_count,
    shares: load.allocation.shares,
    revision: load.entry.standing.revision,
    review: load.entry.standing.review,
    rejection: load.entry.standing.rejection,
    voided: load.entry.standing.voided,
  }
}

fn show(_: Official, request: Request, id: Id) -> Response {
  city = calendar.given()
  slow_routes.reply(request, state => find(state, city, id))
}

fn find(state: State, city: Calendar, id: Str) -> TicketView {
  claim fails == (state.tickets.row(id) is none)
  claim if succeeds { result.id == id and result.is_true_to(state) }

  month = city.month_of(error.found(state.tickets.get(id)).weighing.at)
  settled = loads.settle_month(state, city, month)
  view(
    settled.loads.first_where(load => load.entry.id == id) else panic("a ticket is in its month")
  )
}

// With no `month`, the list has every ticket there has been, so an old one can't drop out of sight.
data Wanted is http.Query {
  status: Status?,
  flag: Flag?,
  month: Month?,
  cursor: Id?,
  limit: PageSize = 100,
}

fn Wanted.matches(self, load: Load) -> Bool {
  (@status is none or @status == load.status()) and (@flag is none or @flag == load.flag)
}

// A page ends after settling this many months, even if it isn't full.
const max_months_per_page = 12

fn list(_: Official, request: Request, wanted: Wanted) -> Response {
  city = calendar.given()
  slow_routes.reply(request, state => page(state, city, wanted))
}

fn page(state: State, city: Calendar, wanted: Wanted) -> Page<TicketView> {
  claim if succeeds {
    every item in result.items {
      item.is_true_to(state)
        and (wanted.status is none or wanted.status == item.status)
        and (wanted.flag is none or wanted.flag == item.flag)
    }
  }

  start = wanted.month.map(month => city.start(month)) else Moment.epoch()
  var seen = cursors.last_seen(state, wanted.cursor, start)
  var items = List<TicketView>(), months = 0
  while state.tickets.all_by(it => it.time).after(seen).limit(1).values().first() is some(next) {
    month = city.month_of(next.weighing.at)
    if wanted.month is some(only) and month != only { break }
    if months == max_months_per_page { return Page { items, next: seen.1 } }

    months += 1
    for load in loads.settle_month(state, city, month).loads {
      position = cursors.position_of(load.entry)
      if position <= seen { continue }
      if wanted.matches(load) {
        if items.size == wanted.limit { return Page { items, next: seen.1 } }
        items.push(view(load))
      }

      seen = position
    }
  }

  Page { items, next: none }
}
