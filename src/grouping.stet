// Groups lifts into loads. A lift belongs to the first ticket that its truck gets at or after it.
// Routes and neighborhoods play no part, so a truck may go anywhere or cover for another.
//
// Lifts and tickets can arrive in any order, so each ticket's bins are mended as either arrives.
import server/http
import ./state { Bin, Id, LiftCount, LiftKey, Remark, Standing, State, Ticket, Weighing }

// A half-full truck may be parked over a long weekend. Older lifts are from a ticket that's
// missing.
const max_time_on_truck = 96h

// For a route that adds or voids a ticket. That counts up to two loads, and the rules count them
// again, which for the largest takes about the one second that a change usually gets.
pub const route_options = http.Options { cpu: 5s }

pub fn ticket_for(state: State, truck: Str, lifted_at: Moment) -> Text? {
  by_truck = state.tickets.all_by(it => it.truck)
  by_truck.from((truck, lifted_at))
    .through((truck, lifted_at + max_time_on_truck))
    .limit(1)
    .keys()
    .first()
}

// The truck's last ticket that isn't void, in the four days before this weighing.
pub fn previous_ticket(state: State, weighing: Weighing) -> Ticket? {
  Weighing { truck, at, .. } = weighing
  by_truck = state.tickets.all_by(it => it.truck)
  earlier = by_truck.from((truck, at - max_time_on_truck)).before((truck, at))
  earlier.reversed().limit(1).values().first()
}

// None of the lifts may be stored already.
pub fn add_lifts(edit state: State, lifts: Map<LiftKey, Bin>) {
  for key, bin in lifts {
    invariant every known: LiftKey {
      if (old state).lifts.row(known) is some(was) { state.lifts.row(known) == was }
    }

    state.lifts.insert(key, bin)
  }

  // A lift that's posted after its ticket is added to that load now.
  var late = Map<Text, List<Bin>>()
  for (truck, at, _), bin in lifts {
    if ticket_for(state, truck, at) is some(id) { late.get_or_insert(id, []).push(bin) }
  }

  for id, added in late {
    var ticket = stored(state, id)
    for bin in added { count_lift(edit ticket.bins, bin) }
    ticket.standing.revision += 1
    state.tickets.put(id, ticket)
  }
}

// The id has to be new, and the truck can't have another ticket at the same time. Any ticket that
// it `replaces` has to be void, and not named by another.
pub fn add_ticket(edit state: State, id: Str, weighing: Weighing, replaces: Id? = none) {
  // If this ticket is late, the truck's next one has been holding its lifts.
  next = ticket_for(state, weighing.truck, weighing.at)
  standing = Standing { rejection: earlier_rejection(state, weighing, replaces) }
  state.tickets.insert(id, Ticket { weighing, bins: bins_in(state, weighing), standing, replaces })
  if next is some(next_id) { recount(edit state, next_id) }
}

// The plant rejects a load and not its ticket, so a rejection passes to the ticket's replacement.
fn earlier_rejection(state: State, weighing: Weighing, replaces: Id?) -> Remark? {
  if weighing.stream != :recycling { return none }
  if replaces is some(void_id) { return stored(state, void_id).standing.rejection }

  // One that names no ticket goes by the last recycling one to be voided with its truck and time.
  var last_voided = Moment.epoch(), rejection: Remark? = none
  for row in state.tickets.all_by(it => it.time).under(weighing.at) {
    ticket = row.value()
    if ticket.weighing.truck != weighing.truck or ticket.weighing.stream != :recycling { continue }
    if ticket.standing.voided is some(voided) and voided.at >= last_voided {
      last_voided = voided.at
      rejection = ticket.standing.rejection
    }
  }

  rejection
}

// The ticket's lifts go to the truck's next one, as if it had never been posted.
pub fn void_ticket(edit state: State, id: Str, remark: Remark) {
  var ticket = stored(state, id)
  weighing = copy ticket.weighing
  ticket.standing.voided = remark
  state.tickets.put(id, ticket)
  set_bins(edit state, id, Map())
  if ticket_for(state, weighing.truck, weighing.at) is some(next_id) {
    recount(edit state, next_id)
  }
}

fn recount(edit state: State, id: Str) {
  set_bins(edit state, id, bins_in(state, stored(state, id).weighing))
}

fn stored(state: State, id: Str) -> Ticket {
  state.tickets.get(id) else panic("a ticket is never removed")
}

fn set_bins(edit state: State, id: Str, take bins: Map<Bin, LiftCount>) {
  var ticket = stored(state, id)
  if ticket.bins == bins { return }
  ticket.bins = bins
  ticket.standing.revision += 1
  state.tickets.put(id, ticket)
}

// Counts what the truck lifted between its previous ticket and this weighing.
fn bins_in(state: State, weighing: Weighing) -> Map<Bin, LiftCount> {
  Weighing { truck, at, .. } = weighing
  lifts = match previous_ticket(state, weighing) {
    some(previous) => state.lifts.all().after((truck, previous.weighing.at))
    none => state.lifts.all().from((truck, at - max_time_on_truck))
  }

  var bins = Map<Bin, LiftCount>()
  for lift in lifts.through((truck, at)) { count_lift(edit bins, lift.value()) }
  bins
}

fn count_lift(edit bins: Map<Bin, LiftCount>, bin: Bin) { bins[bin] = (bins.get(bin) else 0) + 1 }
