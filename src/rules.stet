// The rules that every change to the stored data follows, table by table. `State.rules` runs them.
part of state

fn rules_for_keys(before: State, after: State, edit tx: Tx) {
  by_admin = after.keys.all_changes(before.keys, (_, _, _) => tx.role == access.admin_code)
  tx.guard_rule("only the admin changes keys", by_admin)
}

fn rules_for_map(before: State, after: State, edit tx: Tx) {
  on_the_map = after.streets.all_new_values(
    before.streets,
    street => street.neighborhood,
    id => after.neighborhoods.has(id),
  )
    and after.neighborhoods.all_changes(before.neighborhoods, (id, _, _) => {
      after.neighborhoods.has(id) or after.streets.count_by(it => it.neighborhood, id) == 0
    })

  tx.guard_rule("every street is in a neighborhood that exists", on_the_map)
}

fn rules_for_lifts(before: State, after: State, edit tx: Tx) {
  lifts_stay = after.lifts.all_old_rows(before.lifts, _ => false)
  kept_lifts_stay = tx.keeps_rule("a lift is never changed or removed", lifts_stay)
  proved require kept_lifts_stay

  own_lifts = after.lifts.all_changes(
    before.lifts,
    ((truck, _, _), _, _) => tx.user_id == access.caller_id(:truck, truck),
  )
  tx.guard_rule("only its truck posts a lift", own_lifts)
}

fn rules_for_tickets(before: State, after: State, edit tx: Tx) {
  // Each pass over the tickets copies those that changed, which may be a thousand large ones. So
  // several rules share a pass.
  tickets_stay = after.tickets.all_changes(before.tickets, (_, was, now) => {
    ticket = was else return true
    now?.weighing == ticket.weighing
      and (ticket.standing.voided is none or now?.standing.voided is not none)
  })

  kept_tickets_stay =
    tx.keeps_rule("a ticket is never removed, reweighed or brought back from void", tickets_stay)
  proved require kept_tickets_stay

  decisions_hold = after.tickets.all_changes(before.tickets, (_, was, now) => {
    ticket = now else return true
    keeps_reviews_honest(was, ticket) and keeps_rejection_with_load(before, was, ticket)
  })

  kept_decisions_hold = tx.keeps_rule(
    "a review covers only the bins that were reviewed, and a rejection stays with its load",
    decisions_hold,
  )
  proved require kept_decisions_hold

  for_each_changed_ticket(before, after, (_, was, now) => guard_ticket(was, now, edit tx))
  tx.guard_rule("a ticket's bins are its load's lifts", recount.bins_match_lifts(before, after))
}

fn guard_ticket(was: Ticket?, now: Ticket?, edit tx: Tx) {
  by_scale = was is not none or tx.role == Role.scale.code
  tx.guard_rule("only the scale house posts a ticket", by_scale)

  by_supervisor = access.supervises(tx.role)
    or (was?.standing.review == now?.standing.review
      and was?.standing.voided == now?.standing.voided)
  tx.guard_rule("only a supervisor reviews or voids a ticket", by_supervisor)

  stays_rejected = was?.standing.rejection is none or now?.standing.rejection is not none
  tx.guard_rule(
    "only a supervisor withdraws a rejection",
    stays_rejected or access.supervises(tx.role),
  )

  only_recycling = now?.standing.rejection is none or now?.weighing.stream == :recycling
  tx.guard_rule("only a recycling load is rejected", only_recycling)
}

// A review counts while it has its ticket's revision. So it has to be made at the present one, and
// the revision has to move on, for good, when the bins change.
fn keeps_reviews_honest(was: Ticket?, now: Ticket) -> Bool {
  earlier = was else return now.standing.review is none
  revision = earlier.standing.revision
  (now.standing.review == earlier.standing.review or now.standing.review?.revision == revision)
    and (now.standing.revision > revision
      or (now.standing.revision == revision and now.bins == earlier.bins))
}

// A recycling replacement starts with the rejection of the void ticket that it names. Neither that
// rejection nor the name can change afterwards, so no link of a chain loses it.
fn keeps_rejection_with_load(before: State, was: Ticket?, now: Ticket) -> Bool {
  if was is some(earlier) {
    return now.replaces == earlier.replaces
      and (earlier.standing.voided is none or now.standing.rejection == earlier.standing.rejection)
  }

  void_id = now.replaces else return true
  replaced = before.tickets.get(void_id) else return false
  replaced.standing.voided is not none
    and (now.weighing.stream == :garbage or now.standing.rejection == replaced.standing.rejection)
}

fn rules_for_editions(before: State, after: State, edit tx: Tx) {
  editions_stay = after.editions.all_old_rows(before.editions, _ => false)
  kept_editions_stay = tx.keeps_rule("an edition is never changed or removed", editions_stay)
  proved require kept_editions_stay

  next_edition = after.editions.all_changes(before.editions, ((month, number), _, _) => {
    access.supervises(tx.role) and number == before.editions.count_under(month) + 1
  })

  tx.guard_rule("only a supervisor publishes, and only a month's next edition", next_edition)

  with_edition = after.counted.all_changes(before.counted, (month, _, _) => {
    after.editions.count_under(month) > before.editions.count_under(month)
  })

  tx.guard_rule("what counted in a month changes only as it's published", with_edition)
}
