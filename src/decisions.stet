// What people decide about a ticket after it's posted.
import error
import json { Json }
import server/http { Request, Response }
import server/verbs { Verbs }
import ./access { ScaleOrSupervisor, Supervisor }
import ./flags { Flag }
import ./grouping
import ./remarks { Reason, remark }
import ./state { database, Id, Note, Review, State, Ticket, Verdict }

pub fn add_routes(edit router: http.Router<Text>) {
  router.write("PUT /tickets/:id/review", review)
  router.with(grouping.route_options, group => group.write("POST /tickets/:id/void", void))
  router.write("PUT /tickets/:id/rejection", reject)
  router.write("DELETE /tickets/:id/rejection", withdraw_rejection)
}

fn open_ticket(state: State, id: Str) -> Ticket {
  ticket = error.found(state.tickets.get(id))
  if ticket.standing.voided is not none { fail error.conflict("the ticket is void", code: "void") }
  ticket
}

// `revision` and `flag` are those that the supervisor looked at. A null `flag` counts as missing.
data NewReview is Json { verdict: Verdict, revision: Int, flag: Flag?, note: Note = "" }

fn review(by: Supervisor, request: Request, id: Id, new: NewReview) -> Response {
  database.write(request, by.caller, (state, tx) => {
    var ticket = open_ticket(state, id)
    if new.revision != ticket.standing.revision {
      fail error.conflict(
        "the load's lifts have changed, so look at it again",
        code: "stale_revision",
      )
    }

    had_unknown_streets = state.has_unknown_streets(ticket)
    if new.flag is some(flag) and (flag == :unknown_streets) != had_unknown_streets {
      fail error.conflict("the map has changed, so look at the load again", code: "stale_flag")
    }

    ticket.standing.review = Review {
      verdict: new.verdict,
      revision: new.revision,
      remark: remark(tx, new.note),
      had_unknown_streets,
    }

    state.tickets.put(id, ticket)
    http.empty(204)
  })
}

// This is how a wrong ticket is mended: it's voided, and the scale house posts one with a new id.
fn void(by: Supervisor, request: Request, id: Id, reason: Reason) -> Response {
  database.write(request, by.caller, (state, tx) => {
    _ = open_ticket(state, id)
    grouping.void_ticket(edit state, id, remark(tx, reason.note))
    http.empty(204)
  })
}

// If the load is already rejected, the first report stands.
fn reject(by: ScaleOrSupervisor, request: Request, id: Id, reason: Reason) -> Response {
  database.write(request, by.caller, (state, tx) => {
    var ticket = open_ticket(state, id)
    if ticket.weighing.stream != :recycling {
      fail error.conflict("only a recycling load can be rejected", code: "not_recycling")
    }

    if ticket.standing.rejection is none {
      ticket.standing.rejection = remark(tx, reason.note)
      state.tickets.put(id, ticket)
    }

    http.empty(204)
  })
}

fn withdraw_rejection(by: Supervisor, request: Request, id: Id) -> Response {
  database.write(request, by.caller, (state, _) => {
    var ticket = open_ticket(state, id)
    ticket.standing.rejection = none
    state.tickets.put(id, ticket)
    http.empty(204)
  })
}
