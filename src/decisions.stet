// What people decide about a ticket after it's posted.
import error
import json { Json }
import server/http { Request, Response }
import server/saved_state { Tx }
import server/verbs { Verbs }
import ./access { Supervisor }
import ./state { database, Id, Note, Remark, Review, Verdict }

pub fn add_routes(edit router: http.Router<Text>) {
  router.write("PUT /tickets/:id/review", review)
}

fn remark(tx: Tx, note: Note) -> Remark { Remark { by: tx.user_id, at: tx.now, note } }

// `revision` is the one that the supervisor looked at.
data NewReview is Json { verdict: Verdict, revision: Int, note: Note = "" }

fn review(by: Supervisor, request: Request, id: Id, new: NewReview) -> Response {
  database.write(request, by.caller, (state, tx) => {
    var ticket = error.found(state.tickets.get(id))
    if new.revision != ticket.standing.revision {
      fail error.conflict(
        "the load's lifts have changed, so look at it again",
        code: "stale_revision",
      )
    }

    ticket.standing.review = Review {
      verdict: new.verdict,
      revision: new.revision,
      remark: remark(tx, new.note),
    }

    state.tickets.put(id, ticket)
    http.empty(204)
  })
}
