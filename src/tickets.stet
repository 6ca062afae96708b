// The scale house posts a ticket for each load that it weighs.
import error
import json { Json }
import server/http { Request, Response }
import server/verbs { Verbs }
import ./access { ScaleHouse }
import ./calendar
import ./grouping
import ./state { database, Id, Kg, Stream, Ticket, Weighing }

pub fn add_routes(edit router: http.Router<Text>) { router.write("POST /tickets", post) }

data NewTicket is Json {
  id: Id,
  truck: Id,
  at: Moment,
  stream: Stream,
  loaded_kg: Kg,
  empty_kg: Kg,
}

data Receipt is Json { id: Text, net_kg: Int }

// The same ticket may be posted again, as after a lost reply.
fn post(by: ScaleHouse, request: Request, new: NewTicket) -> Response {
  NewTicket { id, truck, at, stream, loaded_kg, empty_kg } = new
  if empty_kg > loaded_kg {
    fail error.with_field(
      error.bad_request("is more than loaded_kg", code: "bad_weights"),
      "empty_kg",
    )
  }

  weighing = Weighing { truck, at, stream, loaded_kg, empty_kg }
  receipt = Receipt { id, net_kg: weighing.net_kg() }
  database.write(request, by.caller, (state, tx) => {
    if state.tickets.get(id) is some(known) {
      if known.weighing == weighing { return http.json_of(200, receipt) }
      fail error.conflict("a different ticket has that id", code: "ticket_differs")
    }

    calendar.check_time("at", at, tx.now)
    if state.tickets.has_conflict(id, Ticket { weighing }) {
      fail error.conflict("the truck has another ticket at that time", code: "already_weighed")
    }

    grouping.add_ticket(edit state, id, weighing)
    http.json_of(201, receipt)
  })
}
