// For the routes that settle months, which in a large city takes longer than most requests may.
import error
import json { Json }
import server/http { Request, Response }
import ./state { database, State }

// With a time limit of its own, a route's CPU limit is on each stretch of its work, and not on the
// total.
pub const options = http.Options { time_limit: 30s }

// The JSON may be large, so it's written in the read, which takes turns with other requests.
pub fn reply<T: Json>(request: Request, answer: fn(State) -> T fails error.Error) -> Response {
  database.read(request, state => http.json_of(200, answer(state)))
}
