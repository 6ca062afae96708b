// Tests of the whole server: who may call what, races, faults and generated requests.
import json
import tasks
import server/access_test { Customer }
import server/request_search
import server/scenarios { Reply, anonymous, power_loss, served_routes, start }
import ./scenes {
  admin, City, elm_and_pier, february, lift, new_city, send_review, weigh, with_key, with_server,
}

with scenarios

// A new route fails the next test until it's listed here.
table allowed(route: Str) -> Str {
  "GET /healthz"                 => "nobody truck scale council supervisor admin"
  "POST /keys" or "GET /keys" or "DELETE /keys/:id" => "admin"
  "POST /lifts"                  => "truck"
  "POST /tickets"                => "scale"
  "PUT /tickets/:id/rejection"   => "scale supervisor admin"
  "PUT /tickets/:id/review" or "POST /tickets/:id/void" or "DELETE /tickets/:id/rejection" => "supervisor admin"
  "PUT /neighborhoods/:id" or "DELETE /neighborhoods/:id" => "supervisor admin"
  "POST /neighborhoods/:id/streets" or "DELETE /streets/:name*" => "supervisor admin"
  "GET /trucks/:truck/lifts"     => "supervisor admin"
  "GET /neighborhoods" or "GET /streets" or "GET /tickets" or "GET /tickets/:id" => "council supervisor admin"
  "GET /reports/tonnage" or "GET /reports/trend" or "GET /reports/bin-weights" => "council supervisor admin"
  "GET /months/:month/changes"   => "council supervisor admin"
  "POST /months/:month/editions" => "supervisor admin"
  "GET /months/:month" or "GET /months/:month/editions/:number" => "council supervisor admin"
  else                           => "unlisted"
}

test "each route admits just its roles" {
  with_server(() => {
    keyed = ["truck", "scale", "council", "supervisor"].map(role => (role, with_key(role, "x")))
    callers = [("nobody", anonymous())] + keyed + [("admin", admin())]
    routes = served_routes()
    expect routes.size >= 26
    for (method, pattern) in routes {
      path = pattern
        .replace(":name*", "x")
        .replace(":id", "x")
        .replace(":truck", "x")
        .replace(":month", "2027-01")
        .replace(":number", "1")
      admitted =
        callers.filter(((_, client)) => client.call(method, path, "").status() is not 401 | 403)
      route = "{method} {pattern}"
      expect "{route}: {admitted.map(((role, _)) => role).join(" ")}" == "{route}: {allowed(route)}"
    }
  })
}

// Two loads' lifts and tickets, as four requests.
fn post_part(city: City, part: Int) -> Reply {
  match part {
    0 => lift(city.t1, february(1, 8), "Elm St", 3)
    1 => weigh(city.scale, "morning", "T1", february(1, 11), 45)
    2 => lift(city.t1, february(1, 13), "Pier Rd", 2)
    else => weigh(city.scale, "afternoon", "T1", february(1, 16), 30)
  }
}

fn expect_both_loads(city: City) {
  tickets = city.sue.get("/tickets")
  expect tickets.int_at("items.size") == 2
  expect tickets.int_at("items.0.lifts") == 3 and tickets.int_at("items.1.lifts") == 2
  expect tickets.json_at("items.0.shares") == `[{"neighborhood":"north","kg":45}]`
  expect tickets.json_at("items.1.shares") == `[{"neighborhood":"south","kg":30}]`
}

test "lifts and tickets that are all posted twice at once make the same loads" {
  with_server(() => {
    city = new_city()
    statuses = simulate(only: [], () => tasks.map_index(8, i => post_part(city, i % 4).status()))
    expect statuses.count(status => status == 201) == 2
      and statuses.count(status => status == 200) == 6
    expect_both_loads(city)
  })
}

test "whatever fails, what was acknowledged is kept, and a retry doesn't count it twice" {
  set_time_limit(5m)
  with_server(() => {
    city = new_city()
    replies = simulate(() => tasks.map_index(4, part => post_part(city, part)))
    power_loss()
    start([])

    for part, reply in replies {
      again = post_part(city, part)
      if reply.end is :status(201) { expect again.status() == 200 }
      if reply.end is :status(200) { expect again.int_at("added") == 0 }
    }

    expect_both_loads(city)
  })
}

test "a review that races with late lifts never covers lifts that it didn't see" {
  with_server(() => {
    city = new_city()
    city.post_load("1", elm_and_pier(1, 1), 3000, at: february(1, 16), truck: "T1")
    _ = simulate(only: [], () => tasks.map_index(2, i => match i {
      0 => send_review(city.sue, "1", "accept")
      else => lift(city.t1, february(1, 13), "Oak St", 1)
    }))

    expect city.sue.get("/tickets/1").text_at("status") == "in_review"
  })
}

// Everyone works for one city, so this only gives the search some requests that work.
fn set_up_crew(name: Str) -> Customer {
  (sue, truck) = (with_key("supervisor", "{name}-sue"), with_key("truck", name))
  scale = with_key("scale", "{name}-scale")
  _ = sue.put("/neighborhoods/{name}", `{"name":"North"}`)
  _ = sue.post(
    "/neighborhoods/{name}/streets",
    json.object().put("streets", ["{name} St"]).finish(),
  )
  _ = lift(truck, february(1, 8), "{name} St", 2)
  _ = weigh(scale, "{name}-1", name, february(1, 11), 30, "recycling")
  _ = weigh(scale, "{name}-2", name, february(1, 16), 30)
  _ = scale.put("/tickets/{name}-1/rejection", `{}`)
  _ = send_review(sue, "{name}-1", "accept")
  _ = sue.post("/tickets/{name}-2/void", `{}`)
  _ = sue.post("/months/2027-02/editions", `{"note":"checked"}`)
  _ = sue.get("/months/2027-02/editions/1")
  Customer { people: [sue, truck, scale, admin()] }
}

test "no sequence of requests breaks a rule, panics or gets a 500" (seed: request_search.Seed) {
  set_time_limit(120s)
  request_search.run(with_server, seed, set_up_crew)
}
