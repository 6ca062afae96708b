// Helpers for the tests that run the real server on a simulated network, disk and clock.
import json
import time
import server/scenarios { Reply, TestClient, as_user }
import ./main

const admin_token = "a-long-token-for-the-admin"

fn with_server_in(zone: Str, scene: fn()) {
  scenarios.run(main.main, settings: ["ADMIN_TOKEN={admin_token}", "TIME_ZONE={zone}"], scene)
}

pub fn with_server(scene: fn()) { with_server_in("America/Chicago", scene) }

pub fn with_token(name: Str, token: Str) -> TestClient {
  as_user(name).with_header("authorization", "Bearer {token}")
}

pub fn admin() -> TestClient { with_token("admin", admin_token) }

pub fn issue_key(role: Str, name: Str) -> Reply {
  admin().post("/keys", json.object().put("role", role).put("name", name).finish())
}

pub fn with_key(role: Str, name: Str) -> TestClient {
  with_token(name, issue_key(role, name).text_at("token"))
}

// Puts Elm St and Oak St in north, and Pier Rd in south. Returns the supervisor who did so.
pub fn draw_map() -> TestClient {
  sue = with_key("supervisor", "sue")
  expect sue.put("/neighborhoods/north", `{"name":"North End"}`).status() == 201
  expect sue.put("/neighborhoods/south", `{"name":"South Shore"}`).status() == 201
  expect sue.post("/neighborhoods/north/streets", `{"streets":["Elm St","Oak St"]}`).status() == 200
  expect sue.post("/neighborhoods/south/streets", `{"streets":["Pier Rd"]}`).status() == 200
  sue
}

// A scene begins on 2027-03-01 at 09:00 UTC. This is a time in the February before it.
pub fn february(day: Int, hour: Int) -> Text {
  "2027-02-{day.zero_pad(2)}T{hour.zero_pad(2)}:00:00Z"
}

// `day` is like "10-05".
pub fn in_2026(day: Str, hour: Int = 9) -> Text { "2026-{day}T{hour.zero_pad(2)}:00:00Z" }

data SentLift is json.Json { id: Text, at: Text, street: Text, liters: Int }

// Posts `count` lifts, whose ids are the same at each call.
pub fn lift(truck: TestClient, at: Str, street: Str, count: Int, liters: Int = 240) -> Reply {
  lifts = List.filled_by(count, i => SentLift { id: "b{i}", at, street, liters })
  truck.post("/lifts", json.object().put("lifts", lifts).finish())
}

// Posts a ticket for a truck that weighs 10,000 kg when it's empty.
pub fn weigh(
  scale: TestClient,
  id: Str,
  truck: Str,
  at: Str,
  net_kg: Int,
  stream: Str = "garbage",
  replaces: Str? = none,
) -> Reply {
  var ticket = json.object().put("id", id).put("truck", truck).put("at", at).put("stream", stream)
  if replaces is some(void_id) { ticket = ticket.put("replaces", void_id) }
  scale.post("/tickets", ticket.put("loaded_kg", 10_000 + net_kg).put("empty_kg", 10_000).finish())
}

pub fn send_review(
  by: TestClient,
  id: Str,
  verdict: Str,
  revision: Int = 1,
  flag: Str? = none,
  note: Str? = none,
) -> Reply {
  var review = json.object().put("verdict", verdict).put("revision", revision)
  if flag is some(seen) { review = review.put("flag", seen) }
  if note is some(text) { review = review.put("note", text) }
  by.put("/tickets/{id}/review", review.finish())
}

// Follows a list to its end. `path` already has a query.
pub fn all_pages(reader: TestClient, path: Str) -> List<Reply> {
  var pages = List<Reply>(), cursor = ""
  loop {
    page = reader.get("{path}&cursor={cursor}")
    pages.push(page)
    if page.json_at("next") == "null" { return pages }
    cursor = page.text_at("next")
  }
}

// Each item of a page, as the text of these fields with spaces between them.
pub fn listed(page: Reply, fields: [Str]) -> List<Text> {
  List.filled_by(page.int_at("items.size"), i => {
    fields.map(field => page.text_at("items.{i}.{field}")).join(" ")
  })
}

// A city with a map, two trucks and a scale house.
pub data City { sue: TestClient, t1: TestClient, t2: TestClient, scale: TestClient }

fn city_of(sue: TestClient) -> City {
  City {
    sue,
    t1: with_key("truck", "T1"),
    t2: with_key("truck", "T2"),
    scale: with_key("scale", "dump"),
  }
}

pub fn new_city() -> City { city_of(draw_map()) }

// Runs a scene in a city that keeps UTC, with A St in neighborhood a and B St in b.
pub fn with_utc_city(scene: fn(City)) {
  with_server_in("UTC", () => {
    sue = with_key("supervisor", "sue")
    for (id, streets) in [("a", `{"streets":["A St"]}`), ("b", `{"streets":["B St"]}`)] {
      expect sue.put("/neighborhoods/{id}", `{"name":"A place"}`).status() == 201
      expect sue.post("/neighborhoods/{id}/streets", streets).status() == 200
    }

    scene(city_of(sue))
  })
}

pub data Bins { street: Text, count: Int, liters: Int }

// Some of a load's bins. Join them with +, as in `on("A St", 399) + on("B St", 1)`.
pub fn on(street: Str, count: Int, liters: Int = 240) -> List<Bins> {
  [Bins { street, count, liters }]
}

pub fn elm_and_pier(north: Int, south: Int) -> List<Bins> {
  on("Elm St", north) + on("Pier Rd", south)
}

// Posts a load's lifts and its ticket. The first bins are lifted an hour before it's weighed, and
// each of the rest a minute later. Unless a truck is named, it has one of its own, named `id`.
pub fn City.post_load(
  self,
  id: Str,
  load: [Bins],
  net_kg: Int,
  stream: Str = "garbage",
  at: Str = "2026-10-05T09:00:00Z",
  truck: Str? = none,
) {
  name = truck else id
  driver = if name == "T1" { @t1 } else { with_key("truck", name) }
  weighed_at = time.parse(at) else panic("that's a time")
  for i, bins in load {
    lifted_at = time.format(weighed_at - 1h + 1m * i)
    expect lift(driver, lifted_at, bins.street, bins.count, bins.liters).status() == 200
  }

  expect weigh(@scale, id, name, at, net_kg, stream).status() == 201
}

// T1's recycling load r is rejected, and is weighed again as g. The test runs twice, since the
// rejection may be reported before or after g is posted.
pub fn City.weigh_twice(self, at: Str, again_at: Str) {
  @post_load("r", on("A St", 400), 3000, "recycling", at, "T1")
  is_reported_first = each(true, false)
  if is_reported_first {
    expect @scale.put("/tickets/r/rejection", `{}`).status() == 204
  }

  expect weigh(@scale, "g", "T1", again_at, 2980).status() == 201
  if is_reported_first { return }

  expect @sue.get("/tickets/g").json_at("flag") == "null"
  expect @scale.put("/tickets/r/rejection", `{}`).status() == 204
}
