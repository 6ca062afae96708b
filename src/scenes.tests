// Helpers for the tests that run the real server on a simulated network, disk and clock.
import json
import server/scenarios { Reply, TestClient, as_user }
import ./main

const admin_token = "a-long-token-for-the-admin"

fn with_server_in(zone: Str, scene: fn()) {
  scenarios.run(main.main, settings: ["ADMIN_TOKEN={admin_token}", "TIME_ZONE={zone}"], scene)
}

pub fn with_server(scene: fn()) { with_server_in("America/Chicago", scene) }

pub fn with_token(name: Str, token: Str) -> TestClient {
  as_user(name).with_header("authorization", "Bearer {token}")
}

pub fn admin() -> TestClient { with_token("admin", admin_token) }

pub fn issue_key(role: Str, name: Str) -> Reply {
  admin().post("/keys", json.object().put("role", role).put("name", name).finish())
}

pub fn with_key(role: Str, name: Str) -> TestClient {
  with_token(name, issue_key(role, name).text_at("token"))
}

// Puts Elm St and Oak St in north, and Pier Rd in south. Returns the supervisor who did so.
pub fn draw_map() -> TestClient {
  sue = with_key("supervisor", "sue")
  expect sue.put("/neighborhoods/north", `{"name":"North End"}`).status() == 201
  expect sue.put("/neighborhoods/south", `{"name":"South Shore"}`).status() == 201
  expect sue.post("/neighborhoods/north/streets", `{"streets":["Elm St","Oak St"]}`).status() == 200
  expect sue.post("/neighborhoods/south/streets", `{"streets":["Pier Rd"]}`).status() == 200
  sue
}

// A scene begins on 2027-03-01 at 09:00 UTC. This is a time in the February before it.
pub fn february(day: Int, hour: Int) -> Text {
  "2027-02-{day.zero_pad(2)}T{hour.zero_pad(2)}:00:00Z"
}

data SentLift is json.Json { id: Text, at: Text, street: Text, liters: Int }

// Posts `count` lifts, whose ids are the same at each call.
pub fn lift(truck: TestClient, at: Str, street: Str, count: Int, liters: Int = 240) -> Reply {
  lifts = List.filled_by(count, i => SentLift { id: "b{i}", at, street, liters })
  truck.post("/lifts", json.object().put("lifts", lifts).finish())
}

// Posts a ticket for a truck that weighs 10,000 kg when it's empty.
pub fn weigh(
  scale: TestClient,
  id: Str,
  truck: Str,
  at: Str,
  net_kg: Int,
  stream: Str = "garbage",
  replaces: Str? = none,
) -> Reply {
  var ticket = json.object().put("id", id).put("truck", truck).put("at", at).put("stream", stream)
  if replaces is some(void_id) { ticket = ticket.put("replaces", void_id) }
  scale.post("/tickets", ticket.put("loaded_kg", 10_000 + net_kg).put("empty_kg", 10_000).finish())
}

pub fn send_review(
  by: TestClient,
  id: Str,
  verdict: Str,
  revision: Int = 1,
  flag: Str? = none,
  note: Str? = none,
) -> Reply {
  var review = json.object().put("verdict", verdict).put("revision", revision)
  if flag is some(seen) { review = review.put("flag", seen) }
  if note is some(text) { review = review.put("note", text) }
  by.put("/tickets/{id}/review", review.finish())
}

// Follows a list to its end. `path` already has a query.
pub fn all_pages(reader: TestClient, path: Str) -> List<Reply> {
  var pages = List<Reply>(), cursor = ""
  loop {
    page = reader.get("{path}&cursor={cursor}")
    pages.push(page)
    if page.json_at("next") == "null" { return pages }
    cursor = page.text_at("next")
  }
}

// Each item of a page, as the text of these fields with spaces between them.
pub fn listed(page: Reply, fields: [Str]) -> List<Text> {
  List.filled_by(page.int_at("items.size"), i => {
    fields.map(field => page.text_at("items.{i}.{field}")).join(" ")
  })
}

// A city with a map, two trucks and a scale house.
pub data City { sue: TestClient, t1: TestClient, t2: TestClient, scale: TestClient }

fn city_of(sue: TestClient) -> City {
  City {
    sue,
    t1: with_key("truck", "T1"),
    t2: with_key("truck", "T2"),
    scale: with_key("scale", "dump"),
  }
}

pub fn new_city() -> City { city_of(draw_map()) }

// Runs a scene in a city that keeps UTC, with A St in neighborhood a and B St in b.
pub fn with_utc_city(scene: fn(City)) {
  with_server_in("UTC", () => {
    sue = with_key("supervisor", "sue")
    for (id, streets) in [("a", `{"streets":["A St"]}`), ("b", `{"streets":["B St"]}`)] {
      expect sue.put("/neighborhoods/{id}", `{"name":"A place"}`).status() == 201
      expect sue.post("/neighborhoods/{id}/streets", streets).status() == 200
    }

    scene(city_of(sue))
  })
}

// T1 lifts 240-liter bins in the two neighborhoods, and gets a ticket whose id is the day.
pub fn City.collect(self, day: Int, north: Int, south: Int, net_kg: Int, stream: Str = "garbage") {
  expect lift(@t1, february(day, 14), "Elm St", north).status() == 200
  expect lift(@t1, february(day, 15), "Pier Rd", south).status() == 200
  expect weigh(@scale, "{day}", "T1", february(day, 16), net_kg, stream).status() == 201
}

// T1 lifts bins on A St and B St in October 2026, and gets a ticket whose id is the day.
pub fn City.haul(self, day: Int, on_a: Int, on_b: Int, net_kg: Int) {
  date = "2026-10-{day.zero_pad(2)}"
  expect lift(@t1, "{date}T08:20:00Z", "A St", on_a).status() == 200
  expect lift(@t1, "{date}T08:40:00Z", "B St", on_b).status() == 200
  expect weigh(@scale, "{day}", "T1", "{date}T09:00:00Z", net_kg).status() == 201
}
