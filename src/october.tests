// The month that the tests of editions and tonnes start from: October 2026, in a city on UTC.
import json
import server/scenarios { Reply }
import ./scenes { City, in_2026, lift, on, weigh, with_key, with_utc_city }

pub fn with_october(scene: fn(City)) { with_october_of(6000, 6000, 3000, scene) }

pub fn with_october_of(g1_kg: Int, g2_kg: Int, r1_kg: Int, scene: fn(City)) {
  with_utc_city(city => {
    expect city.sue.put("/neighborhoods/a", `{"name":"Ash"}`).status() == 200
    expect city.sue.put("/neighborhoods/b", `{"name":"Birch"}`).status() == 200
    city.post_load("g1", on("A St", 400), g1_kg)
    city.post_load("g2", on("B St", 400), g2_kg, at: in_2026("10-06"))
    city.post_load("r1", on("A St", 400), r1_kg, "recycling", in_2026("10-07"))
    scene(city)
  })
}

pub fn publish(city: City, note: Str? = none, month: Str = "2026-10") -> Reply {
  body = note.map(text => json.object().put("note", text).finish()) else "\{}"
  city.sue.post("/months/{month}/editions", body)
}

pub fn with_first_edition(scene: fn(City)) {
  with_october(city => {
    expect publish(city).status() == 201
    scene(city)
  })
}

pub fn reject_r1(city: City) {
  expect city.scale.put("/tickets/r1/rejection", `{}`).status() == 204
}

// Voids g2, and posts two tickets with no lifts, of which g4 is voided too.
pub fn void_and_add(city: City) {
  expect city.sue.post("/tickets/g2/void", `{}`).status() == 204
  expect weigh(city.scale, "g3", "g3", "2026-10-20T09:00:00Z", 500).status() == 201
  expect weigh(city.scale, "g4", "g4", "2026-10-21T09:00:00Z", 500).status() == 201
  expect city.sue.post("/tickets/g4/void", `{}`).status() == 204
}

// Merges b into a, renames a, and adds c.
pub fn redraw_map(city: City) {
  expect city.sue.post("/neighborhoods/a/streets", `{"streets":["B St"]}`).status() == 200
  expect city.sue.delete("/neighborhoods/b").status() == 204
  expect city.sue.put("/neighborhoods/a", `{"name":"Alder"}`).status() == 200
  expect city.sue.put("/neighborhoods/c", `{"name":"Cedar"}`).status() == 201
}

// Adds a lift to g1 and renames b, neither of which moves a kilogram.
pub fn lift_late_and_rename(city: City) {
  expect lift(with_key("truck", "g1"), "2026-10-05T08:59:00Z", "A St", 1).status() == 200
  expect city.sue.put("/neighborhoods/b", `{"name":"Beech"}`).status() == 200
}

// Each row's id, name and kilograms of garbage.
pub fn rows(reply: Reply) -> List<Text> {
  List.filled_by(reply.int_at("neighborhoods.size"), i => {
    (id, name) = (reply.text_at("neighborhoods.{i}.id"), reply.text_at("neighborhoods.{i}.name"))
    "{id} {name} {reply.int_at("neighborhoods.{i}.garbage_kg")}"
  })
}
