// The month that the tests of editions and tonnes start from: October 2026, in a city on UTC.
import json
import server/scenarios { Reply }
import ./scenes { City, lift, weigh, with_key, with_utc_city }

// A truck of the ticket's own name lifts 400 bins, and is weighed. `day` is like "10-05".
pub fn post_load(city: City, id: Str, day: Str, street: Str, net_kg: Int, stream: Str = "garbage") {
  expect lift(with_key("truck", id), "2026-{day}T08:15:00Z", street, 400).status() == 200
  expect weigh(city.scale, id, id, "2026-{day}T09:00:00Z", net_kg, stream).status() == 201
}

// The same on October 5, for bins that are given as a street, a size and a count.
pub fn post_bins(city: City, id: Str, bins: [(Str, Int, Int)], kg: Int, stream: Str = "garbage") {
  truck = with_key("truck", id)
  for i, (street, liters, count) in bins {
    expect lift(truck, "2026-10-05T08:1{i}:00Z", street, count, liters).status() == 200
  }

  expect weigh(city.scale, id, id, "2026-10-05T09:00:00Z", kg, stream).status() == 201
}

// Twenty loads of one stream, in which every bin weighs the same. A tenth of the bins are in b.
pub fn with_mixed_town(stream: Str, net_kg: Int, scene: fn(City)) {
  with_utc_city(city => {
    for i in 0..20 {
      in_b = [20, 40, 60, 40][i % 4]
      post_bins(city, "m{i}", [("A St", 240, 400 - in_b), ("B St", 240, in_b)], net_kg, stream)
    }

    scene(city)
  })
}

// Ten garbage loads on each street, each of 400 bins and 6,000 kg.
pub fn post_plain_town(city: City) {
  for i in 0..10 {
    post_load(city, "a{i}", "10-05", "A St", 6000)
    post_load(city, "b{i}", "10-05", "B St", 6000)
  }
}

pub fn with_plain_town(scene: fn(City)) {
  with_utc_city(city => {
    post_plain_town(city)
    scene(city)
  })
}

pub fn with_october(scene: fn(City)) { with_october_of(6000, 6000, 3000, scene) }

pub fn with_october_of(g1_kg: Int, g2_kg: Int, r1_kg: Int, scene: fn(City)) {
  with_utc_city(city => {
    expect city.sue.put("/neighborhoods/a", `{"name":"Ash"}`).status() == 200
    expect city.sue.put("/neighborhoods/b", `{"name":"Birch"}`).status() == 200
    post_load(city, "g1", "10-05", "A St", g1_kg)
    post_load(city, "g2", "10-06", "B St", g2_kg)
    post_load(city, "r1", "10-07", "A St", r1_kg, "recycling")
    scene(city)
  })
}

pub fn publish(city: City, note: Str? = none, month: Str = "2026-10") -> Reply {
  body = note.map(text => json.object().put("note", text).finish()) else "\{}"
  city.sue.post("/months/{month}/editions", body)
}

pub fn with_first_edition(scene: fn(City)) {
  with_october(city => {
    expect publish(city).status() == 201
    scene(city)
  })
}

pub fn reject_r1(city: City) {
  expect city.scale.put("/tickets/r1/rejection", `{}`).status() == 204
}

// Voids g2, and posts two tickets with no lifts, of which g4 is voided too.
pub fn void_and_add(city: City) {
  expect city.sue.post("/tickets/g2/void", `{}`).status() == 204
  expect weigh(city.scale, "g3", "g3", "2026-10-20T09:00:00Z", 500).status() == 201
  expect weigh(city.scale, "g4", "g4", "2026-10-21T09:00:00Z", 500).status() == 201
  expect city.sue.post("/tickets/g4/void", `{}`).status() == 204
}

// Merges b into a, renames a, and adds c.
pub fn redraw_map(city: City) {
  expect city.sue.post("/neighborhoods/a/streets", `{"streets":["B St"]}`).status() == 200
  expect city.sue.delete("/neighborhoods/b").status() == 204
  expect city.sue.put("/neighborhoods/a", `{"name":"Alder"}`).status() == 200
  expect city.sue.put("/neighborhoods/c", `{"name":"Cedar"}`).status() == 201
}

// Adds a lift to g1 and renames b, neither of which moves a kilogram.
pub fn lift_late_and_rename(city: City) {
  expect lift(with_key("truck", "g1"), "2026-10-05T08:59:00Z", "A St", 1).status() == 200
  expect city.sue.put("/neighborhoods/b", `{"name":"Beech"}`).status() == 200
}

// Each row's id, name and kilograms of garbage.
pub fn rows(reply: Reply) -> List<Text> {
  List.filled_by(reply.int_at("neighborhoods.size"), i => {
    (id, name) = (reply.text_at("neighborhoods.{i}.id"), reply.text_at("neighborhoods.{i}.name"))
    "{id} {name} {reply.int_at("neighborhoods.{i}.garbage_kg")}"
  })
}
