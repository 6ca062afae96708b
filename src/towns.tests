// Two towns of ordinary loads in October 2026, to add an odd one to, and what tests read from them.
import ./scenes { City, on, with_utc_city }

// Twenty loads of one stream, in which every bin weighs the same. A tenth of the bins are in b.
pub fn with_mixed_town(stream: Str, net_kg: Int, scene: fn(City)) {
  with_utc_city(city => {
    for i in 0..20 {
      in_b = [20, 40, 60, 40][i % 4]
      city.post_load("m{i}", on("A St", 400 - in_b) + on("B St", in_b), net_kg, stream)
    }

    scene(city)
  })
}

// Ten garbage loads on each street, each of 400 bins and 6,000 kg.
pub fn post_plain_town(city: City) {
  for i in 0..10 {
    city.post_load("a{i}", on("A St", 400), 6000)
    city.post_load("b{i}", on("B St", 400), 6000)
  }
}

pub fn with_plain_town(scene: fn(City)) {
  with_utc_city(city => {
    post_plain_town(city)
    scene(city)
  })
}

// The id and flag of each ticket that has one.
pub fn flagged(city: City) -> Text {
  page = city.sue.get("/tickets")
  positions = List.filled_by(page.int_at("items.size"), i => i)
  positions
    .filter(i => page.json_at("items.{i}.flag") != "null")
    .map(i => "{page.text_at("items.{i}.id")} {page.text_at("items.{i}.flag")}")
    .join(", ")
}

// October's kilograms in a and in b.
pub fn charged(city: City, stream: Str = "garbage") -> [Int; 2] {
  report = city.sue.get("/reports/tonnage?month=2026-10")
  [report.int_at("neighborhoods.0.{stream}_kg"), report.int_at("neighborhoods.1.{stream}_kg")]
}

pub fn fitted_loads(city: City, stream: Str = "garbage") -> Int {
  city.sue.get("/reports/bin-weights?month=2026-10").int_at("{stream}.loads")
}
