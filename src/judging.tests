// How small loads are judged. The limits have their own tests, in screening.tests and bands.tests.
import server/scenarios
import ./october { publish }
import ./scenes { Bins, on, with_utc_city }
import ./towns { charged, fitted_loads, flagged, with_mixed_town, with_plain_town }

with scenarios

test "a load is fitted from 10,000 liters" {
  set_time_limit(120s)
  (liters, bins, fitted) = each((240, 41, 20), (9999, 1, 20), (250, 40, 21))
  with_mixed_town("recycling", 3000, city => {
    city.post_load("x", on("B St", bins, liters), 310, "recycling")
    expect fitted_loads(city, "recycling") == fitted
  })
}

test "a small load is judged against its expected weight, and sets no bin's" {
  with_plain_town(city => {
    expect city.sue.put("/neighborhoods/c", `{"name":"Cedar"}`).status() == 201
    expect city.sue.post("/neighborhoods/c/streets", `{"streets":["C St"]}`).status() == 200
    for (id, kg) in [("x", 775), ("y", 776)] { city.post_load(id, on("C St", 30), kg) }

    for id in ["x", "y"] {
      expect city.sue.get("/tickets/{id}").int_at("expected_kg") == 450
    }

    expect flagged(city) == "y too_heavy" and fitted_loads(city) == 20
    bins = city.sue.get("/reports/bin-weights?month=2026-10").json_at("garbage.bins")
    expect bins
      == `[{"neighborhood":"a","liters":240,"grams":15000},{"neighborhood":"b","liters":240,"grams":15000}]`
  })
}

test "a trip for one missed bin adds just its own kilograms" {
  set_time_limit(120s)
  (kg, flagged_loads) = each((100, ""), (20, ""), (120, "x too_heavy"))
  with_mixed_town("recycling", 3000, city => {
    city.post_load("x", on("B St", 1), kg, "recycling")
    expect charged(city, "recycling") == [54_000, 6000 + kg]
    expect flagged(city) == flagged_loads and fitted_loads(city, "recycling") == 20
    expect city.sue.get("/tickets/x").int_at("expected_kg") == 8
  })
}

test "a trip for one missed bin doesn't get the good loads flagged" {
  with_utc_city(city => {
    for i in 0..8 {
      city.post_load("h{i}", on("A St", 200) + on("B St", 200), 3000, "recycling")
    }

    city.post_load("x", on("B St", 1), 100, "recycling")
    expect flagged(city) == "" and charged(city, "recycling") == [12_000, 12_100]
    expect publish(city).status() == 201
  })
}

test "a month with only small loads is shared by volume, and judged by 5 to 500 grams a liter" {
  (kg, flagged_loads) = each((30, ""), (180, ""), (183, "x too_heavy"), (0, "x too_light"))
  with_utc_city(city => {
    city.post_load("x", on("A St", 1) + on("B St", 1, liters: 120), kg)
    expect charged(city) == [kg * 2 / 3, kg / 3] and flagged(city) == flagged_loads
    expect city.sue.get("/tickets/x").json_at("expected_kg") == "null" and fitted_loads(city) == 0
  })
}

type Dumpsters = Int where 0 <= it <= 20
type Density = Int where 0 <= it <= 600
type SmallBin = Int where 1 <= it <= 4999

// Besides one bin of 10,000 liters on A St, it has some dumpsters on each street.
data FullLoad { on_a: Dumpsters, on_b: Dumpsters, grams_a_liter: Density }
data SmallLoad { liters_on_a: SmallBin?, liters_on_b: SmallBin, grams_a_liter: Density }
type FullLoads = List<FullLoad> where it.size <= 6
type SmallLoads = List<SmallLoad> where 1 <= it.size <= 4

fn kg_at_density(load: [Bins], grams_a_liter: Int) -> Int {
  load.sum(bins => bins.liters * bins.count) * grams_a_liter / 1000
}

test "small loads change nothing about any other load, nor any bin weight" (
  full: FullLoads,
  small: SmallLoads,
) {
  set_time_limit(120s)
  with_utc_city(city => {
    var paths: List<Text> = ["/reports/bin-weights?month=2026-10"]
    for i, load in full {
      bins = on("A St", 1, 10_000) + on("A St", load.on_a, 1100) + on("B St", load.on_b, 1100)
      city.post_load("full-{i}", bins, kg_at_density(bins, load.grams_a_liter))
      paths.push("/tickets/full-{i}")
    }

    for i, load in small {
      before = paths.map(path => city.sue.get(path).body)
      var bins = on("B St", 1, load.liters_on_b)
      if load.liters_on_a is some(liters) { bins += on("A St", 1, liters) }
      city.post_load("small-{i}", bins, kg_at_density(bins, load.grams_a_liter))
      expect paths.map(path => city.sue.get(path).body) == before
      paths.push("/tickets/small-{i}")
    }
  })
}
