import server/scenarios
import ./october { publish }
import ./scenes {
  Bins, elm_and_pier, february, lift, new_city, on, send_review, weigh, with_server, with_utc_city,
}
import ./towns { charged, fitted_loads, flagged, with_mixed_town, with_plain_town }

with scenarios

test "a covering truck's load is shared by what each neighborhood's bins weigh" {
  with_server(() => {
    city = new_city()

    // Bins weigh 10 kg in north and 20 kg in south, and no load has just one of them.
    for day in 1..=20 {
      (north, south) = if day % 2 == 0 { (90, 10) } else { (10, 90) }
      kg = 10 * north + 20 * south
      city.post_load("{day}", elm_and_pier(north, south), kg, at: february(day, 16), truck: "T1")
    }

    covered = on("Oak St", 50) + on("Pier Rd", 50)
    city.post_load("cover", covered, 1501, at: february(20, 16), truck: "T2")
    ticket = city.sue.get("/tickets/cover")
    (north, south) = (ticket.int_at("shares.0.kg"), ticket.int_at("shares.1.kg"))
    expect ticket.text_at("status") == "allocated" and ticket.int_at("lifts") == 100
    expect north + south == 1501 and (north - 500).abs() <= 10

    // Recycling has weights of its own, which here have only this load to go by.
    city.post_load("21", elm_and_pier(50, 50), 600, "recycling", february(21, 16), "T1")
    expect city.sue.get("/tickets/21").int_at("shares.0.kg") == 300
  })
}

test "a ticket with no lifts is unallocated until they arrive" {
  with_server(() => {
    city = new_city()
    _ = lift(city.t2, february(1, 8), "Elm St", 100)
    _ = weigh(city.scale, "1", "T1", february(1, 12), 1500)
    waiting = city.sue.get("/tickets/1")
    expect waiting.text_at("status") == "unallocated" and waiting.json_at("shares") == "[]"

    _ = lift(city.t1, february(1, 8), "Pier Rd", 100)
    expect city.sue.get("/tickets/1").json_at("shares") == `[{"neighborhood":"south","kg":1500}]`
    expect city.sue.get("/tickets/2").status() == 404
  })
}

test "a load with a street that isn't on the map is in review until it is" {
  with_server(() => {
    city = new_city()
    _ = lift(city.t1, february(1, 8), "New Way", 50)
    _ = weigh(city.scale, "1", "T1", february(1, 12), 1500)
    expect city.sue.get("/tickets/1").text_at("status") == "unallocated"

    _ = lift(city.t1, february(1, 9), "Elm St", 50)
    flagged = city.sue.get("/tickets/1")
    expect flagged.text_at("status") == "in_review" and flagged.text_at("flag") == "unknown_streets"
    expect flagged.json_at("unknown_streets") == `["new way"]`
      and flagged.int_at("shares.0.kg") == 1500

    _ = city.sue.post("/neighborhoods/south/streets", `{"streets":["New Way"]}`)
    mended = city.sue.get("/tickets/1")
    expect mended.text_at("status") == "allocated" and mended.int_at("shares.1.kg") == 750
  })
}

test "a ticket names its first 20 unknown streets, and counts them all" {
  with_server(() => {
    city = new_city()
    for i in reverse 0..22 { _ = lift(city.t1, february(1, i), "Lane {i.zero_pad(2)}", 2) }
    _ = weigh(city.scale, "1", "T1", february(1, 23), 1500)
    ticket = city.sue.get("/tickets/1")
    expect ticket.int_at("unknown_streets.size") == 20
    expect ticket.text_at("unknown_streets.19") == "lane 19"
    expect ticket.int_at("unknown_street_count") == 22

    _ = city.sue.post("/neighborhoods/south/streets", `{"streets":["Lane 00","Lane 01"]}`)
    expect city.sue.get("/tickets/1").text_at("unknown_streets.19") == "lane 21"
  })
}

test "every bin counts by its size, whichever of a neighborhood's streets it's on" {
  with_server(() => {
    city = new_city()
    bins = on("Pier Rd", 10, 120) + on("Elm St", 20) + on("Oak St", 30) + on("Oak St", 2, 1100)
    city.post_load("1", bins, 1540)

    // With one load to go by, every bin is taken to hold the same for each liter, which is 100 g.
    ticket = city.sue.get("/tickets/1")
    expect ticket.json_at("shares")
      == `[{"neighborhood":"north","kg":1420},{"neighborhood":"south","kg":120}]`
    expect ["loaded_kg", "empty_kg", "net_kg", "expected_kg", "lifts"].map(at => ticket.int_at(at))
      == [11_540, 10_000, 1540, 1540, 62]
  })
}

test "a rejected load is still fitted with the recycling" {
  with_server(() => {
    city = new_city()
    city.post_load("1", elm_and_pier(50, 50), 1500, at: february(1, 16), truck: "T1")
    city.post_load("2", elm_and_pier(50, 50), 600, "recycling", february(2, 16), "T1")
    weights = city.sue.get("/reports/bin-weights?month=2027-02")
    expect weights.int_at("recycling.bins.0.grams") == 6000

    expect city.scale.put("/tickets/2/rejection", `{}`).status() == 204
    expect city.sue.get("/reports/bin-weights?month=2027-02").body == weights.body
  })
}

test "a neighborhood's only load is flagged if it's far from the city's median, and isn't fitted" {
  (kg, flag) =
    each((24_000, "too_heavy"), (12_120, "too_heavy"), (2880, "too_light"), (600, "too_light"))
  with_utc_city(city => {
    for id in 1..=4 { city.post_load("{id}", on("A St", 400), 6000) }
    city.post_load("5", on("B St", 400), kg)
    expect flagged(city) == "5 {flag}" and fitted_loads(city) == 4

    x = city.sue.get("/tickets/5")
    expect x.text_at("status") == "in_review" and x.int_at("expected_kg") == 6000
    expect x.json_at("shares") == `[{"neighborhood":"b","kg":KG}]`.replace("KG", "{kg}")
    expect city.sue.get("/reports/tonnage?to=2026-10").int_at("city.garbage_kg") == 24_000 + kg

    expect send_review(city.sue, "5", "accept").status() == 204
    expect city.sue.get("/tickets/5").text_at("status") == "allocated" and fitted_loads(city) == 4
  })
}

test "a lone load may be 100 kg outside half to twice the median" {
  with_utc_city(city => {
    for id in 1..=4 { city.post_load("{id}", on("A St", 400), 6000) }
    city.post_load("5", on("B St", 400), each(12_100, 2900))
    expect flagged(city) == "" and fitted_loads(city) == 5
  })
}

test "one bin in another load doesn't vouch for a lone one" {
  with_utc_city(city => {
    city.post_load("1", on("A St", 399) + on("B St", 1), 6000)
    for id in 2..=4 { city.post_load("{id}", on("A St", 400), 6000) }
    city.post_load("5", on("B St", 400), 24_000)
    expect flagged(city) == "5 too_heavy" and fitted_loads(city) == 4
  })
}

test "two heavy loads of one size vouch for each other" {
  with_utc_city(city => {
    for id in 1..=4 { city.post_load("{id}", on("A St", 400), 6000) }
    for id in 5..=6 { city.post_load("{id}", on("B St", 400), 15_000) }
    expect flagged(city) == "" and fitted_loads(city) == 6
  })
}

test "a trip for one missed bin adds just its own kilograms" {
  set_time_limit(120s)
  (kg, flagged_loads) = each((100, ""), (20, ""), (120, "x too_heavy"))
  with_mixed_town("recycling", 3000, city => {
    city.post_load("x", on("B St", 1), kg, "recycling")
    expect charged(city, "recycling") == [54_000, 6000 + kg]
    expect flagged(city) == flagged_loads and fitted_loads(city, "recycling") == 20
    expect city.sue.get("/tickets/x").int_at("expected_kg") == 8
  })
}

test "a load is fitted from 10,000 liters" {
  set_time_limit(120s)
  (liters, bins, fitted) = each((240, 41, 20), (9999, 1, 20), (250, 40, 21))
  with_mixed_town("recycling", 3000, city => {
    city.post_load("x", on("B St", bins, liters), 310, "recycling")
    expect fitted_loads(city, "recycling") == fitted
  })
}

test "a trip for one missed bin doesn't get the good loads flagged" {
  with_utc_city(city => {
    for i in 0..8 {
      city.post_load("h{i}", on("A St", 200) + on("B St", 200), 3000, "recycling")
    }

    city.post_load("x", on("B St", 1), 100, "recycling")
    expect flagged(city) == "" and charged(city, "recycling") == [12_000, 12_100]
    expect publish(city).status() == 201
  })
}

test "a month with only small loads is shared by volume, and judged by 5 to 500 grams a liter" {
  (kg, flagged_loads) = each((30, ""), (180, ""), (183, "x too_heavy"), (0, "x too_light"))
  with_utc_city(city => {
    city.post_load("x", on("A St", 1) + on("B St", 1, liters: 120), kg)
    expect charged(city) == [kg * 2 / 3, kg / 3] and flagged(city) == flagged_loads
    expect city.sue.get("/tickets/x").json_at("expected_kg") == "null" and fitted_loads(city) == 0
  })
}

type Dumpsters = Int where 0 <= it <= 20
type Density = Int where 0 <= it <= 600
type SmallBin = Int where 1 <= it <= 4999

// Besides one bin of 10,000 liters on A St, it has some dumpsters on each street.
data FullLoad { on_a: Dumpsters, on_b: Dumpsters, grams_a_liter: Density }
data SmallLoad { liters_on_a: SmallBin?, liters_on_b: SmallBin, grams_a_liter: Density }
type FullLoads = List<FullLoad> where it.size <= 6
type SmallLoads = List<SmallLoad> where 1 <= it.size <= 4

fn kg_at_density(load: [Bins], grams_a_liter: Int) -> Int {
  load.sum(bins => bins.liters * bins.count) * grams_a_liter / 1000
}

test "small loads change nothing about any other load, nor any bin weight" (
  full: FullLoads,
  small: SmallLoads,
) {
  set_time_limit(120s)
  with_utc_city(city => {
    var paths: List<Text> = ["/reports/bin-weights?month=2026-10"]
    for i, load in full {
      bins = on("A St", 1, 10_000) + on("A St", load.on_a, 1100) + on("B St", load.on_b, 1100)
      city.post_load("full-{i}", bins, kg_at_density(bins, load.grams_a_liter))
      paths.push("/tickets/full-{i}")
    }

    for i, load in small {
      before = paths.map(path => city.sue.get(path).body)
      var bins = on("B St", 1, load.liters_on_b)
      if load.liters_on_a is some(liters) { bins += on("A St", 1, liters) }
      city.post_load("small-{i}", bins, kg_at_density(bins, load.grams_a_liter))
      expect paths.map(path => city.sue.get(path).body) == before
      paths.push("/tickets/small-{i}")
    }
  })
}

test "a covering truck's load is flagged outside its band, and moves no other load's kilograms" {
  set_time_limit(120s)
  (kg, flag) =
    each((18_000, "too_heavy"), (600, "too_light"), (12_120, "too_heavy"), (2880, "too_light"))
  with_mixed_town("garbage", 6000, city => {
    city.post_load("x", on("B St", 400), kg)
    expect flagged(city) == "x {flag}" and charged(city) == [108_000, 12_000 + kg]
    x = city.sue.get("/tickets/x")
    expect x.text_at("status") == "in_review" and x.int_at("expected_kg") == 6000
  })
}

test "a covering truck's load may be 100 kg outside half to twice the median" {
  set_time_limit(120s)
  with_mixed_town("garbage", 6000, city => {
    city.post_load("x", on("B St", 400), each(12_100, 2900))
    expect flagged(city) == ""
  })
}

test "a neighborhood whose loads are all heavy has none flagged" {
  with_utc_city(city => {
    for i in 0..10 { city.post_load("a{i}", on("A St", 400), 6000) }
    for i in 0..3 { city.post_load("b{i}", on("B St", 400), 15_000) }
    expect flagged(city) == ""
  })
}

test "a load of a rare bin size is flagged outside its band, and doesn't set that size's weight" {
  set_time_limit(120s)
  (kg, flag) = each((12_000, "too_heavy"), (300, "too_light"))
  with_plain_town(city => {
    city.post_load("x", on("A St", 400, liters: 120), kg)
    city.post_load("m", on("B St", 40, liters: 120) + on("A St", 380), 6000)
    expect flagged(city) == "x {flag}" and city.sue.get("/tickets/x").int_at("expected_kg") == 3000
    expect city.sue.get("/tickets/m").json_at("shares.1") == `{"neighborhood":"b","kg":300}`
  })
}

test "a small load is judged against its expected weight, and sets no bin's" {
  with_plain_town(city => {
    expect city.sue.put("/neighborhoods/c", `{"name":"Cedar"}`).status() == 201
    expect city.sue.post("/neighborhoods/c/streets", `{"streets":["C St"]}`).status() == 200
    for (id, kg) in [("x", 775), ("y", 776)] { city.post_load(id, on("C St", 30), kg) }

    for id in ["x", "y"] {
      expect city.sue.get("/tickets/{id}").int_at("expected_kg") == 450
    }

    expect flagged(city) == "y too_heavy" and fitted_loads(city) == 20
    bins = city.sue.get("/reports/bin-weights?month=2026-10").json_at("garbage.bins")
    expect bins
      == `[{"neighborhood":"a","liters":240,"grams":15000},{"neighborhood":"b","liters":240,"grams":15000}]`
  })
}
