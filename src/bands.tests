import server/scenarios
import ./fit { Lifted }
import ./samples { plain_load }
import ./scenes { on, send_review, with_utc_city }
import ./towns { charged, fitted_loads, flagged, with_mixed_town, with_plain_town }

// The verdict on the first of the loads.
fn verdict(loads: [Sample]) -> Misfit? { (try yardstick(loads)).judge(loads[0]) }

fn usual_loads(count: Size) -> List<Sample> { List.filled(count, plain_load("a", 400, 6000)) }

// Each item is a neighborhood, a bin size and a count.
fn mixed_load(net_kg: Int, bins: [(Str, Int, Int)]) -> Sample {
  lifted = bins.map(((neighborhood, liters, count)) => Lifted { neighborhood, liters, count })
  Sample { net_kg, lifted }
}

test "the band is exact, and takes three loads" {
  (kg, misfit) = each(
    (12_101, some(Misfit.too_heavy)),
    (12_100, none),
    (2900, none),
    (2899, some(Misfit.too_light)),
  )

  expect verdict([plain_load("b", 400, kg)] + usual_loads(2)) == misfit
  expect verdict([plain_load("b", 400, kg)] + usual_loads(1)) is none
}

test "what the bins would weigh at the median isn't rounded" {
  // At 1,000 kg for 300 bins, 200 would weigh 666 and two thirds.
  others = List.filled(2, plain_load("a", 300, 1000))
  expect verdict([plain_load("b", 200, 1433)] + others) is none
  expect verdict([plain_load("b", 200, 1434)] + others) == :too_heavy
}

test "the median is by grams per liter, counts lone loads, and is the lower of two" {
  others = [plain_load("a", 100, 3000), plain_load("a", 800, 8000), plain_load("a", 200, 3000)]
  expect verdict([plain_load("b", 400, 12_101)] + others) == :too_heavy
  expect verdict([plain_load("b", 400, 12_100)] + others) is none

  heavy = [plain_load("b", 400, 24_000), plain_load("c", 400, 24_000)]
  expect verdict(heavy + usual_loads(1)) is none
}

test "a load is lone only where it lifted more than all the others together, in bins of any size" {
  wild = mixed_load(24_000, [("b", 120, 400), ("b", 240, 200)])
  others = usual_loads(2) + [plain_load("b", 200, 12_000)]
  expect verdict([wild, plain_load("b", 199, 3000)] + others) == :too_heavy
  expect verdict([wild, plain_load("b", 200, 3000)] + others) is none
}

test "over half of a lone load is in such neighborhoods, taken together" {
  in_c = each(100, 101)
  wild = mixed_load(24_000, [("a", 240, 200), ("b", 240, 100), ("c", 240, in_c)])
  others = usual_loads(2) + [plain_load("a", 400, 24_000)]
  expect (verdict([wild] + others) == :too_heavy) == (in_c == 101)
}

test "a load that isn't lone passes outside its band only with a neighbor on the same side" {
  (kg, opposite_kg, misfit) = each((24_000, 600, Misfit.too_heavy), (600, 24_000, Misfit.too_light))
  odd = mixed_load(kg, [("a", 240, 399), ("b", 240, 1)])
  others = usual_loads(3)
  expect verdict([odd, plain_load("b", 400, 6000)] + others) == misfit
  expect verdict([odd, plain_load("b", 400, opposite_kg)] + others) == misfit
  expect verdict([odd, plain_load("c", 400, kg)] + others) == misfit

  // One bin in common will do, even if the neighbor is lone, or is just the same in every way.
  expect verdict([odd, plain_load("b", 400, kg)] + others) is none
  expect verdict([odd, odd] + others) is none
}

test "a load's bins of another size aren't its neighbor" {
  odd = mixed_load(24_000, [("a", 120, 400), ("a", 240, 200)])
  expect verdict([odd] + usual_loads(2)) == :too_heavy
}

// The rest go through the server, to see what becomes of a load and of those around it.

test "a neighborhood's only load is flagged if it's far from the city's median, and isn't fitted"
    with scenarios {
  (kg, flag) =
    each((24_000, "too_heavy"), (12_120, "too_heavy"), (2880, "too_light"), (600, "too_light"))
  with_utc_city(city => {
    for id in 1..=4 { city.post_load("{id}", on("A St", 400), 6000) }
    city.post_load("5", on("B St", 400), kg)
    expect flagged(city) == "5 {flag}" and fitted_loads(city) == 4

    x = city.sue.get("/tickets/5")
    expect x.text_at("status") == "in_review" and x.int_at("expected_kg") == 6000
    expect x.json_at("shares") == `[{"neighborhood":"b","kg":KG}]`.replace("KG", "{kg}")
    expect city.sue.get("/reports/tonnage?to=2026-10").int_at("city.garbage_kg") == 24_000 + kg

    expect send_review(city.sue, "5", "accept").status() == 204
    expect city.sue.get("/tickets/5").text_at("status") == "allocated" and fitted_loads(city) == 4
  })
}

test "a lone load may be 100 kg outside half to twice the median" with scenarios {
  with_utc_city(city => {
    for id in 1..=4 { city.post_load("{id}", on("A St", 400), 6000) }
    city.post_load("5", on("B St", 400), each(12_100, 2900))
    expect flagged(city) == "" and fitted_loads(city) == 5
  })
}

test "one bin in another load doesn't vouch for a lone one" with scenarios {
  with_utc_city(city => {
    city.post_load("1", on("A St", 399) + on("B St", 1), 6000)
    for id in 2..=4 { city.post_load("{id}", on("A St", 400), 6000) }
    city.post_load("5", on("B St", 400), 24_000)
    expect flagged(city) == "5 too_heavy" and fitted_loads(city) == 4
  })
}

test "a covering truck's load is flagged outside its band, and moves no other load's kilograms"
    with scenarios {
  set_time_limit(120s)
  (kg, flag) =
    each((18_000, "too_heavy"), (600, "too_light"), (12_120, "too_heavy"), (2880, "too_light"))
  with_mixed_town("garbage", 6000, city => {
    city.post_load("x", on("B St", 400), kg)
    expect flagged(city) == "x {flag}" and charged(city) == [108_000, 12_000 + kg]
    x = city.sue.get("/tickets/x")
    expect x.text_at("status") == "in_review" and x.int_at("expected_kg") == 6000
  })
}

test "a covering truck's load may be 100 kg outside half to twice the median" with scenarios {
  set_time_limit(120s)
  with_mixed_town("garbage", 6000, city => {
    city.post_load("x", on("B St", 400), each(12_100, 2900))
    expect flagged(city) == ""
  })
}

test "a load of a rare bin size is flagged outside its band, and doesn't set that size's weight"
    with scenarios {
  set_time_limit(120s)
  (kg, flag) = each((12_000, "too_heavy"), (300, "too_light"))
  with_plain_town(city => {
    city.post_load("x", on("A St", 400, liters: 120), kg)
    city.post_load("m", on("B St", 40, liters: 120) + on("A St", 380), 6000)
    expect flagged(city) == "x {flag}" and city.sue.get("/tickets/x").int_at("expected_kg") == 3000
    expect city.sue.get("/tickets/m").json_at("shares.1") == `{"neighborhood":"b","kg":300}`
  })
}

test "two heavy loads of one size vouch for each other" with scenarios {
  with_utc_city(city => {
    for id in 1..=4 { city.post_load("{id}", on("A St", 400), 6000) }
    for id in 5..=6 { city.post_load("{id}", on("B St", 400), 15_000) }
    expect flagged(city) == "" and fitted_loads(city) == 6
  })
}

test "a neighborhood whose loads are all heavy has none flagged" with scenarios {
  with_utc_city(city => {
    for i in 0..10 { city.post_load("a{i}", on("A St", 400), 6000) }
    for i in 0..3 { city.post_load("b{i}", on("B St", 400), 15_000) }
    expect flagged(city) == ""
  })
}
