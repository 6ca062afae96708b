import ./samples { mixed_loads, plain_load }
import ./state { Kg }

expect against_expected(4600, 3000) == none and against_expected(4601, 3000) == :too_heavy
expect against_expected(1900, 3000) == none and against_expected(1899, 3000) == :too_light

test "the spoiled loads are found, no others are, and the weights are as if they weren't there" {
  seed = u64(each(1..6))
  good = mixed_loads(seed, 200, noise: 15)
  spoiled = mixed_loads(seed + 100, 20, noise: 15)
  heavy = spoiled[..10].map(sample => Sample { ..sample, net_kg: sample.net_kg * 5 / 2 })
  light = spoiled[10..].map(sample => Sample { ..sample, net_kg: sample.net_kg * 2 / 5 })

  screened = screen(good + heavy + light)
  expect screened.misfits[..200].all(misfit => misfit is none)
  expect screened.misfits[200..210].all(misfit => misfit == :too_heavy)
  expect screened.misfits[210..].all(misfit => misfit == :too_light)
  expect screened.weights == fit.least_squares(good)
}

test "one wild load doesn't make its neighborhood's two good loads look wrong" {
  others = List.filled(10, plain_load("b", 200, 2000))
  screened = screen([3000, 3100, 20_000].map(kg => plain_load("a", 200, kg)) + others)
  expect screened.misfits[2] == :too_heavy and screened.weights.loads == 12
}

test "a neighborhood whose bins are always heavy isn't implausible" {
  loads = List.filled(30, plain_load("a", 200, 2000)) + List.filled(3, plain_load("b", 200, 6000))
  expect screen(loads).weights.loads == 33
}

test "a month's only load is implausible only if no bins could weigh that" {
  expect screen([plain_load("a", 100, 12_000)]).misfits[0] == none
  expect screen([plain_load("a", 100, 12_001)]).misfits[0] == :too_heavy
  expect screen([plain_load("a", 100, 120)]).misfits[0] == none
  expect screen([plain_load("a", 100, 119)]).misfits[0] == :too_light
}

type Place = a | b | c
type Bins = Int where 1 <= it <= 400

test "a load that passes is near its expected weight, and one that doesn't has no effect" (
  loads: List<(Place, Bins, Place, Bins, Kg)>,
) {
  samples = loads.map(((first, carts, second, dumpsters, net_kg)) => Sample {
    net_kg,
    lifted: [
      Lifted { neighborhood: first.name, liters: 240, count: carts },
      Lifted { neighborhood: second.name, liters: 1100, count: dumpsters },
    ],
  })

  screened = screen(samples)
  var passed = List<Sample>()
  for i, sample in samples {
    if screened.misfits[i] is not none { continue }
    expected = F64(screened.weights.expected_kg(sample))
    expect expected / 1.5 - 101.0 < F64(sample.net_kg) < expected * 1.5 + 101.0
    passed.push(sample)
  }

  expect screened.weights == fit.least_squares(passed)
}

test "a load that no bins could weigh isn't one of the three that a median needs" {
  (wild, usual) = (plain_load("b", 400, 24_000), plain_load("a", 400, 6000))
  expect screen([wild, usual, plain_load("a", 400, 480)]).misfits[0] == :too_heavy
  expect screen([wild, usual, plain_load("a", 400, 479)]).misfits[0] == none
}

// No load along a route is small, or is more than a ticket may weigh.
type BinSize = Int where 100 <= it <= 360
type ManyBins = Int where 100 <= it <= 360
type Route = List<(Place, BinSize, ManyBins)> where 1 <= it.size <= 3
type Routes = List<Route> where 2 <= it.size <= 12

// Far enough from 60 grams a liter to be outside the band, even at 10,000 liters.
type WrongDensity = Int where 5 <= it <= 500 and not (20 <= it <= 130)

fn load_along(route: Route, grams_a_liter: Int) -> Sample {
  lifted = route.map(((place, liters, count)) => Lifted { neighborhood: place.name, liters, count })
  Sample { net_kg: lifted.sum(bins => bins.liters * bins.count) * grams_a_liter / 1000, lifted }
}

test "where the other loads agree, one that's far out is flagged and moves no bin weight" (
  routes: Routes,
  odd_route: Route,
  grams_a_liter: WrongDensity,
) {
  agreeing = routes.map(route => load_along(route, 60))
  screened = screen([load_along(odd_route, grams_a_liter)] + agreeing)
  expect screened.misfits[0] == if grams_a_liter > 60 { :too_heavy } else { :too_light }
  expect screened.misfits[1..].all(misfit => misfit is none)
  expect screened.weights == fit.least_squares(agreeing)
}
