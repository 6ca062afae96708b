import ./samples { mixed_loads, neighborhoods, plain_load, sizes, true_grams }

// The most that any fitted weight is off by, in percent.
fn worst_error(weights: Weights) -> Int {
  var worst = 0
  for place, name in neighborhoods {
    for liters in sizes {
      truth = true_grams(place, liters)
      worst = max(worst, (weights.grams(name, liters) - truth).abs() * 100 / truth)
    }
  }

  worst
}

test "the true weights are found from loads that are all mixed" {
  seed = u64(each(1..6))
  expect worst_error(least_squares(mixed_loads(seed, 1000, noise: 0))) < 5
  expect worst_error(least_squares(mixed_loads(seed, 1000, noise: 10))) < 10
}

test "neighborhoods that the loads can't tell apart get the same weight" {
  lifted = ["a", "b"].map(neighborhood => Lifted { neighborhood, liters: 240, count: 100 })
  weights = least_squares(List.filled(10, Sample { net_kg: 3000, lifted }))
  expect weights.grams("a", 240) == 15_000 and weights.grams("b", 240) == 15_000
}

test "a neighborhood or a size that no load had gets the usual density" {
  weights = least_squares([plain_load("a", 200, 3000)])
  expect weights.grams("b", 240) == 15_000 and weights.grams("a", 120) == 7500
}

test "loads that would make a bin's weight negative give it the least instead" {
  lifted = ["a", "b"].map(neighborhood => Lifted { neighborhood, liters: 240, count: 200 })
  samples =
    List.filled(50, plain_load("a", 200, 3000)) + List.filled(50, Sample { net_kg: 2000, lifted })
  expect least_squares(samples).grams("b", 240) == 240 * min_density
}
