// Made-up loads whose true bin weights are known, for the tests that fit them with no server.
import random
import ./fit { Lifted, Sample }
import ./state { Liters }

pub const neighborhoods: List<Text> = ["a", "b", "c", "d", "e", "f"]
pub const sizes: List<Liters> = [120, 240, 1100]

// From 40 to 90 grams a liter by neighborhood, and half as much again in a dumpster.
pub fn true_grams(place: Size, liters: Liters) -> Int {
  grams = (40 + 10 * place) * liters
  if liters == 1100 { grams * 3 / 2 } else { grams }
}

// Each load crosses two or three neighborhoods, and its weight is off by up to `noise` percent.
pub fn mixed_loads(seed: u64, count: Size, noise: Size) -> List<Sample> {
  var rng = random.new(seed), samples = List<Sample>()
  for _ in 0..count {
    var lifted = List<Lifted>(), grams = 0
    first = rng.below(neighborhoods.size)
    for step in 0..2 + rng.below(2) {
      place = (first + step) % neighborhoods.size
      for liters in sizes {
        bins = 1 + rng.below(20_000 / liters)
        lifted.push(Lifted { neighborhood: neighborhoods[place], liters, count: bins })
        grams += bins * true_grams(place, liters)
      }
    }

    percent = 100 - noise + rng.below(2 * noise + 1)
    samples.push(Sample { net_kg: grams * percent / 100_000, lifted })
  }

  samples
}

// A load of 240-liter bins from one neighborhood.
pub fn plain_load(neighborhood: Str, bins: Int, net_kg: Int) -> Sample {
  Sample { net_kg, lifted: [Lifted { neighborhood, liters: 240, count: bins }] }
}
