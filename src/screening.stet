// Finds the loads whose weight is implausible, and fits bin weights to the others.
import ./fit { Sample, Weights }

pub type Misfit = too_heavy | too_light

// Truck scales read in steps of 10 or 20 kg, and a few bins may hold anything.
const slack_kg = 100

// A load is implausible if it weighs over 3/2 or under 2/3 of what its bins usually do.
fn compare(net_kg: Int, expected_kg: Int) -> Misfit? {
  if 2 * (net_kg - slack_kg) > 3 * expected_kg { return :too_heavy }
  if 3 * (net_kg + slack_kg) < 2 * expected_kg { return :too_light }
  none
}

// Some weights are implausible whatever the other loads are like, and even if there are none.
fn beyond_any_bin(sample: Sample) -> Misfit? {
  grams = sample.net_kg * 1000
  if grams > fit.max_density * sample.liters() { return :too_heavy }
  if grams < fit.min_density * sample.liters() { return :too_light }
  none
}

// `misfits` has an entry for each sample, and `weights` are fitted to just those where it's none.
pub data Screened { weights: Weights, misfits: List<Misfit?> }

pub fn screen(samples: [Sample]) -> Screened {
  var misfits = samples.map(beyond_any_bin)
  _ = mark_misfits(edit misfits, samples, fit.robust(unmarked(samples, misfits)))

  // Leaving loads out moves the fit, which may show up more. Each round marks one, or is the last.
  loop {
    weights = fit.least_squares(unmarked(samples, misfits))
    if not mark_misfits(edit misfits, samples, weights) { return Screened { weights, misfits } }
  }
}

fn unmarked(samples: [Sample], misfits: [Misfit?]) -> List<Sample> {
  var kept = List<Sample>()
  for i, sample in samples {
    if misfits[i] is none { kept.push(sample) }
  }

  kept
}

// Returns whether it marked any.
fn mark_misfits(edit misfits: List<Misfit?>, samples: [Sample], weights: Weights) -> Bool {
  var found = false
  for i, sample in samples {
    if misfits[i] is none and compare(sample.net_kg, weights.expected_kg(sample)) is some(misfit) {
      misfits[i] = misfit
      found = true
    }
  }

  found
}
