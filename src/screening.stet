// Finds the loads whose weight is implausible, and fits bin weights to the others.
//
// There are three limits on a load's weight. They're tried in this order, and the first that it
// breaks says whether it's too heavy or too light:
// 1. `against_any_bin`: 5 to 500 grams a liter. This needs no other load.
// 2. `against_band`, in bands.stet: half to twice the median of the loads that passed the first,
//    unless a neighbor vouches for it. This needs three loads, and isn't for a small one.
// 3. `against_expected`: 2/3 to 3/2 of what its bins weigh, by a fit to the loads that are left.
import ./bands
import ./fit { Lifted, Sample, Weights }
import ./misfit { Misfit, slack_kg }

// Some weights are implausible whatever the other loads are like, and even if there are none.
fn against_any_bin(sample: Sample) -> Misfit? {
  claim (result is none) == could_weigh(sample.net_kg, sample.lifted)

  grams = sample.net_kg * 1000
  if grams > fit.max_density * sample.liters() { return :too_heavy }
  if grams < fit.min_density * sample.liters() { return :too_light }
  none
}

// A load is implausible if it weighs over 3/2 or under 2/3 of what its bins usually do.
fn against_expected(net_kg: Int, expected_kg: Int) -> Misfit? {
  claim (result is none) == is_near(net_kg, expected_kg)

  if 2 * (net_kg - slack_kg) > 3 * expected_kg { return :too_heavy }
  if 3 * (net_kg + slack_kg) < 2 * expected_kg { return :too_light }
  none
}

// The first and third limits, by the finished weights. `expected_kg` is none if no load was fitted.
pub fn after_fitting(sample: Sample, expected_kg: Int?) -> Misfit? {
  claim (result is none) == is_plausible(sample.net_kg, sample.lifted, expected_kg)

  against_any_bin(sample) else against_expected(sample.net_kg, try expected_kg)
}

// `misfits` has an entry for each sample, and `weights` are fitted to just those where it's none.
pub data Screened { weights: Weights, misfits: List<Misfit?> }

// Whether a weight is at most 100 kg outside 2/3 to 3/2 of what's expected.
pub spec fn is_near(net_kg: Int, expected_kg: Int) -> Bool {
  2 * expected_kg - 300 <= 3 * net_kg and 2 * net_kg <= 3 * expected_kg + 200
}

// Whether it's from 5 to 500 grams for each liter of the bins.
pub spec fn could_weigh(net_kg: Int, lifted: [Lifted]) -> Bool {
  liters = lifted.sum(bins => bins.liters * bins.count)
  5 * liters <= 1000 * net_kg <= 500 * liters
}

pub spec fn is_plausible(net_kg: Int, lifted: [Lifted], expected_kg: Int?) -> Bool {
  could_weigh(net_kg, lifted) and if expected_kg is some(kg) { is_near(net_kg, kg) } else { true }
}

// The loads that make the median.
pub spec fn possible(samples: [Sample]) -> [Sample] {
  samples.filter(sample => could_weigh(sample.net_kg, sample.lifted))
}

pub fn screen(samples: [Sample]) -> Screened {
  proved require fit.none_is_small(samples)
  claim result.misfits.size == samples.size

  // No implausible load passes, and one that's marked has no part in the weights.
  claim every i, sample in samples {
    if result.misfits[i] is none {
      could_weigh(sample.net_kg, sample.lifted)
        and is_near(sample.net_kg, result.weights.expected_kg(sample))
    }
  }

  claim every i, sample in samples {
    if result.misfits[i] is none { bands.passes(sample, possible(samples)) }
  }

  claim identical(result.weights, fit.least_squares(unmarked(samples, result.misfits)))

  var misfits = before_fitting(samples)
  _ = mark_misfits(edit misfits, samples, fit.robust(unmarked(samples, misfits)))

  // Leaving loads out moves the fit, which may show up more. Each round marks one, or is the last.
  loop {
    // No mark is ever taken back, so what was found before fitting still holds.
    invariant every i, sample in samples {
      if misfits[i] is none {
        could_weigh(sample.net_kg, sample.lifted) and bands.passes(sample, possible(samples))
      }
    }

    weights = fit.least_squares(unmarked(samples, misfits))
    if not mark_misfits(edit misfits, samples, weights) { return Screened { weights, misfits } }
  }
}

// The first two limits. A load that breaks one may pull a fit too far for the fit to find it.
fn before_fitting(samples: [Sample]) -> List<Misfit?> {
  proved require fit.none_is_small(samples)
  claim result.size == samples.size
  claim every i, sample in samples {
    if result[i] is none {
      could_weigh(sample.net_kg, sample.lifted) and bands.passes(sample, possible(samples))
    }
  }

  yardstick = bands.yardstick(samples.filter(sample => against_any_bin(sample) is none))
  samples.map(sample => against_any_bin(sample) else (try yardstick).judge(sample))
}

fn unmarked(samples: [Sample], misfits: [Misfit?]) -> List<Sample> {
  require misfits.size == samples.size
  claim result == range_list(0, samples.size).filter(i => misfits[i] is none).map(i => samples[i])

  var kept = List<Sample>()
  for i, sample in samples {
    if misfits[i] is none { kept.push(sample) }
  }

  kept
}

// Marks the loads that break the third limit, and returns whether there were any.
fn mark_misfits(edit misfits: List<Misfit?>, samples: [Sample], weights: Weights) -> Bool {
  require misfits.size == samples.size
  claim misfits.size == samples.size
  claim result or misfits == old misfits
  claim every i, sample in samples {
    if misfits[i] is none {
      (old misfits)[i] is none and is_near(sample.net_kg, weights.expected_kg(sample))
    }
  }

  var found = false
  for i, sample in samples {
    if misfits[i] is none
        and against_expected(sample.net_kg, weights.expected_kg(sample)) is some(misfit) {
      misfits[i] = misfit
      found = true
    }
  }

  found
}
