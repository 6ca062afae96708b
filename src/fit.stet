// Fits typical bin weights to many loads, each of which is only weighed whole.
//
// A bin's weight is its size times a density. That's the city's usual density, adjusted for the
// neighborhood, for the size, and for that size in that neighborhood. The adjustments are those
// that best explain the loads, and each stays near zero unless the loads give a reason.
import ./ridge { Equation, Term }
import ./state { Kg, LiftCount, Liters }

// The bins of one size that a load lifted in one neighborhood.
pub data Lifted { neighborhood: Text, liters: Liters, count: LiftCount }

pub data Sample { net_kg: Kg, lifted: List<Lifted> } where not lifted.is_empty()

// A scale's error may be most of what a small load weighs, so it tells nothing about other loads.
const min_liters_to_fit = 10_000

// This checks `Sample.is_small`, so it has the number for itself.
pub spec fn is_small(lifted: [Lifted]) -> Bool {
  lifted.sum(bins => bins.liters * bins.count) < 10_000
}

pub spec fn none_is_small(samples: [Sample]) -> Bool {
  every sample in samples { not is_small(sample.lifted) }
}

// No bin's contents are taken to be lighter or heavier than this, in grams for each liter of bin.
pub const min_density = 5
pub const max_density = 500

pub type Grams = Int where 1 <= it <= 25_000_000

type Effect = of_neighborhood(Text) | of_size(Liters) | of_both(Text, Liters)

fn effects_on(neighborhood: Str, liters: Liters) -> [Effect; 3] {
  [:of_neighborhood(neighborhood), :of_size(liters), :of_both(neighborhood, liters)]
}

// How many whole loads it takes to move an effect halfway to what they say. These suit loads that
// vary by 10%, neighborhoods and sizes that differ by 40%, and pairs that differ by a further 14%.
fn Effect.penalty(self) -> F64 {
  match self {
    :of_neighborhood(_) | :of_size(_) => 0.06
    :of_both(_, _) => 0.5
  }
}

// One bin varies about five times as much as a whole load, so a load of this many is trusted half.
const lifts_for_half_trust = 25.0

// With no loads, every bin has the same density, so a ticket is shared out by volume.
pub type Weights {
  pub readonly loads: Size = 0,  // How many loads they were fitted to.
  usual_density: F64 = F64(min_density),
  effects: Map<Effect, F64> = Map(),  // As fractions of the usual density.
}

pub fn Weights.grams(self, neighborhood: Str, liters: Liters) -> Grams {
  adjustment = effects_on(neighborhood, liters).sum(effect => @effects.get(effect) else 0.0)
  grams = @usual_density * (1.0 + adjustment) * F64(liters)

  // Least squares can give any number, even a negative one, so keep to what a bin can weigh.
  grams.round().to_int_clamped(min_density * liters, max_density * liters)
}

// Each neighborhood and size that the loads had, in order.
pub fn Weights.fitted_bins(self) -> List<(Text, Liters)> {
  var bins = List<(Text, Liters)>()
  for effect, _ in @effects {
    if effect is :of_both(neighborhood, liters) { bins.push((neighborhood, liters)) }
  }

  bins.sorted()
}

pub fn least_squares(samples: [Sample]) -> Weights {
  proved require none_is_small(samples)

  if samples.is_empty() { return Weights {} }
  problem = Problem(samples)
  problem.weights(ridge.solve(problem.equations, problem.penalties))
}

// A miss of up to this fraction of the usual density is ordinary noise.
const ordinary_miss = 0.1
const robust_rounds = 8

// Like least_squares, but a load that's far out pulls no harder than one that's slightly out (a
// Huber fit). Otherwise one wild load could make its neighborhood's good loads look wrong.
pub fn robust(samples: [Sample]) -> Weights {
  proved require none_is_small(samples)

  if samples.is_empty() { return Weights {} }
  problem = Problem(samples)
  var equations = copy problem.equations, solution = List.filled(problem.penalties.size, 0.0)
  for _ in 0..robust_rounds {
    for i, equation in problem.equations {
      miss = (equation.target - equation.value(solution)).abs()
      equations[i].trust = equation.trust * ordinary_miss / max(miss, ordinary_miss)
    }

    solution = ridge.solve(equations, problem.penalties)
  }

  problem.weights(solution)
}

pub fn Weights.expected_kg(self, sample: Sample) -> Int {
  (sample.lifted.sum(bins => bins.count * @grams(bins.neighborhood, bins.liters)) + 500) / 1000
}

pub fn Sample.liters(self) -> Int { @lifted.sum(bins => bins.liters * bins.count) }

pub fn Sample.is_small(self) -> Bool {
  claim result == is_small(@lifted)

  @liters() < min_liters_to_fit
}

fn Sample.density(self) -> F64 { F64(@net_kg) * 1000.0 / F64(@liters()) }

// An equation for each load, in which the unknowns are the effects.
type Problem {
  usual_density: F64,
  unknowns: Map<Effect, Size>,
  penalties: List<F64>,
  equations: List<Equation>,
}

fn Problem.new(samples: [Sample]) -> Problem {
  require not samples.is_empty()

  median =
    samples.map(sample => sample.density()).sorted_by(density => density)[(samples.size - 1) / 2]
  usual_density = max(median, F64(min_density))
  var unknowns = Map<Effect, Size>(), equations = List<Equation>()
  for sample in samples {
    var fractions = Map<Size, F64>()
    volume = F64(sample.liters())
    for bins in sample.lifted {
      for effect in effects_on(bins.neighborhood, bins.liters) {
        next = unknowns.size
        unknown = unknowns.get_or_insert(effect, next)
        fractions.get_or_insert(unknown, 0.0) += F64(bins.liters * bins.count) / volume
      }
    }

    lifts = F64(sample.lifted.sum(bins => bins.count))
    equations.push(Equation {
      terms: fractions.map((unknown, factor) => Term { unknown, factor }),
      target: sample.density() / usual_density - 1.0,
      trust: lifts / (lifts + lifts_for_half_trust),
    })
  }

  Problem {
    usual_density,
    penalties: unknowns.map((effect, _) => effect.penalty()),
    unknowns,
    equations,
  }
}

fn Problem.weights(self, solution: [F64]) -> Weights {
  effects = Map.of_pairs(@unknowns.map((effect, unknown) => (effect, solution[unknown])))
  Weights { loads: @equations.size, usual_density: @usual_density, effects }
}
