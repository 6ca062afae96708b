// Weighted least squares with a penalty on the size of each unknown (ridge regression).

pub data Term { unknown: Size, factor: F64 }

// Says that the terms should add up to `target`. The more `trust`, the more a miss costs.
pub data Equation { terms: List<Term>, target: F64, trust: F64 }

pub fn Equation.value(self, unknowns: [F64]) -> F64 {
  @terms.sum(term => term.factor * unknowns[term.unknown])
}

// Real fits converge in about a hundred steps. Each step improves on the last, so one that's
// stopped here is still usable.
const max_steps = 500

// How far the squared gradient has to fall.
const tolerance = 1e-12

// Minimizes the sum of trust * miss² over the equations and of penalty * x² over the unknowns.
// Penalties are positive, so there's one answer even if the equations can't tell two unknowns
// apart.
//
// This is the conjugate gradient method, whose steps take time in proportion to the terms.
pub fn solve(equations: [Equation], penalties: [F64]) -> List<F64> {
  var unknowns = List.filled(penalties.size, 0.0), downhill = List.filled(penalties.size, 0.0)
  for equation in equations { add_terms(edit downhill, equation, equation.target) }

  var direction = copy downhill, steepness = dot(downhill, downhill)
  flat_enough = steepness * tolerance
  for _ in 0..max_steps {
    if steepness <= flat_enough { break }

    var bend = List.filled_by(penalties.size, i => penalties[i] * direction[i])
    for equation in equations { add_terms(edit bend, equation, equation.value(direction)) }

    distance = steepness / dot(direction, bend)
    for i in 0..penalties.size {
      unknowns[i] += distance * direction[i]
      downhill[i] -= distance * bend[i]
    }

    previous = replace(edit steepness, dot(downhill, downhill))
    for i in 0..penalties.size {
      direction[i] = downhill[i] + steepness / previous * direction[i]
    }
  }

  unknowns
}

fn add_terms(edit sums: List<F64>, equation: Equation, amount: F64) {
  for term in equation.terms { sums[term.unknown] += equation.trust * term.factor * amount }
}

fn dot(a: [F64], b: [F64]) -> F64 {
  var sum = 0.0
  for i, x in a { sum += x * b[i] }
  sum
}
