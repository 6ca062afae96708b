test "no step away from the answer lowers the cost" (rows: List<([i8; 3], i8)>) {
  equations = rows.map(((factors, target)) => {
    terms = List.filled_by(3, i => Term { unknown: i, factor: F64(factors[i]) / 128.0 })
    Equation { terms, target: F64(target) / 128.0, trust: 0.5 }
  })

  penalties = [0.05, 0.5, 5.0]
  answer = solve(equations, penalties)
  for i in 0..3 {
    for step in [-0.001, 0.001] {
      var nearby = copy answer
      nearby[i] += step
      expect cost(equations, penalties, answer) < cost(equations, penalties, nearby)
    }
  }
}

fn cost(equations: [Equation], penalties: [F64], unknowns: [F64]) -> F64 {
  var total = 0.0
  for i, x in unknowns { total += penalties[i] * x * x }
  for equation in equations {
    var miss = equation.target
    for term in equation.terms { miss -= term.factor * unknowns[term.unknown] }
    total += equation.trust * miss * miss
  }

  total
}
