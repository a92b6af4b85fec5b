type Step = Int where -9 <= it <= 9
type Steps = List<(Step, Step)> where it.size <= 60

// Each equation has its own unknown and the one before, so the denominators multiply up, far past a
// float's bits.
fn staircase(steps: Steps) -> List<List<Term>> {
  List.filled_by(steps.size, i => {
    own = Term { unknown: i, factor: 20 + steps[i].0 }
    if i == 0 { [own] } else { [own, Term { unknown: i - 1, factor: steps[i].0 }] }
  })
}

// Each unknown comes out too large by the part `error`.
fn climb(equations: [List<Term>], totals: [F64], error: F64) -> List<F64> {
  var values = List<F64>()
  for i, terms in equations {
    known = terms[1..].sum(term => F64(term.factor) * values[term.unknown])
    values.push((totals[i] - known) / F64(terms[0].factor))
  }

  values.map(value => value * (1.0 + error))
}

test "rough answers lead to the exact one" (steps: Steps) {
  (equations, totals) = (staircase(steps), steps.map(step => Int(step.1)))
  error = each(0.0, 1e-8)
  found = solve(equations, totals, left => climb(equations, left, error)) else panic("it's solved")
  for i, terms in equations {
    var total = Integer.from_int(0)
    for term in terms {
      total = total.add(found.numerators[term.unknown].mul_int(term.factor))
    }

    expect total == found.denominator.mul_int(totals[i])
  }
}

test "answers that are too rough lead to none" {
  equations = staircase([(1, 1), (3, 1), (9, 1)])
  error = each(-1.0, 0.01, 1e-3, 1e30, F64.infinity())
  expect solve(equations, [1, 1, 1], left => climb(equations, left, error)) is none
}
