// A wrong guess only costs time, so no other test would notice one.
import ./equations { Quotient, big_weighted_sum, weighted_sum }

type KindCount = Int where 1 <= it <= 40

// There are as many tiles as kinds, and twice as many meeting points. Each has six corners.
fn random_equations(kind_count: KindCount, seed: u8) -> Equations {
  var rng = random.new(seed)
  var columns = List.filled(3 * kind_count, List.filled(kind_count, 0))
  for j, edit column in columns {
    for _ in 0..6 {
      column[rng.below(kind_count)] += if j < kind_count { 1 } else { -1 }
    }
  }

  Equations { row_count: kind_count, columns }
}

test "ordinary equations get exact answers, whether or not they have a solution" (
  kind_count: KindCount,
  seed: u8,
  has_areas: Bool,
) {
  equations = random_equations(kind_count, seed)
  count = equations.columns.size
  whole = List.filled_by(
    count,
    j => Integer.from_int(
      if j >= kind_count { 0 } else if has_areas { 120_711 * (j + 1) } else { 1 }
    ),
  )
  var simplex = of(equations, whole) else panic("it starts")
  for tile in 0..min(kind_count, 3) {
    part = List.filled_by(count, j => Int(j == tile))
    proposal = simplex.maximize(part) else panic("it has an answer")
    total = big_weighted_sum(whole, proposal.counts)
    best = Quotient {
      numerator: weighted_sum(part, proposal.counts),
      denominator: if total.is_zero() { Integer.from_int(1) } else { total },
    }

    expect equations.are_solved_by(proposal.counts)
    expect equations.are_capped_by(proposal.points, part, whole, best)
  }
}

test "an inverse that has drifted is worked out afresh" {
  whole = List.filled_by(90, j => Integer.from_int(Int(j < 30)))
  var simplex = of(random_equations(30, each(1, 2, 3)), whole) else panic("it starts")
  for edit column in simplex.inverse { column[0] += 1e-6 }
  expect simplex.drift(0, in_basis(simplex.inverse, simplex.columns[0])) > max_drift

  fresh = simplex.fresh_inverse() else panic("a basis has an inverse")
  for j, column in simplex.columns { expect simplex.drift(j, in_basis(fresh, column)) < max_drift }
}
