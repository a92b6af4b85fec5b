// Why points on the corners cap a share in every solution. This is weak duality.
part of equations

spec fn entry(equations: Equations, j: Int, kind: Int) -> Int {
  if 0 <= j < equations.columns.size and 0 <= kind < equations.kind_count {
    equations.columns[j][kind]
  } else {
    0
  }
}

spec fn column_points(equations: Equations, points: [Integer], j: Int) -> Int {
  range_list(0, equations.kind_count)
    .sum(kind => entry(equations, j, kind) * value_at(points, kind))
}

// The corners of a kind that the first `size` unknowns leave over.
spec fn surplus(equations: Equations, counts: [Integer], kind: Int, size: Int) -> Int {
  range_list(0, size).sum(j => entry(equations, j, kind) * value_at(counts, j))
}

spec fn cell(equations: Equations, points: [Integer], counts: [Integer], j: Int, kind: Int) -> Int {
  entry(equations, j, kind) * value_at(points, kind) * value_at(counts, j)
}

proof fn points_total_zero(equations: Equations, points: [Integer], counts: [Integer]) {
  require equations.balance(counts)
  claim range_list(0, equations.columns.size)
      .sum(j => value_at(counts, j) * column_points(equations, points, j))
    == 0

  unknowns = range_list(0, equations.columns.size)
  kinds = range_list(0, equations.kind_count)
  prove every j in unknowns {
    value_at(counts, j) * column_points(equations, points, j)
      == kinds.sum(kind => cell(equations, points, counts, j, kind))
  } by {
    sum_scaled(
      kinds,
      value_at(counts, j),
      kind => entry(equations, j, kind) * value_at(points, kind),
      kind => cell(equations, points, counts, j, kind),
    )
  }

  prove every kind in kinds {
    unknowns.sum(j => cell(equations, points, counts, j, kind)) == 0
  } by {
    prove dot(equations.columns.map(column => column[kind]), counts) == 0
    prove surplus(equations, counts, kind, counts.size) == 0
    sum_scaled(
      unknowns,
      value_at(points, kind),
      j => entry(equations, j, kind) * value_at(counts, j),
      j => cell(equations, points, counts, j, kind),
    )
  }

  sum_by_rows_or_columns(
    unknowns,
    kinds,
    (j, kind) => cell(equations, points, counts, j, kind),
    j => value_at(counts, j) * column_points(equations, points, j),
    _ => 0,
  )
}

proof fn excess_is_total_gain(
  part: [Int],
  whole: [Int],
  share: Quotient,
  counts: [Integer],
  size: Int,
) {
  require 0 <= size <= part.size, part.size == whole.size
  decreases size
  claim range_list(0, size).sum(j => value_at(counts, j) * gain(part, whole, share, j))
    == share.denominator.value() * dot(part[..size], counts)
      - share.numerator.value() * dot(whole[..size], counts)

  if size > 0 {
    excess_is_total_gain(part, whole, share, counts, size - 1)
    prove dot(part[..size], counts)
      == dot(part[..size - 1], counts) + part[size - 1] * value_at(counts, size - 1)
    prove dot(whole[..size], counts)
      == dot(whole[..size - 1], counts) + whole[size - 1] * value_at(counts, size - 1)
  }
}

proof fn points_cap_the_share(
  equations: Equations,
  points: [Integer],
  part: [Int],
  whole: [Int],
  share: Quotient,
  counts: [Integer],
) {
  require equations.balance(counts), part.size == counts.size, whole.size == counts.size
  require every j in 0..counts.size {
    gain(part, whole, share, j) <= dot(equations.columns[j], points)
  }

  claim excess(part, whole, counts, share) <= 0

  points_total_zero(equations, points, counts)
  excess_is_total_gain(part, whole, share, counts, counts.size)
  prove every j in 0..counts.size {
    column_points(equations, points, j) == dot(equations.columns[j], points)
  }

  sum_le(
    range_list(0, counts.size),
    j => value_at(counts, j) * gain(part, whole, share, j),
    j => value_at(counts, j) * column_points(equations, points, j),
  )
}
