// Why points on the corners cap a share in every solution. This is weak duality.
part of equations

spec fn entry(equations: Equations, j: Int, row: Int) -> Int {
  if 0 <= j < equations.columns.size and 0 <= row < equations.row_count {
    equations.columns[j][row]
  } else {
    0
  }
}

spec fn column_points(equations: Equations, points: [Integer], j: Int) -> Int {
  range_list(0, equations.row_count).sum(row => entry(equations, j, row) * value_at(points, row))
}

// The row's corners that the first `size` unknowns leave over.
spec fn surplus(equations: Equations, counts: [Integer], row: Int, size: Int) -> Int {
  range_list(0, size).sum(j => entry(equations, j, row) * value_at(counts, j))
}

spec fn cell(equations: Equations, points: [Integer], counts: [Integer], j: Int, row: Int) -> Int {
  entry(equations, j, row) * value_at(points, row) * value_at(counts, j)
}

proof fn points_total_zero(equations: Equations, points: [Integer], counts: [Integer]) {
  require equations.balance(counts)
  claim range_list(0, equations.columns.size)
      .sum(j => value_at(counts, j) * column_points(equations, points, j))
    == 0

  unknowns = range_list(0, equations.columns.size)
  rows = range_list(0, equations.row_count)
  prove every j in unknowns {
    value_at(counts, j) * column_points(equations, points, j)
      == rows.sum(row => cell(equations, points, counts, j, row))
  } by {
    sum_scaled(
      rows,
      value_at(counts, j),
      row => entry(equations, j, row) * value_at(points, row),
      row => cell(equations, points, counts, j, row),
    )
  }

  prove every row in rows {
    unknowns.sum(j => cell(equations, points, counts, j, row)) == 0
  } by {
    prove dot(equations.columns.map(column => column[row]), counts) == 0
    prove surplus(equations, counts, row, counts.size) == 0
    sum_scaled(
      unknowns,
      value_at(points, row),
      j => entry(equations, j, row) * value_at(counts, j),
      j => cell(equations, points, counts, j, row),
    )
  }

  sum_by_rows_or_columns(
    unknowns,
    rows,
    (j, row) => cell(equations, points, counts, j, row),
    j => value_at(counts, j) * column_points(equations, points, j),
    _ => 0,
  )
}

proof fn excess_is_total_gain(
  part: [Int],
  whole: [Int],
  share: Quotient,
  counts: [Integer],
  size: Int,
) {
  require 0 <= size <= part.size, part.size == whole.size
  decreases size
  claim range_list(0, size).sum(j => value_at(counts, j) * gain(part, whole, share, j))
    == share.denominator.value() * dot(part[..size], counts)
      - share.numerator.value() * dot(whole[..size], counts)

  if size > 0 {
    excess_is_total_gain(part, whole, share, counts, size - 1)
    prove dot(part[..size], counts)
      == dot(part[..size - 1], counts) + part[size - 1] * value_at(counts, size - 1)
    prove dot(whole[..size], counts)
      == dot(whole[..size - 1], counts) + whole[size - 1] * value_at(counts, size - 1)
  }
}

proof fn points_cap_the_share(
  equations: Equations,
  points: [Integer],
  part: [Int],
  whole: [Int],
  share: Quotient,
  counts: [Integer],
) {
  require equations.balance(counts), part.size == counts.size, whole.size == counts.size
  require every j in 0..counts.size {
    gain(part, whole, share, j) <= dot(equations.columns[j], points)
  }

  claim excess(part, whole, counts, share) <= 0

  points_total_zero(equations, points, counts)
  excess_is_total_gain(part, whole, share, counts, counts.size)
  prove every j in 0..counts.size {
    column_points(equations, points, j) == dot(equations.columns[j], points)
  }

  sum_le(
    range_list(0, counts.size),
    j => value_at(counts, j) * gain(part, whole, share, j),
    j => value_at(counts, j) * column_points(equations, points, j),
  )
}
