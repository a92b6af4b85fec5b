// The counting equations, and checks that settle whether an answer to them is right.
//
// Take one repeat of a floor, and count its tiles of each face and its meeting points of each sort.
// Every corner is at exactly one meeting point. So the tiles supply just as many corners as the
// meeting points use. Each row says that of some of the corners: those of one kind in
// src/counting.stet, and those of one name in src/seen_points.stet.
import big { Integer }

part proofs/equations

// There's a column for each unknown count. It has the number of each row's corners that one such
// tile supplies, or minus the number that one such meeting point uses.
pub data Equations { row_count: Size, columns: List<List<Int>> }
  where every column in columns { column.size == row_count }

// A column's number in one row.
pub data Entry { row: Size, value: Int }

// Most of a column is zero, so both simplex methods keep just the rest.
pub fn nonzero_entries(column: [Int]) -> List<Entry> {
  var entries = List<Entry>()
  for row, value in column {
    if value != 0 { entries.push(Entry { row, value }) }
  }

  entries
}

pub spec fn dot(weights: [Int], values: [Integer]) -> Int {
  range_list(0, weights.size).sum(i => weights[i] * value_at(values, i))
}

pub spec fn value_at(values: [Integer], i: Int) -> Int {
  if 0 <= i < values.size { values[i].value() } else { 0 }
}

pub spec fn values_of(numbers: [Integer]) -> [Int] { numbers.map(number => number.value()) }

pub spec fn Equations.balance(self, counts: [Integer]) -> Bool {
  counts.size == @columns.size
    and every count in counts { count.value() >= 0 }
    and every row in 0..@row_count { dot(@columns.map(column => column[row]), counts) == 0 }
}

// A fraction that needn't be in its lowest terms.
pub data Quotient { numerator: Integer, denominator: Integer }

// Compares the share `part / whole` of some counts with a quotient. The sign is the answer.
pub spec fn excess(part: [Int], whole: [Int], counts: [Integer], share: Quotient) -> Int {
  share.denominator.value() * dot(part, counts) - share.numerator.value() * dot(whole, counts)
}

// What one more of an unknown adds to the excess.
pub spec fn gain(part: [Int], whole: [Int], share: Quotient, j: Int) -> Int {
  if j < 0 or j >= part.size or j >= whole.size { return 0 }
  share.denominator.value() * part[j] - share.numerator.value() * whole[j]
}

pub fn weighted_sum(weights: [Int], values: [Integer]) -> Integer {
  require weights.size == values.size
  claim result.value() == dot(weights, values)

  var total = Integer.from_int(0)
  for i, weight in weights {
    invariant total.value() == range_list(0, i).sum(j => weights[j] * value_at(values, j))

    if weight != 0 and not values[i].is_zero() { total = total.add(values[i].mul_int(weight)) }
  }

  total
}

// The same, for weights that may not fit in an Int.
pub fn big_weighted_sum(weights: [Integer], values: [Integer]) -> Integer {
  require weights.size == values.size
  claim result.value() == dot(values_of(weights), values)

  var total = Integer.from_int(0)
  for i, weight in weights {
    invariant total.value()
      == range_list(0, i).sum(j => values_of(weights)[j] * value_at(values, j))

    if not values[i].is_zero() { total = total.add(values[i].mul(weight)) }
  }

  total
}

pub fn Equations.are_solved_by(self, counts: [Integer]) -> Bool {
  claim result == @balance(counts)

  zero = Integer.from_int(0)
  if counts.size != @columns.size or counts.any(count => count.compare(zero) < 0) { return false }

  // Nearly all counts are zero, so this goes by columns, and passes over those.
  var totals = List.filled(@row_count, zero)
  for j, column in @columns {
    invariant totals.size == @row_count
      and every row, total in totals { total.value() == surplus(self, counts, row, j) }

    if counts[j].is_zero() { continue }
    add_multiple(edit totals, column, counts[j])
  }

  prove every row in 0..@row_count {
    totals[row].value() == dot(@columns.map(column => column[row]), counts)
  }

  totals.all(total => total.is_zero())
}

fn add_multiple(edit totals: [Integer], column: [Int], count: Integer) {
  require totals.size == column.size
  claim every i, total in totals {
    total.value() == (old totals)[i].value() + column[i] * count.value()
  }

  for i, corners in column {
    if corners != 0 { totals[i] = totals[i].add(count.mul_int(corners)) }
  }
}

// Give each row's corners some points. Where the corners balance, the columns' points total zero.
// So if each column has at least as many points as it adds to the excess, no solution has an
// excess.
pub fn Equations.are_capped_by(
  self,
  points: [Integer],
  part: [Int],
  whole: [Integer],
  share: Quotient,
) -> Bool {
  spec weights = values_of(whole)
  require points.size == @row_count, part.size == @columns.size, whole.size == @columns.size
  claim result
    == every j, column in @columns { gain(part, weights, share, j) <= dot(column, points) }
  claim if result {
    every counts: List<Integer> {
      if @balance(counts) { excess(part, weights, counts, share) <= 0 }
    }
  } by {
    prove every counts: List<Integer> {
      if @balance(counts) { excess(part, weights, counts, share) <= 0 }
    } by {
      points_cap_the_share(self, points, part, weights, share, counts)
    }
  }

  for j, column in @columns {
    invariant every i in 0..j { gain(part, weights, share, i) <= dot(@columns[i], points) }

    added = share.denominator.mul_int(part[j]).sub(share.numerator.mul(whole[j]))
    if added.compare(weighted_sum(column, points)) > 0 { return false }
  }

  true
}
