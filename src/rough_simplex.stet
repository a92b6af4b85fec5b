// The simplex method in floats, for the same equations as src/exact_simplex.stet. It's far quicker,
// since only its last basis is solved exactly. But rounding can lead it astray, so it may give up,
// or propose an answer that fails its check.
import big { Integer }
import math
import random
import ./equations { Equations, nonzero_entries }
import ./exact_simplex { Proposal }
import ./fraction { divide_exactly, gcd }
import ./refinement { Factor, Term }

// Anything smaller than these is taken for rounding.
const least_profit = 1e-9
const least_pivot = 1e-7

// Nearly all counts are zero, so most pivots would gain nothing, and could go in circles. So each
// count starts with a random amount more, of about this size.
const nudge = 1e-10

// Rounding adds up, so the inverse is worked out afresh once it's off by this much.
const max_drift = 1e-10

// A search that takes more has lost its way.
const max_pivots_per_row = 100

// A column's number in one row, if that isn't zero.
data RoughEntry { row: Size, value: F64 }

pub type RoughSimplex {
  // The unknowns, and then a slack variable for each row.
  columns: List<List<RoughEntry>>,
  // The last row has the weights in `whole`, divided by this to be like the other rows in size.
  unit: Int,
  // The column that each row is solved for.
  basis: List<Size>,
  // The inverse of the basis, column by column.
  inverse: List<List<F64>>,
  edges: List<Edge>,
  rng: random.Rng,
}

// What one more of an unknown would add to the total, and the square of how far it would move all
// the counts. The steepest edge is taken, which needs far fewer pivots than the most profitable.
data Edge { profit: F64 = 0.0, length_squared: F64 = 1.0, is_basic: Bool = false }

// Returns none if floats can't even make a start.
pub fn of(equations: Equations, whole: [Integer]) -> RoughSimplex? {
  unit_bits = whole.map(weight => weight.magnitude.bit_length()).max() else 0
  if unit_bits > 53 { return none }
  unit = 1 << max(unit_bits - 1, 0)
  basis_size = equations.row_count + 1

  var columns = List<List<RoughEntry>>()
  for j, column in equations.columns {
    var entries =
      nonzero_entries(column).map(entry => RoughEntry { row: entry.row, value: F64(entry.value) })
    weight = try whole[j].to_float()
    if weight != 0.0 {
      entries.push(RoughEntry { row: basis_size - 1, value: weight / F64(unit) })
    }

    columns.push(entries)
  }

  for row in 0..basis_size { columns.push([RoughEntry { row, value: 1.0 }]) }
  var simplex = RoughSimplex {
    edges: columns[..whole.size].map(column => Edge {
      length_squared: 1.0 + column.sum(entry => entry.value * entry.value),
    }),
    columns,
    unit,
    basis: List.filled_by(basis_size, row => whole.size + row),
    inverse: identity(basis_size),
    rng: random.new(0),
  }

  simplex.take_up_slack()

  // This takes up the last row's slack too, if any solution can.
  if not simplex.climb(whole.map(weight => weight.sign())) { return none }
  simplex
}

// The counting equations have no slack, so this solves each for some unknown. One that has none
// follows from the others.
fn RoughSimplex.take_up_slack(edit self) {
  for row in 0..@basis.size - 1 {
    inverse_row = @inverse.map(column => column[row])
    found = @columns[..@edges.size].find_max_by(column => product(inverse_row, column).abs())
    if found is some(unknown) and product(inverse_row, @columns[unknown]).abs() > least_pivot {
      @pivot(row, unknown, in_basis(@inverse, @columns[unknown]))
    }
  }
}

fn identity(size: Size) -> List<List<F64>> {
  List.filled_by(size, i => List.filled_by(size, k => if i == k { 1.0 } else { 0.0 }))
}

fn product(row: [F64], column: [RoughEntry]) -> F64 {
  column.sum(entry => row[entry.row] * entry.value)
}

simd fn add_multiple(edit total: [F64], factor: F64, values: [F64]) {
  require total.size == values.size

  for i in 0..total.size { total[i] += factor * values[i] }
}

// Maximizes the total of `part`, starting from the last answer.
pub fn RoughSimplex.maximize(edit self, part: [Int]) -> Proposal? {
  if @climb(part) { @exact_answer(part) } else { none }
}

// Pivots until nothing seems to raise the total. Returns false if it gives up.
fn RoughSimplex.climb(edit self, part: [Int]) -> Bool {
  prices = @prices(@basis.map(column => F64(@worth(column, part))))
  for j, edit edge in @edges { edge.profit = F64(part[j]) - product(prices, @columns[j]) }
  var counts = copy @inverse[@basis.size - 1]
  for edit count in counts { count = max(count, 0.0) + nudge * (1.0 + @rng.float()) }

  for _ in 0..max_pivots_per_row * @basis.size {
    unknown = @steepest() else return true
    var direction = in_basis(@inverse, @columns[unknown])
    if @drift(unknown, direction) > max_drift {
      @inverse = @fresh_inverse() else return false
      direction = in_basis(@inverse, @columns[unknown])
    }

    row = first_to_run_out(counts, direction) else return false
    amount = counts[row] / direction[row]
    add_multiple(edit counts, -amount, direction)
    counts[row] = amount
    @pivot(row, unknown, direction)
  }

  false
}

// A slack variable is worth nothing.
fn RoughSimplex.worth(self, column: Size, part: [Int]) -> Int {
  if column < @edges.size { part[column] } else { 0 }
}

// Returns the price of each row at which the basis's columns, with these worths, break even.
fn RoughSimplex.prices(self, worths: [F64]) -> List<F64> {
  @inverse.map(column => math.dot(column, worths))
}

// Returns a column as a mix of the basis's columns.
fn in_basis(inverse: [List<F64>], column: [RoughEntry]) -> List<F64> {
  var mix = List.filled(inverse.size, 0.0)
  for entry in column { add_multiple(edit mix, entry.value, inverse[entry.row]) }
  mix
}

// Returns how far the mix is from making up the column.
fn RoughSimplex.drift(self, column: Size, mix: [F64]) -> F64 {
  var missing = List.filled(@basis.size, 0.0)
  for entry in @columns[column] { missing[entry.row] = entry.value }
  for row, basic in @basis {
    for entry in @columns[basic] { missing[entry.row] -= mix[row] * entry.value }
  }

  math.dot(missing, missing).sqrt()
}

fn RoughSimplex.steepest(self) -> Size? {
  var best: Size? = none, best_slope = 0.0
  for j, edge in @edges {
    if edge.profit * edge.profit.abs() > best_slope * edge.length_squared
        and edge.profit > least_profit
        and not edge.is_basic {
      best = j
      best_slope = edge.profit * edge.profit / edge.length_squared
    }
  }

  best
}

fn first_to_run_out(counts: [F64], direction: [F64]) -> Size? {
  var first: Size? = none, least = F64.infinity()
  for row, rate in direction {
    if rate > least_pivot and counts[row] < least * rate {
      first = row
      least = counts[row] / rate
    }
  }

  first
}

// Solves a row for a new unknown. The edges' lengths are kept up by Goldfarb and Reid's formula.
fn RoughSimplex.pivot(edit self, row: Size, unknown: Size, direction: [F64]) {
  profit = @edges[unknown].profit
  length_squared = 1.0 + math.dot(direction, direction)
  overlaps = @prices(direction)
  eliminate(edit @inverse, row, direction)
  pivot_row = @inverse.map(column => column[row])

  for j, edit edge in @edges {
    var rate = 0.0, overlap = 0.0
    for entry in @columns[j] {
      rate += pivot_row[entry.row] * entry.value
      overlap += overlaps[entry.row] * entry.value
    }

    edge.profit -= rate * profit
    edge.length_squared =
      max(edge.length_squared + rate * (rate * length_squared - 2.0 * overlap), 1.0 + rate * rate)
  }

  @edges[unknown].is_basic = true
  if edit @edges.get(@basis[row]) is some(leaving) {
    rate = 1.0 / direction[row]
    leaving = Edge { profit: -rate * profit, length_squared: rate * rate * length_squared }
  }

  @basis[row] = unknown
}

fn eliminate(edit inverse: [List<F64>], row: Size, direction: [F64]) {
  for edit column in inverse {
    factor = column[row] / direction[row]
    if factor == 0.0 { continue }
    add_multiple(edit column, -factor, direction)
    column[row] = factor
  }
}

// Returns none if the basis has no inverse.
fn RoughSimplex.fresh_inverse(self) -> List<List<F64>>? {
  var inverse = identity(@basis.size), places = List<Size>()
  var free: List<Size> = List.filled_by(@basis.size, row => row)
  for basic in @basis {
    direction = in_basis(inverse, @columns[basic])
    place = free.swap_remove(try free.find_max_by(row => direction[row].abs()))
    if direction[place].abs() < least_pivot { return none }
    eliminate(edit inverse, place, direction)
    places.push(place)
  }

  inverse.map(column => places.map(place => column[place]))
}

// Solves the basis exactly, for its counts and for its prices.
fn RoughSimplex.exact_answer(self, part: [Int]) -> Proposal? {
  // Multiplying by `unit` makes the basis whole.
  unit = F64(@unit)
  var rows = List.filled(@basis.size, List<Term>())
  var columns = List.filled(@basis.size, List<Term>())
  for place, basic in @basis {
    for entry in @columns[basic] {
      factor = try Factor.of(try (entry.value * unit).to_int())
      rows[entry.row].push(Term { unknown: place, factor })
      columns[place].push(Term { unknown: entry.row, factor })
    }
  }

  last_row = @basis.size - 1
  mix = try refinement.solve(rows, List.filled(last_row, 0) + [@unit], totals => {
    in_basis(@inverse, List.filled_by(totals.size, row => RoughEntry {
      row,
      value: totals[row] / unit,
    }))
  })

  worths = @basis.map(column => @worth(column, part) * @unit)
  prices =
    try refinement.solve(columns, worths, totals => @prices(totals.map(total => total / unit)))

  // A proposal's points are the prices times its total of `whole`.
  whole_total = mix.denominator.mul_int(@unit)
  common = gcd(whole_total, prices.denominator)
  (count_scale, point_scale) =
    (divide_exactly(prices.denominator, common), divide_exactly(whole_total, common))
  var counts = List.filled(@edges.size, Integer.from_int(0))
  for place, basic in @basis {
    if basic < counts.size { counts[basic] = mix.numerators[place].mul(count_scale) }
  }

  Proposal { counts, points: prices.numerators[..last_row].map(price => price.mul(point_scale)) }
}
