// The simplex method, in whole numbers. It only proposes answers, and src/shares.stet checks them.
//
// It solves the counting equations, with one more that says `whole` totals 1.
import big { Integer }
import ./equations { Entry, Equations, nonzero_entries }
import ./fraction { divide_exactly }

// The last row has the column's weight in `whole`, which can be of any size.
data Column { entries: List<Entry>, weight: Integer, estimated_weight: F64 }

fn Column.new(corners: [Int], weight: Integer) -> Column {
  Column {
    entries: nonzero_entries(corners),
    weight,
    estimated_weight: weight.to_float() else F64.infinity(),
  }
}

pub type ExactSimplex {
  columns: List<Column>,
  // The column that each row is solved for. A row with none has a slack variable instead.
  basis: List<Size?>,
  // The inverse of the basis, times `scale`. That's the size of its determinant, so all is whole.
  inverse: List<List<Integer>>,
  scale: Integer,
}

// The best counts that were found, and points for each row to show that none are better.
pub data Proposal { counts: List<Integer>, points: List<Integer> }

pub fn ExactSimplex.new(equations: Equations, whole: [Integer]) -> ExactSimplex {
  basis_size = equations.row_count + 1
  var simplex = ExactSimplex {
    columns: List.filled_by(whole.size, j => Column(equations.columns[j], whole[j])),
    basis: List.filled(basis_size, none),
    inverse: List.filled_by(basis_size, i => {
      List.filled_by(basis_size, k => Integer.from_int(if i == k { 1 } else { 0 }))
    }),
    scale: Integer.from_int(1),
  }

  // The counting equations have no slack, so solve each for any column. One that has none follows
  // from the others, and never takes part in a pivot.
  for row in 0..equations.row_count {
    found =
      simplex.columns.find_where(column => not product(simplex.inverse[row], column).is_zero())
    if found is some(column) { simplex.pivot(row, column, simplex.in_basis(column)) }
  }

  // This takes up the last row's slack, if any solution can.
  _ = simplex.maximize(whole.map(weight => weight.sign()))
  simplex
}

fn product(row: [Integer], column: Column) -> Integer {
  var total = row[row.size - 1].mul(column.weight)
  for entry in column.entries { total = total.add(row[entry.row].mul_int(entry.value)) }
  total
}

// Maximizes the total of `part`, starting from the last answer. If no solution has any of `whole`,
// the counts are all zero.
pub fn ExactSimplex.maximize(edit self, part: [Int]) -> Proposal {
  last_row = @basis.size - 1
  start = List.filled_by(@basis.size, row => @basic_column(row))
  loop {
    prices = @prices(part)
    if @profitable(part, prices) is some(column) {
      direction = @in_basis(column)
      @pivot(@first_to_run_out(direction, start), column, direction)
      continue
    }

    var counts = List.filled(@columns.size, Integer.from_int(0))
    for row, basic in @basis {
      if basic is some(column) { counts[column] = @inverse[row][last_row] }
    }

    return Proposal { counts, points: copy prices[..last_row] }
  }
}

fn ExactSimplex.basic_column(self, row: Size) -> Column {
  if @basis[row] is some(column) { @columns[column] } else { @slack_column(row) }
}

fn ExactSimplex.slack_column(self, row: Size) -> Column {
  if row == @basis.size - 1 { return Column([], Integer.from_int(1)) }
  Column(List.filled(row, 0) + [1], Integer.from_int(0))
}

// Returns a column as a mix of the basis's columns.
fn ExactSimplex.in_basis(self, column: Size) -> List<Integer> {
  @inverse.map(row => product(row, @columns[column]))
}

// Returns the price of each row at which the basis's columns break even.
fn ExactSimplex.prices(self, part: [Int]) -> List<Integer> {
  var prices = List.filled(@basis.size, Integer.from_int(0))
  for row, basic in @basis {
    if basic is some(column) and part[column] != 0 {
      for k, value in @inverse[row] { prices[k] = prices[k].add(value.mul_int(part[column])) }
    }
  }

  prices
}

// Returns a column that would raise the total. An estimate finds one far sooner, but only exact
// arithmetic can say that it would, or that none would.
fn ExactSimplex.profitable(self, part: [Int], prices: [Integer]) -> Size? {
  if @most_promising(part, prices) is some(guess) and @is_profitable(guess, part, prices) {
    return guess
  }

  for column in 0..@columns.size {
    if @is_profitable(column, part, prices) { return column }
  }

  none
}

fn ExactSimplex.is_profitable(self, column: Size, part: [Int], prices: [Integer]) -> Bool {
  @scale.mul_int(part[column]).compare(product(prices, @columns[column])) > 0
}

// Returns the column whose estimated profit is highest, as the one to try first.
fn ExactSimplex.most_promising(self, part: [Int], prices: [Integer]) -> Size? {
  var estimates = List<F64>()
  for price in prices { estimates.push(try price.divide_to_float(@scale)) }

  var best: Size? = none, best_profit = 0.0
  for j, column in @columns {
    var profit = F64(part[j])
    for entry in column.entries { profit -= estimates[entry.row] * F64(entry.value) }
    profit -= estimates[estimates.size - 1] * column.estimated_weight
    if profit > best_profit {
      best = j
      best_profit = profit
    }
  }

  best
}

// Returns the row whose count first falls to zero in this direction. Nearly all counts are zero
// already, so ties are the rule. They're broken as if a vanishing amount of each column in `start`
// had been added, which keeps the method from cycling.
fn ExactSimplex.first_to_run_out(self, direction: [Integer], start: [Column]) -> Size {
  var rows: List<Size> = List.filled_by(@basis.size, row => row)
  rows.retain(row => direction[row].sign() > 0)
  rows = @least_ratios(rows, direction, @slack_column(@basis.size - 1))
  for column in start {
    if rows.size > 1 { rows = @least_ratios(rows, direction, column) }
  }

  rows.first() else panic("a share has a limit")
}

// Returns the rows where the column is least in proportion to the direction.
fn ExactSimplex.least_ratios(
  self,
  rows: [Size],
  direction: [Integer],
  column: Column,
) -> List<Size> {
  var tied = List<Size>(), least = Integer.from_int(0)
  for row in rows {
    value = product(@inverse[row], column)
    order = if tied.first() is some(best) {
      value.mul(direction[best]).compare(least.mul(direction[row]))
    } else {
      -1
    }

    if order < 0 {
      tied.clear()
      least = value
    }

    if order <= 0 { tied.push(row) }
  }

  tied
}

// Solves a row for a new column, by Bareiss's method, whose divisions are exact.
fn ExactSimplex.pivot(edit self, row: Size, column: Size, direction: [Integer]) {
  if direction[row].sign() < 0 {
    for edit value in @inverse[row] { value = value.neg() }
  }

  scale = direction[row].abs()
  pivot_row = copy @inverse[row]
  for i in 0..@inverse.size {
    if i == row { continue }
    for k, edit value in @inverse[i] {
      if value.is_zero() and (pivot_row[k].is_zero() or direction[i].is_zero()) { continue }
      value = divide_exactly(value.mul(scale).sub(pivot_row[k].mul(direction[i])), @scale)
    }
  }

  @basis[row] = column
  @scale = scale
}
