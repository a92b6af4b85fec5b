fn range_text(equations: Equations, part: [Int], whole: [Int]) -> Text {
  match take of(equations, whole, each(Method.all)) {
    :unsolvable(points) => "unsolvable {points}"
    :solvable(found) => {
      var shares = found
      range = shares.extremes(part).range()
      "{range.low} to {range.high}"
    }
  }
}

test "a square and an octagon" {
  // The last two columns are the meeting points 4.8.8 and 4.4.4.4.
  equations = Equations { row_count: 2, columns: [[4, 0], [0, 8], [-1, -2], [-4, 0]] }
  expect range_text(equations, [1, 0, 0, 0], [1, 1, 0, 0]) == "1/2 to 1"
  expect range_text(equations, [0, 0, 0, 1], [0, 0, 1, 1]) == "0 to 1"
}

test "a tile whose corners can't be used in equal numbers" {
  equations = Equations { row_count: 2, columns: [[1, 1], [-1, -2]] }
  expect range_text(equations, [1, 0], [1, 0]) == "unsolvable [2, -1]"
}

test "an equation that follows from the others does no harm" {
  equations = Equations { row_count: 3, columns: [[1, 1, 0], [0, 0, 3], [-1, -1, -1]] }
  expect range_text(equations, [1, 0, 0], [1, 1, 0]) == "3/4 to 3/4"
}

type Count = Int where 0 <= it <= 3
type Columns = List<[Count; 4]> where it.size <= 8

// Each answer is checked as it's given, so this passes unless the solver is wrong or never ends.
test "the solver's answers pass their checks" (tiles: Columns, meetings: Columns) {
  columns = tiles.map(tile => tile.map(count => Int(count)))
    + meetings.map(meeting => meeting.map(count => -count))
  whole = List.filled_by(columns.size, j => if j < tiles.size { 1 } else { 0 })
  :solvable(found) = of(Equations { row_count: 4, columns }, whole, each(Method.all)) else return
  var shares = found
  for tile in 0..tiles.size {
    range =
      shares.extremes(List.filled_by(columns.size, j => if j == tile { 1 } else { 0 })).range()
    expect not range.high.is_below(range.low) and not Fraction.of(1).is_below(range.high)
  }
}

type Scale = Int where 0 <= it <= 60
type WildColumns = List<[(Count, Scale); 3]> where it.size <= 6

// Floats often give up on these, or guess wrong.
test "both methods give the same shares, however far apart the numbers are" (
  tiles: WildColumns,
  meetings: WildColumns,
) {
  columns = tiles.map(tile => tile.map(((count, scale)) => count << scale))
    + meetings.map(meeting => meeting.map(((count, scale)) => -(count << scale)))
  equations = Equations { row_count: 3, columns }
  whole = List.filled_by(columns.size, j => Int(j < tiles.size))
  ranges: List<Range?> = Method.all.map(method => {
    :solvable(found) = of(equations, whole, method) else return none
    var shares = found
    shares.extremes(List.filled_by(columns.size, j => Int(j == 0))).range()
  })

  expect ranges[0] == ranges[1]
}

test "a difference that's too small for floats is still found" {
  // The two meeting points use nearly the same mix of the two tiles' corners.
  large = 1 << 60
  uses: List<List<Int>> = [[-large, -large], [-large, -large - 1]]
  equations = Equations { row_count: 2, columns: [[1, 0], [0, 1]] + each(uses, uses.reversed()) }
  expect range_text(equations, [1, 0, 0, 0], [1, 1, 0, 0]) == "{large}/{2 * large + 1} to 1/2"
}

test "weights may be too far apart for an Int, or for a float" {
  equations = Equations { row_count: 2, columns: [[4, 0], [0, 8], [-1, -2], [-4, 0]] }
  (zero, one) = (Integer.from_int(0), Integer.from_int(1))
  heavy = Integer.from_int(10).pow(each(0, 3, 30, 400))
  var shares = by_weight(equations, [one, heavy, zero, zero])
  each_in_pairs = Fraction(one, heavy.add(one))
  expect shares.extremes([1, 0, 0, 0]).range() == Range { low: each_in_pairs, high: Fraction.of(1) }
  expect shares.extremes([0, 1, 0, 0]).range() == Range { low: Fraction.of(0), high: each_in_pairs }
}
