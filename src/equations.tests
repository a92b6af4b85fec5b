fn integers(numbers: [Int]) -> List<Integer> { numbers.map(Integer.from_int) }

fn in_16(count: Int) -> Quotient {
  Quotient { numerator: Integer.from_int(count), denominator: Integer.from_int(16) }
}

// A square, an octagon, and the meeting point of one square with two octagons.
fn squares_and_octagons() -> Equations {
  Equations { row_count: 2, columns: [[4, 0], [0, 8], [-1, -2]] }
}

test "counts have to balance, and can't be negative" {
  expect squares_and_octagons().are_solved_by(integers([1, 1, 4]))
  expect not squares_and_octagons().are_solved_by(integers([1, 2, 4]))
  expect not squares_and_octagons().are_solved_by(integers([-1, -1, -4]))
  expect not squares_and_octagons().are_solved_by(integers([0, 0]))
}

test "points show that at most 8 tiles in 16 are squares" {
  expect squares_and_octagons()
    .are_capped_by(integers([2, -1]), [1, 0, 0], integers([1, 1, 0]), in_16(8))
}

test "no points can show a cap that's too low" (a: i8, b: i8) {
  expect not squares_and_octagons()
    .are_capped_by(integers([a, b]), [1, 0, 0], integers([1, 1, 0]), in_16(7))
}

test "a column's nonzero entries keep their rows" {
  expect nonzero_entries([0, 8, 0, -2]) == [Entry { row: 1, value: 8 }, Entry { row: 3, value: -2 }]
}
