test "a guess that fails its check is followed by the exact answer" {
  // A square, an octagon, and the meeting point of one square with two octagons.
  equations = Equations { row_count: 2, columns: [[4, 0], [0, 8], [-1, -2]] }
  var solver = Solver(equations, [1, 1, 0].map(Integer.from_int), :floats_first)
  var checks = 0
  counts: List<Integer> = solver.maximize([1, 0, 0], proposal => {
    checks += 1
    if checks == 1 { none } else { some(proposal.counts) }
  })

  expect checks == 2 and equations.are_solved_by(counts) and not counts[0].is_zero()
}

fn method_for_size(row_count: Size, unknowns: Size) -> Method {
  method_for_printing(Equations {
    row_count,
    columns: List.filled(unknowns, List.filled(row_count, 0)),
  })
}

test method_for_size {
  100, 2000 => :whole_numbers
  100, 2001 => :floats_first
}
