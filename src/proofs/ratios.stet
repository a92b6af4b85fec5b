// Why each ratio holds on every floor, and why none is missed.
part of ratios

spec fn is_tally(
  counting: Counting,
  shape: Int,
  solutions: [List<Integer>],
  counts: [Integer],
) -> Bool {
  counts.size == solutions.size
    and every i, solution in solutions { counts[i].value() == tiles_in(counting, shape, solution) }
}

spec fn are_tallies(counting: Counting, tallies: [List<Integer>]) -> Bool {
  any solutions: List<List<Integer>> {
    are_solutions(counting, solutions)
      and tallies.size == solutions.size
      and every shape, counts in tallies { is_tally(counting, shape, solutions, counts) }
  }
}

spec fn is_group(counting: Counting, group: [Size], count: Int) -> Bool {
  group.size > 0 and group.all_distinct(shape => shape) and every shape in group {
    0 <= shape < count
      and is_used(counting, shape)
      and (shape == group[0] or are_tied(counting, group[0], shape))
  }
}

// Each of the first `count` shapes that's used is in a group, and no two groups' leaders are tied.
spec fn are_groups(counting: Counting, groups: [List<Size>], count: Int) -> Bool {
  every group in groups { is_group(counting, group, count) }
    and every shape in 0..count {
      not is_used(counting, shape) or any group in groups { group.has(shape) }
    }
    and every j in 0..groups.size {
      every i in 0..j { not are_tied(counting, groups[i][0], groups[j][0]) }
    }
}

pub proof fn tiles_are_not_negative(counting: Counting, shape: Int, solution: [Integer]) {
  require counting.equations.balance(solution)
  claim tiles_in(counting, shape, solution) >= 0
}

// The solution with the shape's greatest share has the shape, if any does.
pub proof fn greatest_uses_shape(counting: Counting, shape: Int, extremes: Extremes) {
  require Range { low: extremes.least.share, high: extremes.greatest.share }.bounds(
    counting.equations,
    counting.shape_weights(shape),
    counting.tile_weights(),
  )
  require shares.is_reached(
    counting.equations,
    counting.shape_weights(shape),
    counting.tile_weights(),
    extremes.greatest,
  )
  claim is_solution_for(counting, shape, extremes.greatest.counts)

  tiles_are_not_negative(counting, shape, extremes.greatest.counts)
  prove (tiles_in(counting, shape, extremes.greatest.counts) == 0)
    == (extremes.greatest.share.numerator.value() == 0)
}

proof fn both_is_the_sum(counting: Counting, a: Int, b: Int, both: [Int], solution: [Integer]) {
  require both.size == counting.equations.columns.size
  require every j in 0..both.size {
    both[j] == counting.shape_weights(a)[j] + counting.shape_weights(b)[j]
  }

  claim dot(both, solution) == tiles_in(counting, a, solution) + tiles_in(counting, b, solution)

  prove every j in 0..both.size {
    both[j] * value_at(solution, j)
      == counting.shape_weights(a)[j] * value_at(solution, j)
        + counting.shape_weights(b)[j] * value_at(solution, j)
  }
}

proof fn shares_keep_their_order(
  part: Int,
  whole: Int,
  low: Fraction,
  other_part: Int,
  other_whole: Int,
  high: Fraction,
) {
  require whole > 0, low.denominator.value() * part == low.numerator.value() * whole
  require other_whole > 0,
    high.denominator.value() * other_part == high.numerator.value() * other_whole
  require low.numerator.value() * high.denominator.value()
    < high.numerator.value() * low.denominator.value()
  claim part * other_whole < other_part * whole
}

proof fn one_share_is_a_tie(counting: Counting, a: Int, b: Int, both: [Int], extremes: Extremes) {
  require both.size == counting.equations.columns.size
  require every j in 0..both.size {
    both[j] == counting.shape_weights(a)[j] + counting.shape_weights(b)[j]
  }

  require Range { low: extremes.least.share, high: extremes.greatest.share }.bounds(
    counting.equations,
    counting.shape_weights(a),
    both,
  )
  require shares.is_reached(counting.equations, counting.shape_weights(a), both, extremes.least)
  require shares.is_reached(counting.equations, counting.shape_weights(a), both, extremes.greatest)
  claim are_tied(counting, a, b)
    == (extremes.greatest.share.numerator.value() * extremes.least.share.denominator.value()
      <= extremes.least.share.numerator.value() * extremes.greatest.share.denominator.value())

  (low, high) = (extremes.least.share, extremes.greatest.share)
  if high.numerator.value() * low.denominator.value()
      <= low.numerator.value() * high.denominator.value() {
    prove every x: List<Integer> {
      if counting.equations.balance(x) {
        tiles_in(counting, a, x) * low.denominator.value()
          == low.numerator.value() * (tiles_in(counting, a, x) + tiles_in(counting, b, x))
      }
    } by {
      both_is_the_sum(counting, a, b, both, x)
      tiles_are_not_negative(counting, a, x)
    }
  } else {
    (x, y) = (extremes.least.counts, extremes.greatest.counts)
    both_is_the_sum(counting, a, b, both, x)
    both_is_the_sum(counting, a, b, both, y)
    shares_keep_their_order(
      tiles_in(counting, a, x),
      dot(both, x),
      low,
      tiles_in(counting, a, y),
      dot(both, y),
      high,
    )
  }
}

proof fn ties_go_both_ways(counting: Counting, a: Int, b: Int) {
  claim are_tied(counting, a, b) == are_tied(counting, b, a)
}

proof fn ties_join(counting: Counting, a: Int, middle: Int, b: Int) {
  require are_tied(counting, a, middle), are_tied(counting, middle, b), is_used(counting, middle)
  claim are_tied(counting, a, b)

  prove every z: List<Integer> {
    if counting.equations.balance(z) and tiles_in(counting, middle, z) > 0 {
      are_tied(counting, a, b)
    }
  } by {
    prove every x: List<Integer> {
      if counting.equations.balance(x) {
        tiles_in(counting, a, x) * tiles_in(counting, middle, z)
            == tiles_in(counting, middle, x) * tiles_in(counting, a, z)
          and tiles_in(counting, b, x) * tiles_in(counting, middle, z)
            == tiles_in(counting, middle, x) * tiles_in(counting, b, z)
      }
    }
  }
}

proof fn leaders_are_tied(counting: Counting, group: [Size], a: Int, other: [Size], b: Int) {
  require is_group(counting, group, counting.catalog.shapes.size),
    is_group(counting, other, counting.catalog.shapes.size)
  require group.has(a), other.has(b), are_tied(counting, a, b)
  claim are_tied(counting, group[0], other[0]) and are_tied(counting, other[0], group[0])

  if a != group[0] { ties_join(counting, group[0], a, b) }
  ties_go_both_ways(counting, other[0], b)

  // The chain runs from one leader, through a and b, to the other.
  if b != other[0] { ties_join(counting, group[0], b, other[0]) }
}

proof fn tied_shapes_share_a_group(counting: Counting, groups: [List<Size>]) {
  require are_groups(counting, groups, counting.catalog.shapes.size)
  claim every a in 0..counting.catalog.shapes.size {
    every b in 0..counting.catalog.shapes.size {
      if is_used(counting, a) and is_used(counting, b) and are_tied(counting, a, b) {
        any group in groups { group.has(a) and group.has(b) }
      }
    }
  } by {
    i = groups.find_where(group => group.has(a)) else 0
    j = groups.find_where(group => group.has(b)) else 0
    leaders_are_tied(counting, groups[i], a, groups[j], b)
    prove i == j  // No two groups have tied leaders.
  }
}

proof fn tied_shape_is_present(counting: Counting, solution: [Integer], a: Int, b: Int) {
  require is_solution_for(counting, a, solution),
    is_used(counting, a),
    is_used(counting, b),
    a == b or are_tied(counting, a, b)
  require solution.size <= 1 << 48
  claim tiles_in(counting, b, solution) > 0

  tiles_are_not_negative(counting, b, solution)
  prove any y: List<Integer> {
    counting.equations.balance(y) and tiles_in(counting, b, y) > 0
  }
}

proof fn floor_keeps_tie(counting: Counting, solution: [Integer], floor: Floor, a: Int, b: Int) {
  require counting.equations.balance(solution),
    floor.is_made_of(counting.catalog.shapes),
    a == b or are_tied(counting, a, b)
  claim floor.count(a) * tiles_in(counting, b, solution)
    == floor.count(b) * tiles_in(counting, a, solution)

  floor_is_a_solution(counting, floor)
  solution_counts_shape(counting, floor, a)
  solution_counts_shape(counting, floor, b)  // So the tie applies to the floor's own counts.
  prove tiles_in(counting, a, counting.counts_in(floor)) == floor.count(a)
  prove tiles_in(counting, b, counting.counts_in(floor)) == floor.count(b)
}

proof fn one_solution_has_the_ratio(
  counting: Counting,
  solution: [Integer],
  group: [Size],
  counts: [Integer],
) {
  require is_group(counting, group, counting.catalog.shapes.size),
    is_solution_for(counting, group[0], solution)
  require group.size > 1, counts.size == group.size
  require any factor: Integer {
    factor.value() > 0 and every i, shape in group {
      tiles_in(counting, shape, solution) == counts[i].value() * factor.value()
    }
  }

  claim is_forced_ratio(counting.catalog.shapes, group, counts)

  prove every i, shape in group { counts[i].value() > 0 } by {
    tied_shape_is_present(counting, solution, group[0], shape)
  }

  prove every floor: Floor {
    if floor.is_made_of(counting.catalog.shapes) {
      every i, shape in group {
        floor.count(group[0]) * counts[i].value() == floor.count(shape) * counts[0].value()
      }
    }
  } by {
    prove every i, shape in group {
      floor.count(group[0]) * counts[i].value() == floor.count(shape) * counts[0].value()
    } by {
      floor_keeps_tie(counting, solution, floor, group[0], shape)
    }
  }
}
