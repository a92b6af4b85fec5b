// Finds the shapes that have to be ordered in a fixed ratio, even if other shapes are free.
import big { Integer }
import ./counting { Counting, floor_is_a_solution, solution_counts_shape }
import ./equations { dot, value_at, weighted_sum }
import ./floors { Floor }
import ./fraction { Fraction }
import ./sentences { is_forced_ratio }
import ./shares { Extremes, Range, lowest_terms }

part proofs/ratios

// Two or more shapes, and the smallest whole numbers in their ratio.
pub data ForcedRatio { shapes: List<Size>, counts: List<Integer> }

pub spec fn tiles_in(counting: Counting, shape: Int, solution: [Integer]) -> Int {
  opaque
  dot(counting.shape_weights(shape), solution)
}

pub spec fn is_used(counting: Counting, shape: Int) -> Bool {
  opaque
  not shares.has_none(counting.equations, counting.shape_weights(shape))
}

// The two shapes are in the same ratio in every solution.
pub spec fn are_tied(counting: Counting, a: Int, b: Int) -> Bool {
  opaque
  every x: List<Integer> {
    every y: List<Integer> {
      if counting.equations.balance(x) and counting.equations.balance(y) {
        tiles_in(counting, a, x) * tiles_in(counting, b, y)
          == tiles_in(counting, b, x) * tiles_in(counting, a, y)
      }
    }
  }
}

// Any two shapes that are tied are in a ratio together, unless one is useless.
pub spec fn are_all(counting: Counting, found: [ForcedRatio]) -> Bool {
  opaque
  every a in 0..counting.catalog.shapes.size {
    every b in 0..counting.catalog.shapes.size {
      if a != b and is_used(counting, a) and is_used(counting, b) and are_tied(counting, a, b) {
        any ratio in found { ratio.shapes.has(a) and ratio.shapes.has(b) }
      }
    }
  }
}

// It's a solution, and it uses the shape if any does.
pub spec fn is_solution_for(counting: Counting, shape: Int, solution: [Integer]) -> Bool {
  counting.equations.balance(solution)
    and (tiles_in(counting, shape, solution) != 0) == is_used(counting, shape)
}

pub spec fn are_solutions(counting: Counting, solutions: [List<Integer>]) -> Bool {
  solutions.size == counting.catalog.shapes.size
    and every shape, solution in solutions { is_solution_for(counting, shape, solution) }
}

pub fn find(counting: Counting, solutions: [List<Integer>]) -> List<ForcedRatio> {
  proved require are_solutions(counting, solutions)
  claim every ratio in result {
    is_forced_ratio(counting.catalog.shapes, ratio.shapes, ratio.counts)
  }

  claim are_all(counting, result)

  tallies = List.filled_by(solutions.size, shape => tally(counting, shape, solutions))
  prove every shape, counts in tallies { is_tally(counting, shape, solutions, counts) }
  groups = tied_groups(counting, tallies)
  proof tied_shapes_share_a_group(counting, groups)

  var found = List<ForcedRatio>()
  for done, group in groups {
    invariant every earlier in groups[..done] {
      earlier.size <= 1 or any ratio in found { ratio.shapes == earlier }
    }

    if group.size > 1 {
      counts = lowest_terms(group.map(shape => tallies[shape][group[0]]))
      proof one_solution_has_the_ratio(counting, solutions[group[0]], group, counts)
      found.push(ForcedRatio { shapes: group, counts })
    }
  }

  found
}

// Returns how many of the shape each solution has.
fn tally(counting: Counting, shape: Size, solutions: [List<Integer>]) -> List<Integer> {
  claim is_tally(counting, shape, solutions, result)

  tiles = counting.tiles_of(shape)
  solutions.map(counts => weighted_sum(tiles, counts))
}

// Puts each shape that isn't useless in a group with those that it's tied to.
fn tied_groups(counting: Counting, tallies: [List<Integer>]) -> List<List<Size>> {
  proved require are_tallies(counting, tallies)
  claim are_groups(counting, result, tallies.size)

  var groups = List<List<Size>>()
  for shape in 0..tallies.size {
    is_useless = tallies[shape][shape].is_zero()
    if is_useless { continue }

    found = groups.find_where(group => is_forced(counting, tallies, group[0], shape))
    if found is some(index) { groups[index].push(shape) } else { groups.push([shape]) }
  }

  groups
}

// Compares the pair of numbers at each index with the pair at `base`.
fn are_proportional(a: [Integer], b: [Integer], base: Size) -> Bool {
  require a.size == b.size, base < a.size
  claim result == every i in 0..a.size {
    a[i].value() * b[base].value() == b[i].value() * a[base].value()
  }

  for i in 0..a.size {
    if a[i].mul(b[base]).compare(b[i].mul(a[base])) != 0 { return false }
  }

  true
}

// Solves for the first shape's share of the two shapes' tiles, to see if that can vary.
fn is_forced(counting: Counting, tallies: [List<Integer>], first: Size, second: Size) -> Bool {
  proved require first != second, are_tallies(counting, tallies)
  claim result == are_tied(counting, first, second)

  // Most pairs differ in the solutions at hand, and need no more solving.
  if not are_proportional(tallies[first], tallies[second], first) { return false }

  both = counting.tiles_of_either(first, second)
  var of_both = match take shares.of(counting.equations, both) {
    :unsolvable(_) => panic("neither shape is useless")
    :solvable(solver) => solver
  }

  extremes = of_both.extremes(counting.tiles_of(first))
  proof one_share_is_a_tie(counting, first, second, both, extremes)
  not extremes.least.share.is_below(extremes.greatest.share)
}
