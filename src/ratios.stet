// Finds the shapes that have to be ordered in a fixed ratio, even if other shapes are free.
import big { Integer }
import ./counting { Counting }
import ./equations { weighted_sum }
import ./fraction { Fraction }
import ./shares { above, lowest_terms }

// Two or more shapes, and the smallest whole numbers in their ratio.
pub data ForcedRatio { shapes: List<Size>, counts: List<Integer> }

// `solutions` has one for each shape, which uses that shape if any does.
pub fn find(counting: Counting, solutions: [List<Integer>]) -> List<ForcedRatio> {
  // How many of each shape each solution has. Most pairs differ here, and need no more solving.
  tallies = List.filled_by(solutions.size, shape => {
    tiles = counting.tiles_of(shape)
    solutions.map(counts => weighted_sum(tiles, counts))
  })

  patterns = tallies.map(tally => lowest_terms(tally))

  var groups = List<List<Size>>()
  for shape, pattern in patterns {
    is_useless = tallies[shape][shape].is_zero()
    if is_useless { continue }
    found = groups.find_where(group => {
      patterns[group[0]] == pattern and forced_share(counting, group[0], shape) is not none
    })

    if found is some(index) { groups[index].push(shape) } else { groups.push([shape]) }
  }

  groups.filter(group => group.size > 1).map(group => ForcedRatio {
    shapes: group,
    counts: lowest_terms(group.map(shape => tallies[shape][group[0]])),
  })
}

// Returns the first shape's share of the two shapes' tiles, if that's the same in every solution.
fn forced_share(counting: Counting, first: Size, second: Size) -> Fraction? {
  claim if result is some(share) {
    every counts: List<Integer> {
      if counting.equations.balance(counts) {
        above(counting.tiles_of(first), counting.tiles_of_either(first, second), counts, share) == 0
      }
    }
  }

  var of_both = match take shares.of(counting.equations, counting.tiles_of_either(first, second)) {
    :unsolvable(_) => panic("neither shape is useless")
    :solvable(solver) => solver
  }

  range = of_both.extremes(counting.tiles_of(first)).range()
  if range.low == range.high { range.low } else { none }
}
