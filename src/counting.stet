// Sets up the counting equations for a catalog, and draws conclusions from them.
import big { Integer }
import ./catalog { Catalog, Face, Kind, mirror_image_has_same_corners }
import ./equations { Equations, dot, value_at, values_of, weighted_sum }
import ./floors { Floor, Tile, cover_no_floor }
import ./meetings {
  Meeting, Scale, are_complete, are_different_sorts, are_more_than, are_real, find,
}
import ./ratios { ForcedRatio }
import ./sentences {
  bounds_points, bounds_tiles, is_forced_ratio, is_never_met, is_never_shown, is_of_sort, score,
  scores_rule_out, shows_face,
}
import ./shares { Extremes, Range, Shares, lowest_terms }
import ./solver
import ./sorts { TooManySorts }
import ./sums { sum_by_classes }
import ./tiles { Laid, corners_with, is_on_offer, is_own_mirror_image, is_way }
import ./ways

part proofs/counting, proofs/verdict

// The unknowns are the number of tiles of each face, and then the number of each meeting point.
pub type Counting {
  pub readonly catalog: Catalog,
  pub readonly scale: Scale,
  pub readonly meetings: List<Meeting>,
  pub readonly equations: Equations,
}
  claim @scale.kinds == @catalog.kinds
  claim @equations.columns.size == @catalog.faces.size + @meetings.size
  claim are_real(@catalog.kinds, @meetings) and are_complete(@catalog.kinds, @meetings)
  claim are_different_sorts(@meetings)
  claim @meetings.size <= 1_000_000
  claim are_counting_equations(@catalog, @meetings, @equations)

// A tile supplies each of its corners, counted around the whole shape as it was written. A meeting
// point uses up each of its own.
pub spec fn are_counting_equations(
  catalog: Catalog,
  meetings: [Meeting],
  equations: Equations,
) -> Bool {
  opaque
  equations.row_count == catalog.kinds.size
    and equations.columns.size == catalog.faces.size + meetings.size
    and every k, kind in catalog.kinds {
      every j, face in catalog.faces {
        equations.columns[j][k]
          == corners_with(catalog.shapes[face.shape], face.is_flipped, kind.wedge)
      }
        and every j, meeting in meetings {
          equations.columns[catalog.faces.size + j][k] == -meeting.kinds.count(each => each == k)
        }
    }
}

pub fn Counting.new(take catalog: Catalog) -> Counting {
  claim if succeeds { result.catalog == catalog }
  claim if fails TooManySorts(_) { are_more_than(catalog.kinds, 1_000_000) }

  kinds = catalog.kinds
  scale = Scale(kinds)
  meetings = find(scale)
  supplied = catalog.faces.map(face => kinds.map(kind => corners_on(face, kind)))
  used = meetings.map(
    meeting => List.filled_by(kinds.size, kind => -meeting.kinds.count(each => each == kind))
  )
  equations = Equations { row_count: kinds.size, columns: supplied + used }
  Counting { catalog, scale, meetings, equations }
}

fn corners_on(face: Face, kind: Kind) -> Int {
  face.symmetry * kind.corners.count(corner => corner.face == face)
}

// Returns 1 for each unknown that counts a chosen face, and 0 for the rest.
fn Counting.faces_where(self, is_chosen: fn(Face) -> Bool) -> List<Int> {
  @catalog.faces.map(face => if is_chosen(face) { 1 } else { 0 }) + List.filled(@meetings.size, 0)
}

pub fn Counting.all_tiles(self) -> List<Int> {
  claim result == @tile_weights()

  @faces_where(_ => true)
}

pub fn Counting.tiles_of(self, shape: Int) -> List<Int> {
  claim result == @shape_weights(shape)

  @faces_where(face => face.shape == shape)
}

pub fn Counting.tiles_of_either(self, first: Int, second: Int) -> List<Int> {
  claim result.size == @equations.columns.size
  claim if first != second {
    every j in 0..result.size {
      result[j] == @shape_weights(first)[j] + @shape_weights(second)[j]
    }
  }

  @faces_where(face => face.shape == first or face.shape == second)
}

pub fn Counting.all_meetings(self) -> List<Int> {
  claim result == @meeting_weights()

  List.filled(@catalog.faces.size, 0) + List.filled(@meetings.size, 1)
}

// Returns 1 for one unknown, and 0 for the rest.
pub fn Counting.only(self, unknown: Int) -> List<Int> {
  claim result == @unit_weights(unknown)

  List.filled_by(@equations.columns.size, j => if j == unknown { 1 } else { 0 })
}

// The claims have weights of their own, so that a slip in those above can't change what they say.
pub spec fn Counting.tile_weights(self) -> [Int] {
  range_list(0, @equations.columns.size).map(j => Int(j < @catalog.faces.size))
}

pub spec fn Counting.shape_weights(self, shape: Int) -> [Int] {
  range_list(0, @equations.columns.size)
    .map(j => Int(@catalog.faces.get(j) is some(face) and face.shape == shape))
}

pub spec fn Counting.meeting_weights(self) -> [Int] {
  range_list(0, @equations.columns.size).map(j => Int(j >= @catalog.faces.size))
}

pub spec fn Counting.unit_weights(self, unknown: Int) -> [Int] {
  range_list(0, @equations.columns.size).map(j => Int(j == unknown))
}

// There's no case for "can cover a floor", since counting can't show that.
pub type Verdict =
  | ruled_out(points: List<Integer>)  // for each kind of corner, to show why
  | not_ruled_out(Proportions)

pub data Proportions {
  shapes: List<Range>,  // each shape's share of the tiles
  useless_faces: List<Face>,
  ratios: List<ForcedRatio>,
  example: List<Integer>,  // one solution, which has every shape that isn't useless
}

// All that the report's sentences rely on.
pub spec fn Verdict.is_true_of(self, counting: Counting) -> Bool {
  match self {
    :ruled_out(points) =>
      cover_no_floor(counting.catalog.shapes) and scores_rule_out(counting.catalog, points)
    :not_ruled_out(proportions) => proportions.are_true_of(counting)
  }
}

pub spec fn Proportions.are_true_of(self, counting: Counting) -> Bool {
  catalog = counting.catalog
  @shapes.size == catalog.shapes.size
    and every shape, range in @shapes {
      bounds_tiles(catalog.shapes, shape, range)
        and range.is_exact(
          counting.equations,
          counting.shape_weights(shape),
          counting.tile_weights(),
        )
    }
    and every face in @useless_faces {
      catalog.faces.has(face) and is_never_shown(catalog.shapes, face)
    }
    and every ratio in @ratios { is_forced_ratio(catalog.shapes, ratio.shapes, ratio.counts) }
    and ratios.are_all(counting, @ratios)
}

pub fn Counting.verdict(self) -> Verdict {
  claim result.is_true_of(self)
  claim if result is :ruled_out(_) { shares.has_none(@equations, @tile_weights()) }
  claim if result is :not_ruled_out(proportions) { @equations.balance(proportions.example) }

  // Every face that no solution has is named, and no other.
  claim if result is :not_ruled_out(proportions) {
    every j, face in @catalog.faces {
      proportions.useless_faces.has(face) == shares.has_none(@equations, @unit_weights(j))
    }
  }

  method = solver.method_for_printing(@equations)
  var of_tiles = match take shares.of(@equations, @all_tiles(), method) {
    :unsolvable(points) => {
      proof no_solution_no_floor(self)
      proof points_are_scores(self, points)
      return :ruled_out(points)
    }
    :solvable(solvable) => solvable
  }

  var shapes = List<Range>(), solutions = List<List<Integer>>()
  for shape in 0..@catalog.shapes.size {
    invariant shapes.size == shape and every done, range in shapes {
      range.is_exact(@equations, @shape_weights(done), @tile_weights())
    }

    invariant solutions.size == shape
      and every done, solution in solutions { ratios.is_solution_for(self, done, solution) }

    extremes = of_tiles.extremes(@tiles_of(shape))
    proof ratios.greatest_uses_shape(self, shape, extremes)
    shapes.push(extremes.range())
    solutions.push(extremes.greatest.counts)
  }

  prove every shape, range in shapes { bounds_tiles(@catalog.shapes, shape, range) } by {
    range_bounds_tiles(self, shape, range)
  }

  :not_ruled_out(Proportions {
    useless_faces: @useless_faces(edit of_tiles),
    shapes,
    ratios: ratios.find(self, solutions),
    example: @example(solutions),
  })
}

fn Counting.useless_faces(self, edit of_tiles: Shares) -> List<Face> {
  proved require of_tiles.equations == @equations and values_of(of_tiles.whole) == @tile_weights()
  claim every face in result {
    @catalog.faces.has(face) and is_never_shown(@catalog.shapes, face)
  }

  claim every j, face in @catalog.faces {
    result.has(face) == shares.has_none(@equations, @unit_weights(j))
  }

  var useless = List<Face>()
  for j, face in @catalog.faces {
    invariant of_tiles.equations == @equations and values_of(of_tiles.whole) == @tile_weights()
    invariant every found in useless {
      @catalog.faces.has(found) and is_never_shown(@catalog.shapes, found)
    }

    invariant every i, other in @catalog.faces {
      useless.has(other) == (i < j and shares.has_none(@equations, @unit_weights(i)))
    }

    extremes = of_tiles.extremes(@only(j))
    prove extremes.greatest.share.is_zero() == shares.has_none(@equations, @unit_weights(j)) by {
      zero_share_is_none(self, j, extremes)
    }

    if extremes.greatest.share.is_zero() {
      proof no_solution_no_face(self, j)
      useless.push(face)
    }
  }

  useless
}

// Returns each meeting point's share of them all, or none if no solution has any.
pub fn Counting.meeting_shares(self) -> List<Range>? {
  claim if result is none { shares.has_none(@equations, @meeting_weights()) }
  claim if result is some(ranges) {
    ranges.size == @meetings.size and every index, range in ranges {
      range.is_exact(@equations, @unit_weights(@catalog.faces.size + index), @meeting_weights())
    }
  }

  claim if result is none {
    every meeting in @meetings { is_never_met(@catalog, meeting) }
  }

  claim if result is some(ranges) {
    every index, meeting in @meetings {
      index < ranges.size and bounds_points(@catalog, meeting, ranges[index])
    }
  }

  var of_meetings = match take shares.of(@equations, @all_meetings()) {
    :unsolvable(_) => {
      proof no_solution_no_points(self)
      return none
    }
    :solvable(solvable) => solvable
  }

  var ranges = List<Range>()
  for index in 0..@meetings.size {
    invariant ranges.size == index and every done, range in ranges {
      range.is_exact(@equations, @unit_weights(@catalog.faces.size + done), @meeting_weights())
    }

    ranges.push(of_meetings.extremes(@only(@catalog.faces.size + index)).range())
  }

  prove every index, range in ranges { bounds_points(@catalog, @meetings[index], range) } by {
    range_bounds_points(self, index, range)
  }

  ranges
}

// Adds up a solution for each shape that's still missing, which keeps the numbers small.
fn Counting.example(self, solutions: [List<Integer>]) -> List<Integer> {
  claim @equations.balance(result)

  var total = List.filled(@equations.columns.size, Integer.from_int(0))
  for shape, solution in solutions {
    tiles = @tiles_of(shape)
    if weighted_sum(tiles, total).is_zero() and not weighted_sum(tiles, solution).is_zero() {
      for j, count in lowest_terms(solution) { total[j] = total[j].add(count) }
    }
  }

  example = lowest_terms(total)
  if not @equations.are_solved_by(example) { panic("solutions add up to a solution") }
  example
}

// Returns the positions of a shape's corners that are at no meeting point, whichever way up it
// lies.
pub fn Counting.stranded_corners(self, shape: Int) -> List<Size> {
  claim every position in result { not @has_placed(shape, position, @catalog.kinds.size) }

  var stranded = Set<Size>(), placed = Set<Size>()
  for index, kind in @catalog.kinds {
    is_placed = @meetings.any(meeting => meeting.kinds.has(index))
    for done, corner in kind.corners {
      invariant every position: Size {
        if @has_placed(shape, position, index) { placed.has(position) }
      }

      invariant every other in kind.corners[..done] {
        if is_placed and other.face.shape == shape { placed.has(other.position) }
      }

      if corner.face.shape != shape { continue }
      if is_placed { placed.add(corner.position) } else { stranded.add(corner.position) }
    }
  }

  stranded.difference(placed).keys().sorted()
}

// Some meeting point has this corner, as one of the first `kind_count` kinds.
pub spec fn Counting.has_placed(self, shape: Int, position: Int, kind_count: Int) -> Bool {
  any index, kind in @catalog.kinds {
    index < kind_count
      and @meetings.any(meeting => meeting.kinds.has(index))
      and kind.corners.any(corner => corner.face.shape == shape and corner.position == position)
  }
}
