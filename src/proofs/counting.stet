// Why every floor solves the counting equations, so that what holds for solutions holds for floors.
part of counting

// The unknown that counts this tile.
pub spec fn Counting.face_for(self, tile: Tile) -> Int {
  opaque

  claim if tile.is_allowed(@catalog.shapes) {
    0 <= result < @catalog.faces.size and every j, face in @catalog.faces {
      (j == result) == shows_face(@catalog.shapes, tile, face)
    }
  }

  @catalog.faces.find_where(face => shows_face(@catalog.shapes, tile, face)) else 0
}

spec fn Counting.meeting_for(self, point: [Laid]) -> Int {
  @meetings.find_where(meeting => is_of_sort(@catalog, point, meeting)) else 0
}

proof fn point_has_one_meeting(counting: Counting, point: [Laid]) {
  require is_way(counting.catalog.shapes, point), point.size <= 1 << 48
  claim 0 <= counting.meeting_for(point) < counting.meetings.size
  claim every j, meeting in counting.meetings {
    (j == counting.meeting_for(point)) == is_of_sort(counting.catalog, point, meeting)
  }

  ways.way_has_ring(counting.catalog, point)
  ring = ways.ring_of(counting.catalog, point)

  found = counting.meetings[counting.meeting_for(point)]
  prove every meeting in counting.meetings {
    if is_permutation(ring, meeting.kinds) { meeting.kinds == found.kinds }
  } by {
    prove is_permutation(meeting.kinds, found.kinds)
    permutation_sorted(meeting.kinds, found.kinds, (a, b) => a < b)
  }
}

// The unknown that counts each of a floor's tiles, and then each of its points.
spec fn Counting.unknowns(self, floor: Floor) -> [Int] {
  floor.tiles.map(tile => @face_for(tile))
    + floor.points.map(point => @catalog.faces.size + @meeting_for(point))
}

spec fn as_integer(number: Int) -> Integer {
  opaque

  claim if 0 <= number <= 1 << 48 { result.value() == number }

  limbs: List<u64> = if 0 < number <= 1 << 48 { [u64(number)] } else { [] }
  Integer { negative: false, magnitude: big.Nat { limbs } }
}

// How often each of the first `size` unknowns comes up.
pub spec fn tallies(unknowns: [Int], size: Int) -> [Integer] {
  opaque

  claim result.size == max(size, 0)
  claim if unknowns.size <= 1 << 48 {
    every j in 0..size { result[j].value() == unknowns.count(each => each == j) }
  }

  range_list(0, size).map(j => as_integer(unknowns.count(each => each == j)))
}

pub spec fn Counting.counts_in(self, floor: Floor) -> [Integer] {
  opaque

  claim result.size == @equations.columns.size
  claim if floor.is_made_of(@catalog.shapes) {
    every j in 0..result.size {
      result[j].value() == @unknowns(floor).count(each => each == j)
    }
  }

  tallies(@unknowns(floor), @equations.columns.size)
}

pub spec fn weight_at(weights: [Int], j: Int) -> Int { weights.get(j) else 0 }

pub proof fn weigh_tallies(unknowns: [Int], weights: [Int]) {
  require unknowns.size <= 1 << 48, every j in unknowns { 0 <= j < weights.size }
  claim dot(weights, tallies(unknowns, weights.size)) == unknowns.sum(j => weight_at(weights, j))

  sum_by_classes(unknowns, weights)
  prove dot(weights, tallies(unknowns, weights.size))
    == range_list(0, weights.size).sum(j => unknowns.count(each => each == j) * weights[j])
}

// The first counts are those of the floor's tiles, face by face.
pub spec fn Counting.counts_tiles_of(self, floor: Floor, counts: [Integer]) -> Bool {
  every j in 0..@catalog.faces.size {
    value_at(counts, j) == floor.tiles.map(tile => @face_for(tile)).count(each => each == j)
  }
}

proof fn points_have_meetings(counting: Counting, floor: Floor) {
  require floor.is_made_of(counting.catalog.shapes)
  claim every point in floor.points {
    0 <= counting.meeting_for(point) < counting.meetings.size
      and every j, meeting in counting.meetings {
        (j == counting.meeting_for(point)) == is_of_sort(counting.catalog, point, meeting)
      }
  } by {
    point_has_one_meeting(counting, point)
  }
}

proof fn weigh_one_by_one(counting: Counting, floor: Floor, weights: [Int]) {
  require floor.is_made_of(counting.catalog.shapes), weights.size == counting.equations.columns.size
  claim dot(weights, counting.counts_in(floor))
    == floor.tiles.sum(tile => weight_at(weights, counting.face_for(tile))) + floor.points.sum(
      point => weight_at(weights, counting.catalog.faces.size + counting.meeting_for(point))
    )

  points_have_meetings(counting, floor)
  weigh_tallies(counting.unknowns(floor), weights)
}

proof fn tile_supplies_its_column(counting: Counting, tile: Tile, k: Int) {
  require tile.is_allowed(counting.catalog.shapes), 0 <= k < counting.catalog.kinds.size
  claim counting.equations.columns[counting.face_for(tile)][k]
    == tile.supplies(counting.catalog.shapes, counting.catalog.kinds[k].wedge)

  shape = counting.catalog.shapes[tile.shape]
  if is_own_mirror_image(shape) {
    mirror_image_has_same_corners(shape, counting.catalog.kinds[k].wedge)
  }
}

proof fn point_uses_its_column(counting: Counting, point: [Laid], k: Int) {
  require is_way(counting.catalog.shapes, point),
    point.size <= 1 << 48,
    0 <= k < counting.catalog.kinds.size
  claim counting.equations.columns.get(counting.catalog.faces.size + counting.meeting_for(point))
      is some(column)
    and column[k] == -floors.uses(counting.catalog.shapes, point, counting.catalog.kinds[k].wedge)

  point_has_one_meeting(counting, point)
  kind_counts_wedges(counting.catalog, point, k)
  ring = ways.ring_of(counting.catalog, point)
  meeting = counting.meetings[counting.meeting_for(point)]
  prove is_permutation(ring, meeting.kinds)
}

proof fn kind_counts_wedges(catalog: Catalog, corners: [Laid], k: Int) {
  require every laid in corners { is_on_offer(catalog.shapes, laid) }, 0 <= k < catalog.kinds.size
  claim ways.ring_of(catalog, corners).count(each => each == k)
    == floors.uses(catalog.shapes, corners, catalog.kinds[k].wedge)

  ways.kinds_have_same_wedges(catalog, corners)
}

proof fn floor_balances_kind(counting: Counting, floor: Floor, k: Int) {
  require floor.is_made_of(counting.catalog.shapes), 0 <= k < counting.equations.row_count
  claim dot(counting.equations.columns.map(column => column[k]), counting.counts_in(floor)) == 0

  shapes = counting.catalog.shapes
  wedge = counting.catalog.kinds[k].wedge
  row = counting.equations.columns.map(column => column[k])
  weigh_one_by_one(counting, floor, row)
  prove every tile in floor.tiles {
    weight_at(row, counting.face_for(tile)) == tile.supplies(shapes, wedge)
  } by {
    tile_supplies_its_column(counting, tile, k)
  }

  prove every point in floor.points {
    weight_at(row, counting.catalog.faces.size + counting.meeting_for(point))
      == -floors.uses(shapes, point, wedge)
  } by {
    point_uses_its_column(counting, point, k)
  }

  prove floor.tiles.sum(tile => tile.supplies(shapes, wedge))
    == floor.points.sum(point => floors.uses(shapes, point, wedge))
}

pub proof fn floor_is_a_solution(counting: Counting, floor: Floor) {
  require floor.is_made_of(counting.catalog.shapes)
  claim counting.equations.balance(counting.counts_in(floor))
  claim dot(counting.tile_weights(), counting.counts_in(floor)) == floor.tiles.size

  prove every k in 0..counting.equations.row_count {
    dot(counting.equations.columns.map(column => column[k]), counting.counts_in(floor)) == 0
  } by {
    floor_balances_kind(counting, floor, k)
  }

  weigh_one_by_one(counting, floor, counting.tile_weights())
  sum_bounds(floor.tiles, tile => weight_at(counting.tile_weights(), counting.face_for(tile)), 1, 1)
}

pub proof fn solution_counts_tiles(counting: Counting, floor: Floor) {
  require floor.is_made_of(counting.catalog.shapes)
  claim counting.counts_tiles_of(floor, counting.counts_in(floor))
}

pub proof fn solution_counts_shape(counting: Counting, floor: Floor, shape: Int) {
  require floor.is_made_of(counting.catalog.shapes)
  claim dot(counting.shape_weights(shape), counting.counts_in(floor)) == floor.count(shape)

  weigh_one_by_one(counting, floor, counting.shape_weights(shape))
  prove every tile in floor.tiles {
    weight_at(counting.shape_weights(shape), counting.face_for(tile)) == Int(tile.shape == shape)
  }
}

proof fn solution_counts_face(counting: Counting, floor: Floor, j: Int) {
  require floor.is_made_of(counting.catalog.shapes), 0 <= j < counting.catalog.faces.size
  claim dot(counting.unit_weights(j), counting.counts_in(floor)) == floor.tiles.count(
    tile => shows_face(counting.catalog.shapes, tile, counting.catalog.faces[j])
  )

  weights = counting.unit_weights(j)
  weigh_one_by_one(counting, floor, weights)
  prove every tile in floor.tiles {
    weight_at(weights, counting.face_for(tile))
      == Int(shows_face(counting.catalog.shapes, tile, counting.catalog.faces[j]))
  }
}

proof fn solution_counts_points(counting: Counting, floor: Floor) {
  require floor.is_made_of(counting.catalog.shapes)
  claim dot(counting.meeting_weights(), counting.counts_in(floor)) == floor.points.size

  weights = counting.meeting_weights()
  points_have_meetings(counting, floor)
  weigh_one_by_one(counting, floor, weights)
  sum_bounds(floor.tiles, tile => weight_at(weights, counting.face_for(tile)), 0, 0)
}

proof fn solution_counts_meeting(counting: Counting, floor: Floor, index: Int) {
  require floor.is_made_of(counting.catalog.shapes), 0 <= index < counting.meetings.size
  claim dot(counting.unit_weights(counting.catalog.faces.size + index), counting.counts_in(floor))
    == floor.points.count(point => is_of_sort(counting.catalog, point, counting.meetings[index]))

  weights = counting.unit_weights(counting.catalog.faces.size + index)
  points_have_meetings(counting, floor)
  weigh_one_by_one(counting, floor, weights)
  sum_bounds(floor.tiles, tile => weight_at(weights, counting.face_for(tile)), 0, 0)
  prove every point in floor.points {
    weight_at(weights, counting.catalog.faces.size + counting.meeting_for(point))
      == Int(is_of_sort(counting.catalog, point, counting.meetings[index]))
  }
}
