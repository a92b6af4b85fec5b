// Why each part of a verdict is true of floors, and not only of the equations.
part of counting

proof fn no_solution_no_floor(counting: Counting) {
  require shares.has_none(counting.equations, counting.tile_weights())
  claim every floor: Floor {
    if floor.is_made_of(counting.catalog.shapes) { floor.tiles.is_empty() }
  } by {
    floor_is_a_solution(counting, floor)
  }
}

proof fn score_by_kinds(catalog: Catalog, points: [Integer], corners: [Laid]) {
  require every laid in corners { is_on_offer(catalog.shapes, laid) }
  claim score(catalog, points, corners) == range_list(0, catalog.kinds.size)
    .sum(k => floors.uses(catalog.shapes, corners, catalog.kinds[k].wedge) * value_at(points, k))

  ways.kinds_have_same_wedges(catalog, corners)
  ring = ways.ring_of(catalog, corners)
  worths = range_list(0, catalog.kinds.size).map(k => value_at(points, k))
  sum_by_classes(ring.map(kind => Int(kind)), worths)
  prove every k in 0..catalog.kinds.size {
    ring.map(kind => Int(kind)).count(each => each == k)
      == floors.uses(catalog.shapes, corners, catalog.kinds[k].wedge)
  } by {
    kind_counts_wedges(catalog, corners, k)
  }
}

proof fn column_scores_tile(counting: Counting, points: [Integer], tile: Tile) {
  require tile.is_allowed(counting.catalog.shapes)
  claim dot(counting.equations.columns[counting.face_for(tile)], points)
    == counting.catalog.shapes[tile.shape].repeat
      * score(counting.catalog, points, tile.corners(counting.catalog.shapes))

  (shapes, kinds) = (counting.catalog.shapes, counting.catalog.kinds)
  corners = tile.corners(shapes)
  column = counting.equations.columns[counting.face_for(tile)]
  score_by_kinds(counting.catalog, points, corners)
  prove every k in 0..kinds.size {
    column[k] == shapes[tile.shape].repeat * floors.uses(shapes, corners, kinds[k].wedge)
  } by {
    tile_supplies_its_column(counting, tile, k)
  }

  sum_scaled(
    range_list(0, kinds.size),
    shapes[tile.shape].repeat,
    k => floors.uses(shapes, corners, kinds[k].wedge) * value_at(points, k),
    k => column[k] * value_at(points, k),
  )
}

proof fn column_scores_point(counting: Counting, points: [Integer], point: [Laid]) {
  require is_way(counting.catalog.shapes, point), point.size <= 1 << 48
  claim counting.equations.columns.get(counting.catalog.faces.size + counting.meeting_for(point))
      is some(column)
    and dot(column, points) == -score(counting.catalog, points, point)

  (shapes, kinds) = (counting.catalog.shapes, counting.catalog.kinds)
  point_has_one_meeting(counting, point)
  column = counting.equations.columns[counting.catalog.faces.size + counting.meeting_for(point)]
  score_by_kinds(counting.catalog, points, point)
  prove every k in 0..kinds.size { column[k] == -floors.uses(shapes, point, kinds[k].wedge) } by {
    point_uses_its_column(counting, point, k)
  }

  sum_scaled(
    range_list(0, kinds.size),
    -1,
    k => floors.uses(shapes, point, kinds[k].wedge) * value_at(points, k),
    k => column[k] * value_at(points, k),
  )
}

proof fn points_are_scores(counting: Counting, points: [Integer]) {
  require points.size == counting.equations.row_count
  require every j, column in counting.equations.columns {
    counting.tile_weights()[j] <= dot(column, points)
  }

  claim scores_rule_out(counting.catalog, points)

  catalog = counting.catalog
  prove every tile: Tile {
    if tile.is_allowed(catalog.shapes) { score(catalog, points, tile.corners(catalog.shapes)) > 0 }
  } by {
    column_scores_tile(counting, points, tile)
  }

  prove every point: List<Laid> {
    if is_way(catalog.shapes, point) { score(catalog, points, point) <= 0 }
  } by {
    column_scores_point(counting, points, point)
  }
}

proof fn range_bounds_tiles(counting: Counting, shape: Int, range: Range) {
  require range.bounds(counting.equations, counting.shape_weights(shape), counting.tile_weights())
  claim bounds_tiles(counting.catalog.shapes, shape, range)

  prove every floor: Floor {
    if floor.is_made_of(counting.catalog.shapes) {
      floors.is_share_within(floor.count(shape), floor.tiles.size, range.low, range.high)
    }
  } by {
    floor_is_a_solution(counting, floor)
    solution_counts_shape(counting, floor, shape)
  }
}

proof fn zero_share_is_none(counting: Counting, j: Int, extremes: Extremes) {
  require shares.Range { low: extremes.least.share, high: extremes.greatest.share }.bounds(
    counting.equations,
    counting.unit_weights(j),
    counting.tile_weights(),
  )
  require shares.is_reached(
    counting.equations,
    counting.unit_weights(j),
    counting.tile_weights(),
    extremes.greatest,
  )
  claim (extremes.greatest.share.numerator.value() == 0)
    == shares.has_none(counting.equations, counting.unit_weights(j))

  prove dot(counting.unit_weights(j), extremes.greatest.counts) >= 0
}

proof fn no_solution_no_face(counting: Counting, j: Int) {
  require 0 <= j < counting.catalog.faces.size,
    shares.has_none(counting.equations, counting.unit_weights(j))
  claim is_never_shown(counting.catalog.shapes, counting.catalog.faces[j])

  shapes = counting.catalog.shapes
  prove every floor: Floor {
    if floor.is_made_of(shapes) {
      every tile in floor.tiles { not shows_face(shapes, tile, counting.catalog.faces[j]) }
    }
  } by {
    floor_is_a_solution(counting, floor)
    solution_counts_face(counting, floor, j)
  }
}

proof fn no_solution_no_points(counting: Counting) {
  require shares.has_none(counting.equations, counting.meeting_weights())
  claim every meeting in counting.meetings { is_never_met(counting.catalog, meeting) }

  prove every floor: Floor {
    if floor.is_made_of(counting.catalog.shapes) { floor.points.is_empty() }
  } by {
    floor_is_a_solution(counting, floor)
    solution_counts_points(counting, floor)
  }
}

proof fn range_bounds_points(counting: Counting, index: Int, range: Range) {
  require 0 <= index < counting.meetings.size
  require range.bounds(
    counting.equations,
    counting.unit_weights(counting.catalog.faces.size + index),
    counting.meeting_weights(),
  )
  claim bounds_points(counting.catalog, counting.meetings[index], range)

  prove every floor: Floor {
    if floor.is_made_of(counting.catalog.shapes) {
      count =
        floor.points.count(point => is_of_sort(counting.catalog, point, counting.meetings[index]))
      floors.is_share_within(count, floor.points.size, range.low, range.high)
    }
  } by {
    floor_is_a_solution(counting, floor)
    solution_counts_points(counting, floor)
    solution_counts_meeting(counting, floor, index)
  }
}
