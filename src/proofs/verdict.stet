// Why each part of a verdict is true of floors, and not only of the equations.
part of counting

proof fn no_solution_no_floor(counting: Counting) {
  require shares.has_none(counting.equations, counting.tile_weights())
  claim every floor: Floor {
    if floor.is_made_of(counting.catalog.shapes) { floor.tiles.is_empty() }
  } by {
    floor_is_a_solution(counting, floor)
  }
}

proof fn score_by_kinds(catalog: Catalog, points: [Integer], corners: [Laid]) {
  require every laid in corners { is_on_offer(catalog.shapes, laid) }
  claim score(catalog, points, corners) == range_list(0, catalog.kinds.size)
    .sum(k => floors.uses(catalog.shapes, corners, catalog.kinds[k].wedge) * value_at(points, k))

  ways.kinds_have_same_wedges(catalog, corners)
  ring = ways.ring_of(catalog, corners)
  worths = range_list(0, catalog.kinds.size).map(k => value_at(points, k))
  sum_by_classes(ring.map(kind => Int(kind)), worths)
  prove ring.map(kind => Int(kind)).sum(kind => worths[kind]) == score(catalog, points, corners)
  prove every k in 0..catalog.kinds.size {
    ring.map(kind => Int(kind)).count(each => each == k)
      == floors.uses(catalog.shapes, corners, catalog.kinds[k].wedge)
  } by {
    kind_counts_wedges(catalog, corners, k)
  }
}

proof fn column_scores_tile(counting: Counting, points: [Integer], tile: Tile) {
  require tile.is_allowed(counting.catalog.shapes)
  claim dot(counting.equations.columns[counting.face_for(tile)], points)
    == counting.catalog.shapes[tile.shape].repeat
      * score(counting.catalog, points, tile.corners(counting.catalog.shapes))

  (shapes, kinds) = (counting.catalog.shapes, counting.catalog.kinds)
  corners = tile.corners(shapes)
  column = counting.equations.columns[counting.face_for(tile)]
  score_by_kinds(counting.catalog, points, corners)
  prove every k in 0..kinds.size {
    column[k] == shapes[tile.shape].repeat * floors.uses(shapes, corners, kinds[k].wedge)
  } by {
    tile_supplies_its_column(counting, tile, k)
  }

  sum_scaled(
    range_list(0, kinds.size),
    shapes[tile.shape].repeat,
    k => floors.uses(shapes, corners, kinds[k].wedge) * value_at(points, k),
    k => column[k] * value_at(points, k),
  )
}

proof fn column_scores_point(counting: Counting, points: [Integer], point: [Laid]) {
  require is_way(counting.catalog.shapes, point), point.size <= 1 << 48
  claim counting.equations.columns.get(counting.catalog.faces.size + counting.meeting_for(point))
      is some(column)
    and dot(column, points) == -score(counting.catalog, points, point)

  (shapes, kinds) = (counting.catalog.shapes, counting.catalog.kinds)
  point_has_one_meeting(counting, point)
  column = counting.equations.columns[counting.catalog.faces.size + counting.meeting_for(point)]
  score_by_kinds(counting.catalog, points, point)
  prove every k in 0..kinds.size { column[k] == -floors.uses(shapes, point, kinds[k].wedge) } by {
    point_uses_its_column(counting, point, k)
  }

  sum_scaled(
    range_list(0, kinds.size),
    -1,
    k => floors.uses(shapes, point, kinds[k].wedge) * value_at(points, k),
    k => column[k] * value_at(points, k),
  )
}

proof fn points_are_scores(counting: Counting, points: [Integer]) {
  require points.size == counting.equations.kind_count
  require every j, column in counting.equations.columns {
    counting.tile_weights()[j] <= dot(column, points)
  }

  claim scores_rule_out(counting.catalog, points)

  catalog = counting.catalog
  prove every tile: Tile {
    if tile.is_allowed(catalog.shapes) { score(catalog, points, tile.corners(catalog.shapes)) > 0 }
  } by {
    column_scores_tile(counting, points, tile)
  }

  prove every point: List<Laid> {
    if is_way(catalog.shapes, point) { score(catalog, points, point) <= 0 }
  } by {
    point_has_one_meeting(counting, point)
    column_scores_point(counting, points, point)
  }
}
