// Why what an order says of the equations' solutions is true of floors.
part of orders

proof fn no_solution_no_floor(
  counting: Counting,
  seen: [List<Corner>],
  equations: Equations,
  way: Int,
) {
  spec catalog = counting.catalog

  require are_listed(catalog, seen),
    are_equations_for(catalog, seen, equations),
    0 <= way < seen.size
  require every counts: List<Integer> {
    if equations.balance(counts) { value_at(counts, catalog.faces.size + way) == 0 }
  }

  claim no_floor_has_just(catalog.shapes, seen)

  prove every floor: Floor {
    if has_only(catalog.shapes, seen, floor) {
      every point in floor.points { not are_copies(catalog.shapes, point, laid(seen[way])) }
    }
  } by {
    seen_points.floor_is_a_solution(counting, seen, way, floor, equations)
  }
}

// The weights give each tile the worth of its shape, and the points none.
proof fn weigh_by_shape(
  counting: Counting,
  floor: Floor,
  counts: [Integer],
  weights: [Int],
  worths: [Int],
) {
  spec faces = counting.catalog.faces

  require floor.is_made_of(counting.catalog.shapes), counting.counts_tiles_of(floor, counts)
  require faces.size <= weights.size,
    every j, weight in weights {
      weight == if j < faces.size { weight_at(worths, faces[j].shape) } else { 0 }
    }

  claim dot(weights, counts) == floor.tiles.sum(tile => weight_at(worths, tile.shape))

  classes = floor.tiles.map(tile => counting.face_for(tile))
  weigh_tallies(classes, weights)
  prove every j, weight in weights {
    weight * value_at(counts, j) == weight * value_at(tallies(classes, weights.size), j)
  }

  prove every tile in floor.tiles {
    weight_at(weights, counting.face_for(tile)) == weight_at(worths, tile.shape)
  }
}

proof fn range_bounds_floor(
  counting: Counting,
  plan: Plan,
  equations: Equations,
  measured: Areas,
  shape: Int,
  density: Range,
  floor: Floor,
) {
  spec catalog = counting.catalog

  require are_equations_of(counting, plan, equations), are_listed(catalog, plan.seen)
  require has_only(catalog.shapes, plan.seen, floor), 0 <= shape < catalog.shapes.size
  require density.bounds(
    equations,
    shape_weights(catalog, equations, shape),
    area_weights(catalog, equations, measured),
  )

  claim is_share_within(
    floor.count(shape),
    floor.area(values_of(measured.units)),
    density.low,
    density.high,
  )

  counts = if plan.seen.is_empty() {
    counting.counts_in(floor)
  } else {
    seen_points.counts_in(counting, plan.seen, 0, floor)
  }

  if plan.seen.is_empty() {
    floor_is_a_solution(counting, floor)
    solution_counts_tiles(counting, floor)
  } else {
    seen_points.floor_is_a_solution(counting, plan.seen, 0, floor, equations)
  }

  weigh_by_shape(
    counting,
    floor,
    counts,
    area_weights(catalog, equations, measured),
    values_of(measured.units),
  )
  prove dot(area_weights(catalog, equations, measured), counts)
    == floor.area(values_of(measured.units))
  only = range_list(0, catalog.shapes.size).map(each => Int(each == shape))
  weigh_by_shape(counting, floor, counts, shape_weights(catalog, equations, shape), only)
  prove every tile in floor.tiles { weight_at(only, tile.shape) == Int(tile.shape == shape) }
  prove dot(shape_weights(catalog, equations, shape), counts) == floor.count(shape)
}

proof fn rounding_keeps_the_order(
  count: Int,
  area: Int,
  density: Fraction,
  above: Int,
  below: Int,
  to_lay: Int,
) {
  require area > 0, above >= 0, below > 0
  require is_rounded_up(
    to_lay,
    density.numerator.value() * above,
    density.denominator.value() * below,
  )
  claim if density.denominator.value() * count <= density.numerator.value() * area {
    count * above <= to_lay * (area * below)
  }

  claim if density.numerator.value() * area <= density.denominator.value() * count {
    (to_lay - 1) * (area * below) < count * above
  }
}

proof fn item_bounds_floors(
  counting: Counting,
  plan: Plan,
  equations: Equations,
  measured: Areas,
  shape: Int,
  item: Item,
) {
  spec catalog = counting.catalog

  require are_equations_of(counting, plan, equations), are_listed(catalog, plan.seen)
  require 0 <= shape < catalog.shapes.size, measured.units.size == catalog.shapes.size
  require item.is_exact(catalog, plan, equations, measured, shape)

  claim bounds_to_lay(
    catalog.shapes, plan, measured, shape, item.least.to_lay, item.greatest.to_lay,
  )

  (above, below) = (measured.numerator_in_units(plan.area), plan.area.denominator.value())
  prove every floor: Floor {
    if has_only(catalog.shapes, plan.seen, floor) and not floor.tiles.is_empty() {
      needs_between(floor, plan, measured, shape, item.least.to_lay, item.greatest.to_lay)
    }
  } by {
    range_bounds_floor(counting, plan, equations, measured, shape, item.density, floor)
    (count, area) = (floor.count(shape), floor.area(values_of(measured.units)))
    prove every tile in floor.tiles { (values_of(measured.units).get(tile.shape) else 0) > 0 }
    rounding_keeps_the_order(count, area, item.density.low, above, below, item.least.to_lay.value())
    rounding_keeps_the_order(
      count,
      area,
      item.density.high,
      above,
      below,
      item.greatest.to_lay.value(),
    )
  }
}
