// Why every floor that has only the points seen solves their equations.
part of seen_points

// The way that a point is counted under. Since ways may be copies, one of them goes first.
spec fn way_for(shapes: [Shape], seen: [List<Corner>], first: Int, point: [Laid]) -> Int {
  opaque

  claim if is_seen(shapes, seen, point) {
    0 <= result < seen.size and are_copies(shapes, point, laid(seen[result]))
  }

  claim if 0 <= first < seen.size and are_copies(shapes, point, laid(seen[first])) {
    result == first
  }

  if 0 <= first < seen.size and are_copies(shapes, point, laid(seen[first])) { return first }
  seen.find_where(way => are_copies(shapes, point, laid(way))) else 0
}

proof fn tile_supplies_corner(counting: Counting, tile: Tile, corner: Corner) {
  spec catalog = counting.catalog

  require tile.is_allowed(catalog.shapes), is_listed(catalog.kinds, corner)

  claim tile.supplies_alike(catalog.shapes, corner.laid())
    == if corner.face == catalog.faces[counting.face_for(tile)] { corner.face.symmetry } else { 0 }

  prove catalog.faces.has(corner.face) and is_on_offer(catalog.shapes, corner.laid())
  if corner.face.shape != tile.shape { return }
  shape = catalog.shapes[tile.shape]
  outline = view(shape, corner.face.is_flipped, corner.position)
  if not shows_face(catalog.shapes, tile, corner.face) {
    prove every at in 0..shape.angles.size { view(shape, tile.is_flipped, at) != outline } by {
      alike_tile_shows_face(
        catalog,
        Laid { shape: tile.shape, is_flipped: tile.is_flipped, position: at },
        corner,
      )
    }

    return
  }

  if tile.is_flipped != corner.face.is_flipped {
    mirror_image_has_same_views(shape, corner.position)
  }

  prove every at in 0..shape.angles.size {
    corners_viewing(shape, tile.is_flipped, view(shape, tile.is_flipped, at))
      == corner.face.symmetry
  } by {
    symmetry_counts_alike(catalog, corner.face, tile.is_flipped, at)
  }
}

proof fn point_uses_corner(catalog: Catalog, point: [Laid], way: [Corner], corner: Corner) {
  spec shapes = catalog.shapes

  require are_copies(shapes, point, laid(way)), is_listed(catalog.kinds, corner)
  require every each in way { is_listed(catalog.kinds, each) }

  claim point.count(each => look_alike(shapes, each, corner.laid()))
    == way.count(each => each == corner)

  prove every shift in 0..point.size {
    if all_look_alike(shapes, rotated(point, shift), laid(way)) {
      point.count(each => look_alike(shapes, each, corner.laid()))
        == way.count(each => each == corner)
    }
  } by {
    turned = rotated(point, shift)
    prove every place in 0..way.size {
      look_alike(shapes, turned[place], corner.laid()) == (way[place] == corner)
    }

    prove turned.count(each => look_alike(shapes, each, corner.laid()))
      == way.count(each => each == corner)
    prove is_permutation(turned, point)  // So turning it changed no count.
  }
}

// The unknown that counts each of a floor's tiles, and then each of its points.
spec fn unknowns(counting: Counting, seen: [List<Corner>], first: Int, floor: Floor) -> [Int] {
  catalog = counting.catalog
  floor.tiles.map(tile => counting.face_for(tile))
    + floor.points.map(point => catalog.faces.size + way_for(catalog.shapes, seen, first, point))
}

proof fn floor_balances_corner(
  counting: Counting,
  seen: [List<Corner>],
  first: Int,
  floor: Floor,
  corner: Corner,
  row: [Int],
) {
  spec catalog = counting.catalog

  require are_listed(catalog, seen), has_only(catalog.shapes, seen, floor), not seen.is_empty()
  require is_listed(catalog.kinds, corner), is_row_for(catalog, seen, corner, row)

  claim unknowns(counting, seen, first, floor).sum(j => weight_at(row, j)) == 0

  shapes = catalog.shapes
  prove every tile in floor.tiles {
    weight_at(row, counting.face_for(tile)) == tile.supplies_alike(shapes, corner.laid())
  } by {
    tile_supplies_corner(counting, tile, corner)
  }

  prove every point in floor.points {
    weight_at(row, catalog.faces.size + way_for(shapes, seen, first, point))
      == -point.count(each => look_alike(shapes, each, corner.laid()))
  } by {
    point_uses_corner(catalog, point, seen[way_for(shapes, seen, first, point)], corner)
  }

  prove floor.tiles.sum(tile => tile.supplies_alike(shapes, corner.laid()))
    == floor.points.sum(point => point.count(each => look_alike(shapes, each, corner.laid())))
}

pub spec fn counts_in(
  counting: Counting,
  seen: [List<Corner>],
  first: Int,
  floor: Floor,
) -> [Integer] {
  opaque
  tallies(unknowns(counting, seen, first, floor), counting.catalog.faces.size + seen.size)
}

pub proof fn floor_is_a_solution(
  counting: Counting,
  seen: [List<Corner>],
  first: Int,
  floor: Floor,
  equations: Equations,
) {
  spec catalog = counting.catalog
  spec counts = counts_in(counting, seen, first, floor)

  require are_listed(catalog, seen), has_only(catalog.shapes, seen, floor), 0 <= first < seen.size
  require are_equations_for(catalog, seen, equations)

  claim equations.balance(counts) and counting.counts_tiles_of(floor, counts)
  claim if any point in floor.points { are_copies(catalog.shapes, point, laid(seen[first])) } {
    value_at(counts, catalog.faces.size + first) > 0
  }

  classes = unknowns(counting, seen, first, floor)
  prove every k in 0..equations.row_count {
    dot(equations.columns.map(column => column[k]), counts) == 0
  } by {
    row = equations.columns.map(column => column[k])
    floor_balances_corner(counting, seen, first, floor, named_corners(catalog)[k], row)
    weigh_tallies(classes, row)
  }
}
