// What follows from a face that no floor shows, or a meeting point that has no share.
part of sentences

pub proof fn other_face_is_left(catalog: Catalog, face: Face) {
  require catalog.faces.has(face), is_never_shown(catalog.shapes, face)
  claim lies_one_way_up(catalog.shapes, face.shape, not face.is_flipped)
}

pub proof fn alike_tile_shows_face(catalog: Catalog, tile: Laid, corner: Corner) {
  require is_on_offer(catalog.shapes, tile),
    is_on_offer(catalog.shapes, corner.laid()),
    catalog.faces.has(corner.face)
  require look_alike(catalog.shapes, tile, corner.laid())
  claim shows_face(
    catalog.shapes,
    Tile { shape: tile.shape, is_flipped: tile.is_flipped },
    corner.face,
  )

  shape = catalog.shapes[tile.shape]
  if has_two_faces(shape) {
    faces_differ(shape, tile.position, corner.position)
    faces_differ(shape, corner.position, tile.position)
  }
}

proof fn copy_shows_face(catalog: Catalog, floor: Floor, point: [Laid], way: [Corner], place: Int) {
  require floor.is_made_of(catalog.shapes),
    floor.points.has(point),
    are_copies(catalog.shapes, point, laid(way))
  require 0 <= place < way.size,
    is_on_offer(catalog.shapes, way[place].laid()),
    catalog.faces.has(way[place].face)
  claim any tile in floor.tiles { shows_face(catalog.shapes, tile, way[place].face) }

  prove every shift in 0..point.size {
    if all_look_alike(catalog.shapes, rotated(point, shift), laid(way)) {
      any tile in floor.tiles { shows_face(catalog.shapes, tile, way[place].face) }
    }
  } by {
    tile = point[combined(point.size, shift, place)]
    alike_tile_shows_face(catalog, tile, way[place])
  }
}

pub proof fn way_needs_its_faces(catalog: Catalog, useless: [Face], ring: [Size], way: [Corner]) {
  require every face in useless { is_never_shown(catalog.shapes, face) }
  require is_way_of(catalog.kinds, ring, way), way.any(corner => useless.has(corner.face))
  claim is_never_laid(catalog.shapes, laid(way))

  place = way.find_where(corner => useless.has(corner.face)) else 0
  prove every floor: Floor {
    if floor.is_made_of(catalog.shapes) {
      every point in floor.points { not are_copies(catalog.shapes, point, laid(way)) }
    }
  } by {
    prove every point in floor.points { not are_copies(catalog.shapes, point, laid(way)) } by {
      copy_shows_face(catalog, floor, point, way, place)
    }
  }
}

pub proof fn no_share_is_never_met(catalog: Catalog, meeting: Meeting, range: Range) {
  require bounds_points(catalog, meeting, range), range.high.is_zero()
  claim is_never_met(catalog, meeting)
}
