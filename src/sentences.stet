// What the report's sentences mean, in terms of tiles and floors. Each function that words one of
// them has a `proved require` that it's true.
import big { Integer }
import ./areas { Areas }
import ./catalog { Catalog, Corner, Face, faces_differ, has_two_faces }
import ./equations { value_at, values_of }
import ./floors { Floor, Tile, is_share_within }
import ./meetings { Meeting }
import ./plans { Plan }
import ./rotations { combined, rotated }
import ./shapes { Shape }
import ./shares { Range }
import ./tiles { Laid, all_look_alike, are_copies, is_on_offer, is_way, look_alike }
import ./ways { is_way_of, laid }

part proofs/sentences

// Each corner scores the points of its kind.
pub spec fn score(catalog: Catalog, points: [Integer], corners: [Laid]) -> Int {
  ways.ring_of(catalog, corners).sum(kind => value_at(points, kind))
}

// Every tile totals more than 0, but no meeting point does.
pub spec fn scores_rule_out(catalog: Catalog, points: [Integer]) -> Bool {
  opaque
  points.size == catalog.kinds.size
    and every tile: Tile {
      if tile.is_allowed(catalog.shapes) {
        score(catalog, points, tile.corners(catalog.shapes)) > 0
      }
    }
    and every point: List<Laid> {
      if is_way(catalog.shapes, point) { score(catalog, points, point) <= 0 }
    }
}

// A flipped tile shows its unflipped face if flipping changes nothing.
pub spec fn shows_face(shapes: [Shape], tile: Tile, face: Face) -> Bool {
  shape = shapes.get(tile.shape) else return false
  face.shape == tile.shape and face.is_flipped == (tile.is_flipped and has_two_faces(shape))
}

// The point has just this meeting's kinds of corner.
pub spec fn is_of_sort(catalog: Catalog, point: [Laid], meeting: Meeting) -> Bool {
  is_permutation(ways.ring_of(catalog, point), meeting.kinds)
}

// A shape's "share of the tiles".
pub spec fn bounds_tiles(shapes: [Shape], shape: Int, range: Range) -> Bool {
  opaque
  every floor: Floor {
    if floor.is_made_of(shapes) {
      is_share_within(floor.count(shape), floor.tiles.size, range.low, range.high)
    }
  }
}

// "Useless: no repeating floor can use" the shape.
pub spec fn is_useless(shapes: [Shape], shape: Int) -> Bool {
  every floor: Floor {
    if floor.is_made_of(shapes) { floor.count(shape) == 0 }
  }
}

pub spec fn is_never_shown(shapes: [Shape], face: Face) -> Bool {
  opaque
  every floor: Floor {
    if floor.is_made_of(shapes) {
      every tile in floor.tiles { not shows_face(shapes, tile, face) }
    }
  }
}

// "A repeating floor can only use" the shape flipped, or only unflipped.
pub spec fn lies_one_way_up(shapes: [Shape], shape: Int, is_flipped: Bool) -> Bool {
  every floor: Floor {
    if floor.is_made_of(shapes) {
      every tile in floor.tiles {
        if tile.shape == shape { tile.is_flipped == is_flipped }
      }
    }
  }
}

// "Forced ratio": on every floor, these shapes' tiles are in the ratio of `counts`.
pub spec fn is_forced_ratio(shapes: [Shape], group: [Size], counts: [Integer]) -> Bool {
  opaque
  group.size >= 2
    and counts.size == group.size
    and group.all_distinct(shape => shape)
    and every count in counts { count.value() > 0 }
    and every floor: Floor {
      if floor.is_made_of(shapes) {
        every i, shape in group {
          floor.count(group[0]) * counts[i].value() == floor.count(shape) * counts[0].value()
        }
      }
    }
}

// A meeting point's "share".
pub spec fn bounds_points(catalog: Catalog, meeting: Meeting, range: Range) -> Bool {
  opaque
  every floor: Floor {
    if floor.is_made_of(catalog.shapes) {
      count = floor.points.count(point => is_of_sort(catalog, point, meeting))
      is_share_within(count, floor.points.size, range.low, range.high)
    }
  }
}

// A sort of meeting point is "in no repeating floor".
pub spec fn is_never_met(catalog: Catalog, meeting: Meeting) -> Bool {
  opaque
  every floor: Floor {
    if floor.is_made_of(catalog.shapes) {
      every point in floor.points { not is_of_sort(catalog, point, meeting) }
    }
  }
}

// One way is "in no repeating floor".
pub spec fn is_never_laid(shapes: [Shape], way: [Laid]) -> Bool {
  opaque
  every floor: Floor {
    if floor.is_made_of(shapes) {
      every point in floor.points { not are_copies(shapes, point, way) }
    }
  }
}

pub spec fn is_seen(shapes: [Shape], seen: [List<Corner>], point: [Laid]) -> Bool {
  any way in seen { are_copies(shapes, point, laid(way)) }
}

// It's a floor with no points but those seen. If none was seen, any floor will do.
pub spec fn has_only(shapes: [Shape], seen: [List<Corner>], floor: Floor) -> Bool {
  floor.is_made_of(shapes)
    and (seen.is_empty()
      or (floor.balances_each_corner(shapes)
        and every point in floor.points { is_seen(shapes, seen, point) }))
}

// "No order: no repeating floor has just the points seen." One that has no others lacks one of
// them.
pub spec fn no_floor_has_just(shapes: [Shape], seen: [List<Corner>]) -> Bool {
  opaque
  every floor: Floor {
    if has_only(shapes, seen, floor) {
      any way in seen {
        every point in floor.points { not are_copies(shapes, point, laid(way)) }
      }
    }
  }
}

// A shape's "to lay".
pub spec fn bounds_to_lay(
  shapes: [Shape],
  plan: Plan,
  measured: Areas,
  shape: Int,
  least: Integer,
  greatest: Integer,
) -> Bool {
  opaque
  every floor: Floor {
    if has_only(shapes, plan.seen, floor) and not floor.tiles.is_empty() {
      needs_between(floor, plan, measured, shape, least, greatest)
    }
  }
}

// Scaled to the plan's area and rounded up, the floor's count of the shape is in this range.
pub spec fn needs_between(
  floor: Floor,
  plan: Plan,
  measured: Areas,
  shape: Int,
  least: Integer,
  greatest: Integer,
) -> Bool {
  numerator = floor.count(shape) * measured.numerator_in_units(plan.area)
  denominator = floor.area(values_of(measured.units)) * plan.area.denominator.value()
  (least.value() - 1) * denominator < numerator <= greatest.value() * denominator
}
