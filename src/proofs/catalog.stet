// Why the catalog has each corner exactly once, though it only lists one period of each face.
part of catalog

// The shape looks the same after this many corners, and after no fewer.
spec fn is_period(shape: Shape, period: Int) -> Bool {
  1 <= period <= shape.angles.size
    and view(shape, false, further(shape, false, 0, period)) == view(shape, false, 0)
    and every shift in 1..period { view(shape, false, shift) != view(shape, false, 0) }
}

spec fn is_face(shapes: [Shape], face: Face) -> Bool {
  shape = shapes.get(face.shape) else return false
  is_period(shape, face.period)
    and face.symmetry == shape.angles.size / face.period * shape.repeat
    and (not face.is_flipped or has_two_faces(shape))
}

// These are the faces of the first `count` shapes, each once.
spec fn are_faces(shapes: [Shape], count: Int, faces: [Face]) -> Bool {
  count <= shapes.size
    and faces.all_distinct(face => (face.shape, face.is_flipped))
    and every face in faces { face.shape < count and is_face(shapes, face) }
    and every index in 0..count {
      faces.any(face => face.shape == index and not face.is_flipped)
        and (not has_two_faces(shapes[index])
          or faces.any(face => face.shape == index and face.is_flipped))
    }
}

pub spec fn is_listed(kinds: [Kind], corner: Corner) -> Bool {
  any kind in kinds { kind.corners.has(corner) }
}

spec fn has_no_repeats(kinds: [Kind]) -> Bool {
  are_distinct(kinds) and every kind in kinds { kind.corners.all_distinct(corner => corner) }
}

spec fn are_well_filed(shapes: [Shape], kinds: [Kind]) -> Bool {
  has_no_repeats(kinds) and every kind in kinds {
    every corner in kind.corners { has_wedge(shapes, corner, kind.wedge) }
  }
}

spec fn lists_periods(faces: [Face], kinds: [Kind]) -> Bool {
  every corner: Corner {
    is_listed(kinds, corner) == (faces.has(corner.face) and corner.position < corner.face.period)
  }
}

// Two tiles that look alike still do after both are turned by the same number of corners.
proof fn alike_further_on(shape: Shape, flip_a: Bool, a: Int, flip_b: Bool, b: Int, steps: Int) {
  require 0 <= a < shape.angles.size, 0 <= b < shape.angles.size, 0 <= steps < shape.angles.size
  require view(shape, flip_a, a) == view(shape, flip_b, b)
  claim view(shape, flip_a, further(shape, flip_a, a, steps))
    == view(shape, flip_b, further(shape, flip_b, b, steps))

  turning_shifts(shape, flip_a, a, steps)
  turning_shifts(shape, flip_b, b, steps)  // Both views are rotated by the same amount.
}

proof fn turning_shifts(shape: Shape, is_flipped: Bool, at: Int, steps: Int) {
  require 0 <= at < shape.angles.size, 0 <= steps <= shape.angles.size
  claim view(shape, is_flipped, further(shape, is_flipped, at, steps))
    == rotated(view(shape, is_flipped, at), steps)
}

// And after both are flipped.
proof fn alike_when_flipped(shape: Shape, is_flipped: Bool, a: Int, b: Int) {
  require 0 <= a < shape.angles.size, 0 <= b < shape.angles.size
  require view(shape, is_flipped, a) == view(shape, is_flipped, b)
  claim view(shape, not is_flipped, a) == view(shape, not is_flipped, b)

  prove every step in 0..shape.angles.size {
    view(shape, not is_flipped, a)[step] == view(shape, not is_flipped, b)[step]
  } by {
    back = if step == 0 { 0 } else { shape.angles.size - step }
    prove view(shape, is_flipped, a)[back] == view(shape, is_flipped, b)[back]
  }
}

proof fn repeats_each_period(shape: Shape, is_flipped: Bool, period: Int, at: Int) {
  require is_period(shape, period), period <= at < shape.angles.size
  claim view(shape, is_flipped, at) == view(shape, is_flipped, at - period)

  alike_further_on(shape, false, period, false, 0, at - period)
  alike_when_flipped(shape, false, at, at - period)
}

// The position in the first period that looks like this one.
spec fn in_first_period(period: Int, at: Int) -> Int {
  decreases at
  claim if period > 0 and at >= 0 { 0 <= result < period }

  if period <= 0 or at < period { at } else { in_first_period(period, at - period) }
}

proof fn first_period_suffices(shape: Shape, is_flipped: Bool, period: Int, at: Int) {
  require is_period(shape, period), 0 <= at < shape.angles.size
  decreases at
  claim view(shape, is_flipped, in_first_period(period, at)) == view(shape, is_flipped, at)

  if at >= period {
    repeats_each_period(shape, is_flipped, period, at)
    first_period_suffices(shape, is_flipped, period, at - period)
  }
}

proof fn face_has_corner(shapes: [Shape], faces: [Face], kinds: [Kind], laid: Laid) {
  require are_faces(shapes, shapes.size, faces),
    lists_periods(faces, kinds),
    is_on_offer(shapes, laid)
  require not laid.is_flipped or has_two_faces(shapes[laid.shape])
  claim any kind in kinds {
    any corner in kind.corners { look_alike(shapes, corner.laid(), laid) }
  }

  if faces.first_where(face => face.shape == laid.shape and face.is_flipped == laid.is_flipped)
      is some(face) {
    first_period_suffices(shapes[laid.shape], laid.is_flipped, face.period, laid.position)
    corner = Corner { face, position: in_first_period(face.period, laid.position) }
    prove is_listed(kinds, corner)
  }
}

// On a shape that's its own mirror image, the unflipped corner that looks like a flipped one.
spec fn unflipped(shape: Shape, at: Int) -> Int {
  last = shape.angles.size - 1
  mirror = range_list(0, last + 1).find_where(i => view(shape, false, i) == view(shape, true, last))
  further(shape, false, mirror else 0, last - at)
}

proof fn flipping_changes_nothing(shape: Shape, at: Int) {
  require not shape.is_one_sided, not has_two_faces(shape), 0 <= at < shape.angles.size
  claim 0 <= unflipped(shape, at) < shape.angles.size
  claim view(shape, false, unflipped(shape, at)) == view(shape, true, at)

  last = shape.angles.size - 1
  mirror = range_list(0, last + 1).find_where(i => view(shape, false, i) == view(shape, true, last))
  prove mirror is not none
  alike_further_on(shape, false, mirror else 0, true, last, last - at)
}

proof fn every_corner_is_listed(shapes: [Shape], faces: [Face], kinds: [Kind]) {
  require are_faces(shapes, shapes.size, faces), lists_periods(faces, kinds)
  claim has_every_corner(shapes, kinds)

  prove every laid: Laid {
    if is_on_offer(shapes, laid) {
      any kind in kinds {
        any corner in kind.corners { look_alike(shapes, corner.laid(), laid) }
      }
    }
  } by {
    shape = shapes[laid.shape]
    if not laid.is_flipped or has_two_faces(shape) {
      face_has_corner(shapes, faces, kinds, laid)
    } else {
      flipping_changes_nothing(shape, laid.position)
      face_has_corner(shapes, faces, kinds, Laid {
        shape: laid.shape,
        is_flipped: false,
        position: unflipped(shape, laid.position),
      })
    }
  }
}

proof fn differ_within_period(shape: Shape, is_flipped: Bool, period: Int, a: Int, b: Int) {
  require is_period(shape, period), 0 <= a < b < period
  claim view(shape, is_flipped, a) != view(shape, is_flipped, b)

  if view(shape, is_flipped, a) == view(shape, is_flipped, b) {
    alike_when_flipped(shape, is_flipped, a, b)
    if a > 0 {
      alike_further_on(shape, false, a, false, b, shape.angles.size - a)
    }

    // That would be a shorter period.
    prove view(shape, false, b - a) == view(shape, false, 0)
  }
}

pub proof fn faces_differ(shape: Shape, upright: Int, flipped: Int) {
  require has_two_faces(shape), 0 <= upright < shape.angles.size, 0 <= flipped < shape.angles.size
  claim view(shape, false, upright) != view(shape, true, flipped)

  if view(shape, false, upright) == view(shape, true, flipped) and flipped + 1 < shape.angles.size {
    alike_further_on(shape, false, upright, true, flipped, flipped + 1)
  }
}

proof fn alike_corners_are_equal(shapes: [Shape], faces: [Face], a: Corner, b: Corner) {
  require are_faces(shapes, shapes.size, faces), faces.has(a.face), faces.has(b.face)
  require a.position < a.face.period,
    b.position < b.face.period,
    look_alike(shapes, a.laid(), b.laid())
  claim a == b

  shape = shapes[a.face.shape]
  if a.face.is_flipped and not b.face.is_flipped { faces_differ(shape, b.position, a.position) }
  if b.face.is_flipped and not a.face.is_flipped { faces_differ(shape, a.position, b.position) }
  if a.position != b.position {
    differ_within_period(
      shape,
      a.face.is_flipped,
      a.face.period,
      min(a.position, b.position),
      max(a.position, b.position),
    )
  }
}

proof fn no_corner_is_copied(shapes: [Shape], faces: [Face], kinds: [Kind]) {
  require are_faces(shapes, shapes.size, faces),
    lists_periods(faces, kinds),
    are_well_filed(shapes, kinds)
  claim has_no_copies(shapes, kinds)

  prove every a: Corner {
    every b: Corner {
      if is_listed(kinds, a) and is_listed(kinds, b) and look_alike(shapes, a.laid(), b.laid()) {
        a == b
      }
    }
  } by {
    alike_corners_are_equal(shapes, faces, a, b)
  }
}

// How many of the first `count` corners have this wedge.
spec fn tally(shape: Shape, is_flipped: Bool, wedge: Wedge, count: Int) -> Int {
  range_list(0, count).count(at => wedge_of(shape, is_flipped, at) == wedge)
}

proof fn tally_grows_each_period(
  shape: Shape,
  is_flipped: Bool,
  wedge: Wedge,
  period: Int,
  count: Int,
) {
  require is_period(shape, period), period <= count <= shape.angles.size
  decreases count
  claim tally(shape, is_flipped, wedge, count)
    == tally(shape, is_flipped, wedge, count - period) + tally(shape, is_flipped, wedge, period)

  if count > period {
    tally_grows_each_period(shape, is_flipped, wedge, period, count - 1)
    repeats_each_period(shape, is_flipped, period, count - 1)
    prove view(shape, is_flipped, count - 1)[0] == view(shape, is_flipped, count - 1 - period)[0]
  }
}

proof fn tally_of_whole_periods(
  shape: Shape,
  is_flipped: Bool,
  wedge: Wedge,
  period: Int,
  count: Int,
) {
  require is_period(shape, period),
    0 <= count <= shape.angles.size,
    in_first_period(period, count) == 0
  decreases count
  claim tally(shape, is_flipped, wedge, count)
    == count / period * tally(shape, is_flipped, wedge, period)

  if count >= period {
    tally_of_whole_periods(shape, is_flipped, wedge, period, count - period)
    tally_grows_each_period(shape, is_flipped, wedge, period, count)
  }
}

// Otherwise the corners that are left over would make a shorter period.
proof fn period_divides_outline(shape: Shape, period: Int) {
  require is_period(shape, period)
  claim in_first_period(period, shape.angles.size) == 0

  rest = shape.angles.size - period
  if rest > 0 { alike_further_on(shape, false, period, false, 0, rest) }
  first_period_suffices(shape, false, period, rest)
}

proof fn kind_has_tally(
  shapes: [Shape],
  faces: [Face],
  kinds: [Kind],
  face: Face,
  kind: Kind,
  count: Int,
) {
  require lists_periods(faces, kinds),
    are_well_filed(shapes, kinds),
    faces.has(face),
    kinds.has(kind)
  require face.shape < shapes.size, 0 <= count <= face.period
  decreases count
  claim kind.corners.count(corner => corner.face == face and corner.position < count)
    == tally(shapes[face.shape], face.is_flipped, kind.wedge, count)

  if count > 0 {
    kind_has_tally(shapes, faces, kinds, face, kind, count - 1)
    last = Corner { face, position: count - 1 }
    prove is_listed(kinds, last)
    prove kind.corners.has(last)
      == (wedge_of(shapes[face.shape], face.is_flipped, count - 1) == kind.wedge)
    prove kind.corners.count(corner => corner == last) == Int(kind.corners.has(last))
    prove kind.corners.count(corner => corner.face == face and corner.position < count)
      == kind.corners.count(corner => corner.face == face and corner.position < count - 1)
        + kind.corners.count(corner => corner == last)
  }
}

proof fn symmetry_is_true(shapes: [Shape], faces: [Face], kinds: [Kind], face: Face, kind: Kind) {
  require lists_periods(faces, kinds),
    are_well_filed(shapes, kinds),
    faces.has(face),
    kinds.has(kind),
    is_face(shapes, face)
  claim face.symmetry * kind.corners.count(corner => corner.face == face)
    == corners_with(shapes[face.shape], face.is_flipped, kind.wedge)

  shape = shapes[face.shape]
  kind_has_tally(shapes, faces, kinds, face, kind, face.period)
  prove every corner in kind.corners { corner.position < corner.face.period }

  period_divides_outline(shape, face.period)
  tally_of_whole_periods(shape, face.is_flipped, kind.wedge, face.period, shape.angles.size)
}

proof fn symmetries_are_true(shapes: [Shape], faces: [Face], kinds: [Kind]) {
  require are_faces(shapes, shapes.size, faces),
    lists_periods(faces, kinds),
    are_well_filed(shapes, kinds)
  claim has_true_symmetries(shapes, faces, kinds)

  prove every face in faces {
    every kind in kinds {
      face.symmetry * kind.corners.count(corner => corner.face == face)
        == corners_with(shapes[face.shape], face.is_flipped, kind.wedge)
    }
  } by {
    symmetry_is_true(shapes, faces, kinds, face, kind)
  }
}

proof fn view_has_tally(shape: Shape, is_flipped: Bool, at: Int, wedge: Wedge) {
  require 0 <= at < shape.angles.size
  claim view(shape, is_flipped, at).count(each => each == wedge)
    == tally(shape, is_flipped, wedge, shape.angles.size)

  count = shape.angles.size
  wedges = range_list(0, count).map(position => wedge_of(shape, is_flipped, position))
  prove view(shape, is_flipped, at)
    == if is_flipped { rotated(wedges, at + 1).reversed() } else { rotated(wedges, at) }
  prove is_permutation(view(shape, is_flipped, at), wedges)
}

// So a flipped tile of such a shape can be counted as an unflipped one.
pub proof fn mirror_image_has_same_corners(shape: Shape, wedge: Wedge) {
  require is_own_mirror_image(shape)
  claim corners_with(shape, true, wedge) == corners_with(shape, false, wedge)

  view_has_tally(shape, true, shape.angles.size - 1, wedge)
  prove every at in 0..shape.angles.size {
    view(shape, false, at).count(each => each == wedge)
      == tally(shape, false, wedge, shape.angles.size)
  }
}

// How many of the first `count` corners look like the one at `position`.
spec fn alike_tally(shape: Shape, is_flipped: Bool, position: Int, count: Int) -> Int {
  range_list(0, count).count(at => view(shape, is_flipped, at) == view(shape, is_flipped, position))
}

// One corner in each period does.
proof fn one_alike_each_period(
  shape: Shape,
  is_flipped: Bool,
  period: Int,
  position: Int,
  count: Int,
) {
  require is_period(shape, period), 0 <= position < period, 0 <= count <= shape.angles.size
  decreases count
  claim if count <= period {
    alike_tally(shape, is_flipped, position, count) == Int(position < count)
  }

  claim if count >= period {
    alike_tally(shape, is_flipped, position, count)
      == alike_tally(shape, is_flipped, position, count - period) + 1
  }

  if count == 0 { return }
  last = count - 1
  one_alike_each_period(shape, is_flipped, period, position, last)
  if last >= period {
    repeats_each_period(shape, is_flipped, period, last)
  } else if last != position {
    differ_within_period(shape, is_flipped, period, min(last, position), max(last, position))
  }
}

proof fn alike_in_whole_periods(
  shape: Shape,
  is_flipped: Bool,
  period: Int,
  position: Int,
  count: Int,
) {
  require is_period(shape, period), 0 <= position < period, 0 <= count <= shape.angles.size
  require in_first_period(period, count) == 0
  decreases count
  claim alike_tally(shape, is_flipped, position, count) == count / period

  if count >= period {
    alike_in_whole_periods(shape, is_flipped, period, position, count - period)
    one_alike_each_period(shape, is_flipped, period, position, count)
  }
}

// Whichever way up a tile lies, `symmetry` of its corners look like any one of them.
pub proof fn symmetry_counts_alike(catalog: Catalog, face: Face, is_flipped: Bool, position: Int) {
  require catalog.faces.has(face)

  spec shape = catalog.shapes[face.shape]

  require 0 <= position < shape.angles.size

  claim corners_viewing(shape, is_flipped, view(shape, is_flipped, position)) == face.symmetry

  prove is_face(catalog.shapes, face)
  first_period_suffices(shape, is_flipped, face.period, position)
  period_divides_outline(shape, face.period)
  alike_in_whole_periods(
    shape,
    is_flipped,
    face.period,
    in_first_period(face.period, position),
    shape.angles.size,
  )
}

pub proof fn mirror_image_has_same_views(shape: Shape, position: Int) {
  require not shape.is_one_sided, not has_two_faces(shape), 0 <= position < shape.angles.size
  claim any at in 0..shape.angles.size { view(shape, true, at) == view(shape, false, position) }

  // The mirror swaps the corners in pairs.
  flipping_changes_nothing(shape, position)
  flipping_changes_nothing(shape, unflipped(shape, position))
}

// Turning the outline by this many corners gives its mirror image.
spec fn is_mirror_shift(shape: Shape, shift: Int) -> Bool {
  1 <= shift <= shape.angles.size
    and view(shape, false, further(shape, false, 0, shift))
      == view(shape, true, shape.angles.size - 1)
}

proof fn first_period_is_remainder(period: Int, at: Int) {
  require period > 0, at >= 0
  decreases at
  claim in_first_period(period, at) == at % period

  if at >= period { first_period_is_remainder(period, at - period) }
}

proof fn whole_periods_drop_out(period: Int, whole: Int, at: Int) {
  require period > 0, whole >= 0, at >= 0, in_first_period(period, whole) == 0
  decreases whole
  claim in_first_period(period, whole + at) == in_first_period(period, at)

  if whole >= period { whole_periods_drop_out(period, whole - period, at) }
}

proof fn shift_mirrors_corner(shape: Shape, period: Int, shift: Int, at: Int) {
  require is_period(shape, period), is_mirror_shift(shape, shift), 0 <= at < shape.angles.size
  claim view(shape, false, (shift + shape.angles.size - 1 - at) % period) == view(shape, true, at)

  last = shape.angles.size - 1
  start = further(shape, false, 0, shift)
  image = further(shape, false, start, last - at)
  alike_further_on(shape, false, start, true, last, last - at)
  first_period_suffices(shape, false, period, image)

  // The sum is at most one lap past that corner, and a lap is a whole number of periods.
  period_divides_outline(shape, period)
  whole_periods_drop_out(period, shape.angles.size, image)
  first_period_is_remainder(period, shift + last - at)
}

proof fn has_other_face(catalog: Catalog, face: Face) {
  require catalog.faces.has(face), has_two_faces(catalog.shapes[face.shape])
  claim catalog.faces.has(Face { ..face, is_flipped: not face.is_flipped })
}
