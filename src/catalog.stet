// Lists the different corners that a set of shapes offers, and sorts them into kinds.
import ./rotations { rotated }
import ./shapes { Shape }
import ./tiles {
  Laid, Wedge, can_be_mirrored, corners_viewing, corners_with, further, is_on_offer,
  is_own_mirror_image, look_alike, view, wedge_of,
}

part proofs/catalog

// A shape lying one way up. The tile looks the same after `period` corners, and has `symmetry` such
// stretches, so only its first `period` corners are told apart.
pub data Face { shape: Size, is_flipped: Bool, period: Size, symmetry: Int }

// `position` is an index into the shape's angles.
pub data Corner { face: Face, position: Size }

pub spec fn Corner.laid(self) -> Laid {
  Laid { shape: @face.shape, is_flipped: @face.is_flipped, position: @position }
}

// The corners that have the same wedge, and so can stand in for each other at a meeting point.
pub data Kind { wedge: Wedge, corners: List<Corner> }

pub type Catalog {
  pub readonly shapes: List<Shape>,
  pub readonly faces: List<Face>,
  pub readonly kinds: List<Kind>,
}
  // A one-sided tile is never flipped.
  claim every face in @faces { is_allowed(@shapes, face) }
  claim every kind in @kinds {
    every corner in kind.corners {
      @faces.has(corner.face) and has_wedge(@shapes, corner, kind.wedge)
    }
  }

  claim has_every_corner(@shapes, @kinds)
  claim has_no_copies(@shapes, @kinds)
  claim are_distinct(@kinds)
  claim has_every_face(@shapes, @faces)
  claim has_true_symmetries(@shapes, @faces, @kinds)
  claim has_true_periods(@shapes, @faces)
  claim has_whole_periods(@faces, @kinds)

// However a tile may be laid, some corner in the catalog looks just like it.
pub spec fn has_every_corner(shapes: [Shape], kinds: [Kind]) -> Bool {
  opaque
  every laid: Laid {
    if is_on_offer(shapes, laid) {
      any kind in kinds {
        any corner in kind.corners { look_alike(shapes, corner.laid(), laid) }
      }
    }
  }
}

// No two corners in the catalog look alike.
pub spec fn has_no_copies(shapes: [Shape], kinds: [Kind]) -> Bool {
  opaque
  every i, kind in kinds {
    every j, other_kind in kinds {
      every a, corner in kind.corners {
        every b, other in other_kind.corners {
          if look_alike(shapes, corner.laid(), other.laid()) { i == j and a == b }
        }
      }
    }
  }
}

// Each kind has a wedge of its own, and at least one corner.
pub spec fn are_distinct(kinds: [Kind]) -> Bool {
  kinds.all_distinct(kind => kind.wedge) and every kind in kinds { kind.corners.size > 0 }
}

// Each shape has one unflipped face. It has one flipped face too, unless it's one-sided or flipping
// changes nothing.
pub spec fn has_every_face(shapes: [Shape], faces: [Face]) -> Bool {
  opaque
  faces.all_distinct(face => (face.shape, face.is_flipped)) and every index, shape in shapes {
    faces.any(face => face.shape == index and not face.is_flipped)
      and faces.any(face => face.shape == index and face.is_flipped) == has_two_faces(shape)
  }
}

pub spec fn has_two_faces(shape: Shape) -> Bool {
  not shape.is_one_sided and not is_own_mirror_image(shape)
}

// A face's corners of each kind, taken `symmetry` times, are all that the whole tile has.
pub spec fn has_true_symmetries(shapes: [Shape], faces: [Face], kinds: [Kind]) -> Bool {
  opaque
  every face in faces {
    every kind in kinds {
      face.shape < shapes.size
        and face.symmetry * kind.corners.count(corner => corner.face == face)
          == corners_with(shapes[face.shape], face.is_flipped, kind.wedge)
    }
  }
}

pub spec fn has_true_periods(shapes: [Shape], faces: [Face]) -> Bool {
  opaque
  every face in faces { is_face(shapes, face) }
}

// The kinds have just the first `period` corners of each face.
pub spec fn has_whole_periods(faces: [Face], kinds: [Kind]) -> Bool {
  opaque
  lists_periods(faces, kinds)
}

pub spec fn is_allowed(shapes: [Shape], face: Face) -> Bool {
  face.shape < shapes.size
    and face.period <= shapes[face.shape].angles.size
    and not (face.is_flipped and shapes[face.shape].is_one_sided)
}

pub spec fn has_wedge(shapes: [Shape], corner: Corner, wedge: Wedge) -> Bool {
  is_on_offer(shapes, corner.laid())
    and wedge == wedge_of(shapes[corner.face.shape], corner.face.is_flipped, corner.position)
}

pub fn Catalog.new(take shapes: List<Shape>) -> Catalog {
  claim result.shapes == old shapes

  faces = all_faces(shapes)
  kinds = kinds_of(shapes, faces)
  proof every_corner_is_listed(shapes, faces, kinds)
  proof no_corner_is_copied(shapes, faces, kinds)
  proof symmetries_are_true(shapes, faces, kinds)
  Catalog { shapes, faces, kinds }
}

// Returns every corner, in the order that the report lists them.
pub fn Catalog.corners(self) -> List<Corner> { @kinds.flat_map(kind => kind.corners) }

// Returns the corner that each one looks like in a mirror. It leaves out those that could only look
// that way if a one-sided tile were flipped.
pub fn Catalog.mirror_images(self) -> Map<Corner, Corner> {
  claim every corner, image in result {
    is_listed(@kinds, image) and look_alike(@shapes, image.laid(), corner.laid().mirrored())
  }

  claim every corner: Corner {
    if is_listed(@kinds, corner) {
      result.has(corner) == can_be_mirrored(@shapes, corner.face.shape)
    }
  }

  var images = Map<Corner, Corner>()
  for done, face in @faces {
    invariant every corner: Corner {
      images.has(corner)
        == (@faces[..done].has(corner.face)
          and corner.position < corner.face.period
          and can_be_mirrored(@shapes, corner.face.shape))
    }

    corners = @mirrored_corners(face) else continue
    spec earlier = images
    for position, image in corners {
      invariant every corner: Corner {
        images.has(corner)
          == (earlier.has(corner) or (corner.face == face and corner.position < position))
      }

      images[Corner { face, position }] = image
    }
  }

  images
}

// Returns the mirror image of each of the face's corners, in their order.
fn Catalog.mirrored_corners(self, face: Face) -> List<Corner>? {
  proved require @faces.has(face)
  claim (result is not none) == can_be_mirrored(@shapes, face.shape)
  claim if result is some(images) {
    images.size == face.period and every position, image in images {
      is_listed(@kinds, image)
        and look_alike(@shapes, image.laid(), Corner { face, position }.laid().mirrored())
    }
  }

  shape = @shapes[face.shape]
  if mirror_shift(shape) is some(shift) {
    last = shape.angles.size - 1
    prove every at in 0..face.period {
      view(shape, false, (shift + last - at) % face.period) == view(shape, true, at)
    } by {
      shift_mirrors_corner(shape, face.period, shift, at)
    }

    return List.filled_by(face.period, at => Corner {
      face,
      position: (shift + last - at) % face.period,
    })
  }

  if shape.is_one_sided { return none }
  other_face = Face { ..face, is_flipped: not face.is_flipped }
  proof has_other_face(self, face)
  List.filled_by(face.period, position => Corner { face: other_face, position })
}

fn all_faces(shapes: [Shape]) -> List<Face> {
  claim are_faces(shapes, shapes.size, result)

  var faces = List<Face>()
  for index in 0..shapes.size { faces.append(faces_of(shapes, index)) }

  faces
}

fn kinds_of(shapes: [Shape], faces: [Face]) -> List<Kind> {
  proved require faces.all_distinct(face => face), every face in faces { is_allowed(shapes, face) }
  claim are_well_filed(shapes, result)
  claim lists_periods(faces, result)

  var kinds = List<Kind>()
  for done, face in faces {
    for position in 0..face.period {
      invariant are_well_filed(shapes, kinds)
      invariant every corner: Corner {
        is_listed(kinds, corner)
          == ((faces[..done].has(corner.face) and corner.position < corner.face.period)
            or (corner.face == face and corner.position < position))
      }

      upright = wedge_at(shapes[face.shape], position)
      wedge = if face.is_flipped { upright.mirrored() } else { upright }
      add_corner(edit kinds, wedge, Corner { face, position })
    }
  }

  kinds
}

fn add_corner(edit kinds: List<Kind>, wedge: Wedge, corner: Corner) {
  proved require has_no_repeats(kinds), not is_listed(kinds, corner)
  claim has_no_repeats(kinds)
  claim every kind in kinds {
    every other in kind.corners {
      (other == corner and kind.wedge == wedge)
        or any earlier in old kinds { earlier.wedge == kind.wedge and earlier.corners.has(other) }
    }
  }

  claim every other: Corner {
    is_listed(kinds, other) == (is_listed(old kinds, other) or other == corner)
  }

  if edit kinds.first_where(kind => kind.wedge == wedge) is some(kind) {
    kind.corners.push(corner)
  } else {
    kinds.push(Kind { wedge, corners: [corner] })
  }
}

fn wedge_at(shape: Shape, position: Size) -> Wedge {
  claim result == wedge_of(shape, false, position)

  previous = if position == 0 { shape.sides.size - 1 } else { position - 1 }
  Wedge {
    angle: shape.angles[position],
    start: shape.sides[position].value,
    end: shape.sides[previous].value,
  }
}

// A shape has a second face if it may be flipped, and flipping changes its outline.
fn faces_of(shapes: [Shape], index: Size) -> List<Face> {
  claim index < shapes.size
  claim every face in result { face.shape == index and is_face(shapes, face) }
  claim result.map(face => face.is_flipped)
    == if has_two_faces(shapes[index]) { [false, true] } else { [false] }

  shape = shapes[index]
  count = shape.angles.size
  wedges = wedges_around(shape)
  period = shift_between(wedges, wedges) else panic("a full shift changes nothing")
  upright = Face {
    shape: index,
    is_flipped: false,
    period,
    symmetry: count / period * shape.repeat,
  }

  if shape.is_one_sided or mirror_shift(shape) is not none { return [upright] }
  [upright, Face { ..upright, is_flipped: true }]
}

fn wedges_around(shape: Shape) -> List<Wedge> {
  claim result == view(shape, false, 0)
  claim every shift in 1..=shape.angles.size {
    rotated(result, shift) == view(shape, false, further(shape, false, 0, shift))
  }

  List.filled_by(shape.angles.size, position => wedge_at(shape, position))
}

// Returns the shift that turns the outline into its mirror image, if any does.
fn mirror_shift(shape: Shape) -> Size? {
  claim (result is not none) == is_own_mirror_image(shape)
  claim if result is some(shift) { is_mirror_shift(shape, shift) }

  wedges = wedges_around(shape)
  mirror_image = wedges.reversed().map(wedge => wedge.mirrored())
  prove mirror_image == view(shape, true, wedges.size - 1)
  prove every at in 0..wedges.size {
    view(shape, false, at) == rotated(wedges, if at == 0 { wedges.size } else { at })
  }

  shift_between(wedges, mirror_image)
}

// Returns the smallest positive shift that turns one outline into the other.
fn shift_between(outline: [Wedge], other: [Wedge]) -> Size? {
  require other.size == outline.size
  claim if result is some(shift) {
    1 <= shift <= outline.size and rotated(outline, shift) == other
  }

  claim every shift in 1..(result else outline.size + 1) { rotated(outline, shift) != other }

  for shift in 1..=outline.size {
    if other.starts_with(outline[shift..]) and other.ends_with(outline[..shift]) { return shift }
  }

  none
}
