// Lists the different corners that a set of shapes offers, and sorts them into kinds.
import ./fraction { Fraction }
import ./shapes { Angle, Shape }

// All that decides where a corner fits. Going clockwise around the meeting point, the corner starts
// at a side of one length and ends at a side of another.
pub data Wedge { angle: Angle, start: Fraction, end: Fraction }

pub fn Wedge.mirrored(self) -> Wedge { Wedge { angle: @angle, start: @end, end: @start } }

// A shape lying one way up. The tile looks the same after `period` corners, and has `symmetry` such
// stretches, so only its first `period` corners are told apart.
pub data Face { shape: Size, is_flipped: Bool, period: Size, symmetry: Int }

// `position` is an index into the shape's angles.
pub data Corner { face: Face, position: Size }

// The corners that have the same wedge, and so can stand in for each other at a meeting point.
pub data Kind { wedge: Wedge, corners: List<Corner> }

pub type Catalog {
  pub readonly shapes: List<Shape>,
  pub readonly faces: List<Face>,
  pub readonly kinds: List<Kind>,
}
  // A one-sided tile is never flipped.
  claim every face in @faces { is_allowed(@shapes, face) }
  claim every kind in @kinds {
    every corner in kind.corners {
      @faces.has(corner.face) and has_wedge(@shapes, corner, kind.wedge)
    }
  }

pub spec fn is_allowed(shapes: [Shape], face: Face) -> Bool {
  face.shape < shapes.size
    and face.period <= shapes[face.shape].angles.size
    and not (face.is_flipped and shapes[face.shape].is_one_sided)
}

// The wedge has the corner's own angle and sides, which only swap places if the tile is flipped.
pub spec fn has_wedge(shapes: [Shape], corner: Corner, wedge: Wedge) -> Bool {
  shape = shapes.get(corner.face.shape) else return false
  if corner.position >= shape.sides.size { return false }

  leaving = shape.sides[corner.position].value
  arriving =
    shape.sides[if corner.position == 0 { shape.sides.size - 1 } else { corner.position - 1 }].value
  wedge.angle == shape.angles[corner.position]
    and (wedge.start, wedge.end)
      == if corner.face.is_flipped { (arriving, leaving) } else { (leaving, arriving) }
}

pub fn Catalog.new(take shapes: List<Shape>) -> Catalog {
  claim result.shapes == old shapes

  var faces = List<Face>()
  for index in 0..shapes.size { faces.append(faces_of(shapes, index)) }

  var kinds = List<Kind>()
  for face in faces {
    for position in 0..face.period {
      upright = wedge_at(shapes[face.shape], position)
      wedge = if face.is_flipped { upright.mirrored() } else { upright }
      add_corner(edit kinds, wedge, Corner { face, position })
    }
  }

  Catalog { shapes, faces, kinds }
}

fn add_corner(edit kinds: List<Kind>, wedge: Wedge, corner: Corner) {
  if edit kinds.first_where(kind => kind.wedge == wedge) is some(kind) {
    kind.corners.push(corner)
  } else {
    kinds.push(Kind { wedge, corners: [corner] })
  }
}

fn wedge_at(shape: Shape, position: Size) -> Wedge {
  previous = if position == 0 { shape.sides.size - 1 } else { position - 1 }
  Wedge {
    angle: shape.angles[position],
    start: shape.sides[position].value,
    end: shape.sides[previous].value,
  }
}

// A shape has a second face if it may be flipped, and flipping changes its outline.
fn faces_of(shapes: [Shape], index: Size) -> List<Face> {
  claim every face in result { is_allowed(shapes, face) }

  shape = shapes[index]
  count = shape.angles.size
  wedges = List.filled_by(count, position => wedge_at(shape, position))
  period = shift_between(wedges, wedges) else panic("a full shift changes nothing")
  upright = Face {
    shape: index,
    is_flipped: false,
    period,
    symmetry: count / period * shape.repeat,
  }

  mirror_image = wedges.reversed().map(wedge => wedge.mirrored())
  if shape.is_one_sided or shift_between(wedges, mirror_image) is not none { return [upright] }
  [upright, Face { ..upright, is_flipped: true }]
}

// Returns the smallest positive shift that turns one outline into the other.
fn shift_between(outline: [Wedge], other: [Wedge]) -> Size? {
  claim if result is some(shift) { 1 <= shift <= outline.size }

  for shift in 1..=outline.size {
    if other.starts_with(outline[shift..]) and other.ends_with(outline[..shift]) { return shift }
  }

  none
}
