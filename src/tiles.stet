// What a tile looks like from each of its corners, straight from the shape as it was written. The
// claims judge the catalog by these terms, which know nothing of kinds or symmetry.
import ./fraction { Fraction }
import ./rotations { rotated }
import ./shapes { Angle, Shape }

// All that decides where a corner fits. Going clockwise around the meeting point, the corner starts
// at a side of one length and ends at a side of another.
pub data Wedge { angle: Angle, start: Fraction, end: Fraction }

pub fn Wedge.mirrored(self) -> Wedge { Wedge { angle: @angle, start: @end, end: @start } }

// A tile that lies one way up, with one of its corners at a point.
pub spec data Laid { shape: Int, is_flipped: Bool, position: Int }

// It's a corner of one of the shapes, and it isn't on a one-sided tile that's been flipped.
pub spec fn is_on_offer(shapes: [Shape], laid: Laid) -> Bool {
  0 <= laid.shape < shapes.size
    and 0 <= laid.position < shapes[laid.shape].angles.size
    and not (laid.is_flipped and shapes[laid.shape].is_one_sided)
}

// The wedge has the corner's own angle and sides, which only swap places if the tile is flipped.
pub spec fn wedge_of(shape: Shape, is_flipped: Bool, position: Int) -> Wedge {
  at = if 0 <= position < shape.sides.size { position } else { 0 }
  leaving = shape.sides[at].value
  arriving = shape.sides[if at == 0 { shape.sides.size - 1 } else { at - 1 }].value
  if is_flipped {
    Wedge { angle: shape.angles[at], start: arriving, end: leaving }
  } else {
    Wedge { angle: shape.angles[at], start: leaving, end: arriving }
  }
}

// The position that's `steps` further clockwise, for less than one lap.
pub spec fn further(shape: Shape, is_flipped: Bool, position: Int, steps: Int) -> Int {
  count = shape.angles.size
  at = if is_flipped { position - steps } else { position + steps }
  if at < 0 { at + count } else if at >= count { at - count } else { at }
}

// The tile's wedges, clockwise from one corner.
pub spec fn view(shape: Shape, is_flipped: Bool, position: Int) -> [Wedge] {
  opaque

  claim result.size == shape.angles.size
  claim every step in 0..result.size {
    result[step] == wedge_of(shape, is_flipped, further(shape, is_flipped, position, step))
  }

  range_list(0, shape.angles.size)
    .map(step => wedge_of(shape, is_flipped, further(shape, is_flipped, position, step)))
}

// Nobody could tell the two apart on a floor.
pub spec fn look_alike(shapes: [Shape], a: Laid, b: Laid) -> Bool {
  a.shape == b.shape
    and 0 <= a.shape < shapes.size
    and view(shapes[a.shape], a.is_flipped, a.position)
      == view(shapes[a.shape], b.is_flipped, b.position)
}

// Flipping the tile changes nothing.
pub spec fn is_own_mirror_image(shape: Shape) -> Bool {
  any at in 0..shape.angles.size {
    view(shape, false, at) == view(shape, true, shape.angles.size - 1)
  }
}

pub spec fn Laid.mirrored(self) -> Laid { Laid { ..self, is_flipped: not @is_flipped } }

// A tile can look as this shape does in a mirror, with no one-sided tile flipped.
pub spec fn can_be_mirrored(shapes: [Shape], index: Int) -> Bool {
  shapes.get(index) is some(shape) and (not shape.is_one_sided or is_own_mirror_image(shape))
}

// How many of a whole tile's corners have this wedge.
pub spec fn corners_with(shape: Shape, is_flipped: Bool, wedge: Wedge) -> Int {
  shape.repeat
    * range_list(0, shape.angles.size).count(at => wedge_of(shape, is_flipped, at) == wedge)
}

// How many of a whole tile's corners have this view of it.
pub spec fn corners_viewing(shape: Shape, is_flipped: Bool, outline: [Wedge]) -> Int {
  shape.repeat
    * range_list(0, shape.angles.size).count(at => view(shape, is_flipped, at) == outline)
}

// A sum of angles, in turns. It isn't reduced, so it's exact without any common unit.
pub spec data Turns { numerator: Int, denominator: Int }

pub spec fn total_turns(wedges: [Wedge]) -> Turns {
  claim result.denominator > 0

  last = wedges.last() else return Turns { numerator: 0, denominator: 1 }
  rest = total_turns(wedges[..wedges.size - 1])
  (above, below) = (last.angle.numerator.value(), last.angle.denominator.value())
  Turns {
    numerator: rest.numerator * below + above * rest.denominator,
    denominator: rest.denominator * below,
  }
}

// The angles total exactly one turn, and the sides that touch have the same length.
pub spec fn fit_around(wedges: [Wedge]) -> Bool {
  wedges.size > 0
    and total_turns(wedges).numerator == total_turns(wedges).denominator
    and wedges[wedges.size - 1].end == wedges[0].start
    and every i in 1..wedges.size { wedges[i - 1].end == wedges[i].start }
}

pub spec fn wedges_of(shapes: [Shape], way: [Laid]) -> [Wedge] {
  require every laid in way { is_on_offer(shapes, laid) }

  way.map(laid => wedge_of(shapes[laid.shape], laid.is_flipped, laid.position))
}

// These tiles fit clockwise around a point, and none of them is a flipped one-sided tile.
pub spec fn is_way(shapes: [Shape], way: [Laid]) -> Bool {
  opaque
  every laid in way { is_on_offer(shapes, laid) } and fit_around(wedges_of(shapes, way))
}

pub spec fn all_look_alike(shapes: [Shape], way: [Laid], other: [Laid]) -> Bool {
  way.size == other.size
    and every place in 0..way.size { look_alike(shapes, way[place], other[place]) }
}

// Turning the first way makes it look just like the other.
pub spec fn are_copies(shapes: [Shape], way: [Laid], other: [Laid]) -> Bool {
  opaque
  any shift in 0..way.size { all_look_alike(shapes, rotated(way, shift), other) }
}

// It has the way's corners in the opposite order, each as it looks in a mirror.
pub spec fn is_mirror_image(shapes: [Shape], image: [Laid], way: [Laid]) -> Bool {
  opaque
  all_look_alike(shapes, image, way.reversed().map(laid => laid.mirrored()))
}

// No shorter list has a copy of every way for these tiles to meet.
pub spec fn meet_in_at_least(shapes: [Shape], count: Int) -> Bool {
  every listed: List<List<Laid>> {
    if has_every_way(shapes, listed) { listed.size >= count }
  }
}

pub spec fn has_every_way(shapes: [Shape], listed: [List<Laid>]) -> Bool {
  opaque
  every way: List<Laid> {
    if is_way(shapes, way) {
      any entry in listed { are_copies(shapes, way, entry) }
    }
  }
}
