// Draws a shape's outline to catch mistyped sides. Lengths are measured or rounded, so floats are
// precise enough for that.
import math { tau }
import ./fraction { Fraction }
import ./shapes { Shape }

// How far off a measured length may be.
const tolerance_percent = 1

// Both may be measurements of the same length.
pub fn could_be_one_length(shorter: Fraction, longer: Fraction) -> Bool {
  longer.is_below(shorter.mul(Fraction.of(100 + tolerance_percent, 100 - tolerance_percent)))
}

// A point, or the step from one point to another. Lengths are in parts of the listed sides' total.
data Point { x: F64, y: F64 }

const origin = Point { x: 0.0, y: 0.0 }

fn Point.plus(self, step: Point) -> Point { Point { x: @x + step.x, y: @y + step.y } }

fn Point.minus(self, other: Point) -> Point { Point { x: @x - other.x, y: @y - other.y } }

fn Point.scaled(self, factor: F64) -> Point { Point { x: @x * factor, y: @y * factor } }

fn Point.length(self) -> F64 { (@x * @x + @y * @y).sqrt() }

fn Point.turned(self, turns: F64) -> Point {
  (sine, cosine) = ((turns * tau).sin(), (turns * tau).cos())
  Point { x: @x * cosine - @y * sine, y: @x * sine + @y * cosine }
}

data Segment { from: Point, to: Point }

// Closer than this, only the floats' rounding keeps two things apart.
const hair = 1e-9

// Returns 1 or -1 for the side of the line that the point is on, or 0 if it's on the line.
fn Segment.side_of(self, point: Point) -> Int {
  (along, across) = (@to.minus(@from), point.minus(@from))
  area = along.x * across.y - along.y * across.x
  if area.abs() <= hair * along.length() { 0 } else if area > 0.0 { 1 } else { -1 }
}

fn Segment.has(self, point: Point) -> Bool {
  (back, ahead) = (@from.minus(point), @to.minus(point))
  is_between = back.x * ahead.x + back.y * ahead.y < 0.0
  back.length() <= hair or ahead.length() <= hair or (is_between and @side_of(point) == 0)
}

fn Segment.straddles(self, other: Segment) -> Bool { other.side_of(@from) * other.side_of(@to) < 0 }

fn Segment.meets(self, other: Segment) -> Bool {
  (@straddles(other) and other.straddles(self))
    or @has(other.from)
    or @has(other.to)
    or other.has(@from)
    or other.has(@to)
}

// Returns a step for each listed side.
fn steps(shape: Shape) -> List<Point> {
  total = shape.listed_length()
  var found = List<Point>(), heading = 0.0
  for i, side in shape.sides {
    heading += 0.5 - shape.angles[i].to_float()
    found.push(Point { x: side.value.div(total).to_float(), y: 0.0 }.turned(heading))
  }

  found
}

// Returns the step from the outline's start to its end. One that repeats always closes, since its
// angles make exactly one turn.
fn gap(shape: Shape) -> Point {
  var end = origin
  if shape.repeat == 1 {
    for step in steps(shape) { end = end.plus(step) }
  }

  end
}

// These three take a shape whose angles have the right total.
pub fn closes(shape: Shape) -> Bool { gap(shape).length() * 100.0 <= F64(tolerance_percent) }

// A long, thin shape still `closes` if a short side is far off. The miss has to pass a tenth of the
// shortest side by more than rounding could add. A `hair` would hide the miss of a very long strip.
pub fn has_wide_miss(shape: Shape) -> Bool {
  rounding = 16.0 * F64.epsilon() * F64(shape.sides.size)
  miss = gap(shape).length() - rounding
  steps(shape).any(step => miss * 10.0 > step.length())
}

pub fn meets_itself(shape: Shape) -> Bool {
  has_notch = shape.angles.any(angle => Fraction.of(1, 2).is_below(angle))
  if not has_notch { return false }

  // Share any small gap among the sides, so that the last doesn't overshoot across the first.
  error = gap(shape)
  closed = steps(shape).map(step => step.plus(error.scaled(-step.length())))

  // By symmetry, if any two sides meet, then one of the first repetition's does.
  last = closed.size * shape.repeat - 1
  var first = List<Segment>(), at = origin
  for repetition in 0..shape.repeat {
    for position, step in closed {
      index = closed.size * repetition + position
      side = Segment { from: at, to: at.plus(step.turned(F64(repetition) / F64(shape.repeat))) }
      for earlier, other in first {
        are_neighbors = index == earlier + 1 or (earlier == 0 and index == last)
        if not are_neighbors and side.meets(other) { return true }
      }

      if repetition == 0 { first.push(side) }
      at = side.to
    }
  }

  false
}
