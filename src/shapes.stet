// The shapes that a maker has cut, and what makes a list of angles and sides a real tile.
import ./fraction { Fraction }
import ./outline

// The inside angle of a corner, in turns. Above 1/2 it's a notch, as between a star's points.
pub type Angle = Fraction where it.numerator.sign() > 0 and it.numerator.compare(it.denominator) < 0

// A side's length, with the maker's spelling of it for the report.
pub data Length { value: Fraction, spelling: Text } where not value.is_zero()

// The angles and sides go clockwise around the tile, and `sides[i]` leaves the corner that has
// `angles[i]`. The whole outline is those lists, `repeat` times over.
pub data Shape {
  name: Text,
  is_one_sided: Bool = false,
  angles: List<Angle>,
  sides: List<Length>,
  repeat: u32 = 1,
} where angles.size == sides.size, angles.size > 0, repeat > 0

// The total of the listed sides, which is the perimeter unless they repeat.
pub fn Shape.listed_length(self) -> Fraction {
  var total = Fraction.of(0)
  for side in @sides { total = total.add(side.value) }
  total
}

pub type Flaw =
  | too_few_corners
  | wrong_angle_total(total: Fraction, expected: Fraction)
  | not_closed
  | meets_itself

// Returns the reason why no tile has this outline, if there's one.
pub fn Shape.flaw(self) -> Flaw? {
  corner_count = @angles.size * @repeat
  if corner_count < 3 { return :too_few_corners }

  var listed = Fraction.of(0)
  for angle in @angles { listed = listed.add(angle) }
  total = listed.mul(Fraction.of(@repeat))
  expected = Fraction.of(corner_count - 2, 2)
  if total != expected { return :wrong_angle_total(total, expected) }
  if not outline.closes(self) { return :not_closed }
  if outline.meets_itself(self) { return :meets_itself }

  none
}

pub Flaw is Shown {
  fn text(self) -> Text {
    match self {
      :too_few_corners => "a tile needs at least 3 corners"
      :wrong_angle_total(total, expected) =>
        "its angles total {total} of a turn, but with that many corners they must total {expected}"
      :not_closed => "its outline doesn't close. Each side goes after the corner that it leaves"
      :meets_itself => "its outline crosses or touches itself"
    }
  }
}
