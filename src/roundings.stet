// Spots the angles that look like a whole number of degrees, rounded.
import big { Integer }
import ./fraction { Fraction }

// With fewer places, every decimal is that near to a whole number of degrees.
const least_places = 3

// Returns those degrees in turns, if the angle is a decimal that misses them by less than 1 in its
// last place.
pub fn meant_by(written: Str) -> Fraction? {
  places = (try written.cut('.').1).size
  if places < least_places { return none }

  angle = try Fraction.parse(written)
  degrees = angle.mul(Fraction.of(360)).rounded(:half_even)
  meant = Fraction(degrees, Integer.from_int(360))
  last_place = Fraction(Integer.from_int(1), Integer.from_int(10).pow(places))
  if angle == meant or not angle.sub(meant).abs().is_below(last_place) { return none }
  meant
}
