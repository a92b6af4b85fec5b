// Spots the angles that look like a whole number of degrees, rounded. They only get a warning, so
// they're kept apart from the shapes, where nothing else can depend on them.
import big { Integer }
import ./fraction { Fraction }

// `meant` is in turns.
pub data Rounding { shape_name: Text, written: Text, meant: Fraction }

// With fewer places, every decimal is that near to a whole number of degrees.
const least_places = 3

// Returns none unless the angle is a decimal that misses by less than 1 in its last place.
pub fn find(shape_name: Str, written: Str) -> Rounding? {
  places = (try written.cut('.').1).size
  if places < least_places { return none }

  angle = try Fraction.parse(written)
  degrees = angle.mul(Fraction.of(360)).rounded(:half_even)
  meant = Fraction(degrees, Integer.from_int(360))
  last_place = Fraction(Integer.from_int(1), Integer.from_int(10).pow(places))
  if angle == meant or not angle.sub(meant).abs().is_below(last_place) { return none }
  Rounding { shape_name, written, meant }
}
