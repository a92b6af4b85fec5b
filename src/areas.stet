// Measures each shape, to six significant digits. A thin tile's area is the small difference of
// large numbers, and lengths can be of any size, so this uses no floats.
import big { Integer }
import ./circle { Circle }
import ./fraction { Fraction }
import ./shapes { Shape }

const significant_digits = 6

// The rounded area of one tile of each shape, as a whole number of units. A unit is 10^-places.
pub data Areas { units: List<Integer>, places: Size } where every area in units { area.sign() > 0 }

pub fn of(shapes: [Shape]) -> Areas {
  claim result.units.size == shapes.size

  rounded = shapes.map(shape => measure(shape))
  var places: Size = 0
  for area in rounded { places = max(places, -area.exponent) }
  Areas { units: rounded.map(area => area.digits.mul(ten_to(places + area.exponent))), places }
}

// Converts a whole number of the sides' unit squared.
pub fn Areas.in_units(self, area: Integer) -> Integer { area.mul(ten_to(@places)) }

// Over the area's own denominator, this is its number of units.
pub spec fn Areas.numerator_in_units(self, area: Fraction) -> Int {
  area.numerator.value() * big.power(10, @places)
}

// Writes a shape's area as a plain decimal, with no needless zeros.
pub fn Areas.decimal(self, shape: Size) -> Text {
  digits = @units[shape].decimal().pad_start(@places + 1, '0')
  point = digits.size - @places
  var end = digits.size
  while end > point and digits[end - 1] == '0' { end -= 1 }
  if end == point { digits[..point] } else { "{digits[..point]}.{digits[point..end]}" }
}

// The number `digits` times 10^exponent.
data Rounded { digits: Integer, exponent: Int }

fn Rounded.value(self) -> Fraction { Fraction.whole(@digits).mul(power_of_ten(@exponent)) }

// Doubles the precision until it settles the rounding. None would settle a tie, so an area counts
// as one once it's far closer to it than its lengths' own digits could bring it.
fn measure(shape: Shape) -> Rounded {
  longest = shape.sides.map(side => side.spelling.size).max() else panic("a shape has sides")
  tie = power_of_ten(-60 - 4 * longest)
  var precision: Size = 64
  loop {
    area = estimate(shape, Circle(precision))
    error = greatest_error(shape, precision)
    if error.is_below(area) {
      is_settled = round(area.sub(error)).value() == round(area.add(error)).value()
      if is_settled or error.is_below(area.mul(tie)) { return round(area) }
    }

    precision *= 2
  }
}

// A point, or the step from one point to another.
data Point { x: Fraction, y: Fraction }

fn origin() -> Point { Point { x: Fraction.of(0), y: Fraction.of(0) } }

fn Point.plus(self, step: Point) -> Point { Point { x: @x.add(step.x), y: @y.add(step.y) } }

fn Point.scaled(self, factor: Fraction) -> Point { Point { x: @x.mul(factor), y: @y.mul(factor) } }

// Only the circle's answers are inexact.
fn estimate(shape: Shape, circle: Circle) -> Fraction {
  // Twice the area between the listed sides and the chord from their start to their end.
  var doubled = Fraction.of(0), at = origin()
  for step in closed_steps(shape, circle) {
    doubled = doubled.add(at.x.mul(step.y).sub(at.y.mul(step.x)))
    at = at.plus(step)
  }

  // Each repetition also has the triangle from its chord to the tile's center.
  if shape.repeat > 2 {
    (cosine, sine) = circle.cosine_and_sine(Fraction.of(1, 2 * shape.repeat))
    chord_squared = at.x.mul(at.x).add(at.y.mul(at.y))
    doubled = doubled.add(chord_squared.mul(cosine).div(sine.add(sine)))
  }

  // Sharing a miss can turn a very thin outline inside out.
  doubled.mul(Fraction.of(shape.repeat, 2)).abs()
}

// Returns a step for each listed side, less its share of any miss. An outline that repeats always
// closes.
fn closed_steps(shape: Shape, circle: Circle) -> List<Point> {
  var steps = List<Point>(), heading = Fraction.of(0), end = origin()
  for i, side in shape.sides {
    heading = heading.add(Fraction.of(1, 2).sub(shape.angles[i]))
    (x, y) = circle.cosine_and_sine(heading)
    step = Point { x, y }.scaled(side.value)
    end = end.plus(step)
    steps.push(step)
  }

  if shape.repeat > 1 { return steps }
  total = shape.listed_length()
  List.filled_by(steps.size, i => steps[i].plus(end.scaled(shape.sides[i].value.div(total).neg())))
}

// An estimate adds up products of two sides, `repeat` times over. Dividing by the sine, which is at
// least 2 / repeat, magnifies the error by up to the square of that.
fn greatest_error(shape: Shape, precision: Size) -> Fraction {
  factor = Integer.from_int(shape.repeat).pow(3).mul_int(16)
  total = shape.listed_length()
  total.mul(total).mul(Fraction(factor, Integer.from_int(1).shl(precision)))
}

// Takes a number above 0.
fn round(number: Fraction) -> Rounded {
  var leading = number.numerator.decimal().size - number.denominator.decimal().size
  if number.is_below(power_of_ten(leading)) { leading -= 1 }
  exponent = leading + 1 - significant_digits
  Rounded { digits: number.div(power_of_ten(exponent)).rounded(:half_up), exponent }
}

fn ten_to(exponent: Size) -> Integer { Integer.from_int(10).pow(exponent) }

fn power_of_ten(exponent: Int) -> Fraction {
  Fraction(ten_to(max(exponent, 0)), ten_to(max(-exponent, 0)))
}
