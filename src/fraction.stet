// Exact fractions of any size, for angles, lengths and proportions.
import big { Integer }

// A fraction is kept in its lowest terms, so `==` compares values.
pub type Fraction { pub readonly numerator: Integer, pub readonly denominator: Integer }
  claim @denominator.value() > 0

pub fn Fraction.new(numerator: Integer, denominator: Integer) -> Fraction {
  require denominator.sign() > 0
  claim result.numerator.value() * denominator.value()
    == numerator.value() * result.denominator.value()

  common = gcd(numerator, denominator)
  if common.is_zero() { panic("a positive number has a positive divisor") }
  Fraction {
    numerator: divide_exactly(numerator, common),
    denominator: divide_exactly(denominator, common),
  }
}

pub fn Fraction.of(numerator: Int, denominator: Int = 1) -> Fraction {
  require denominator > 0

  Fraction(Integer.from_int(numerator), Integer.from_int(denominator))
}

pub fn Fraction.whole(number: Integer) -> Fraction {
  Fraction { numerator: number, denominator: Integer.from_int(1) }
}

pub fn gcd(a: Integer, b: Integer) -> Integer {
  claim result.value() >= 0

  a.magnitude.gcd(b.magnitude).to_integer()
}

// Divides a number by one of its divisors.
pub fn divide_exactly(number: Integer, divisor: Integer) -> Integer {
  claim result.value() * divisor.value() == number.value()

  division = number.div_rem_truncated(divisor) else panic("the divisor isn't zero")
  if not division.remainder.is_zero() { panic("the division is exact") }
  division.quotient
}

pub spec fn is_rounded_up(quotient: Int, number: Int, divisor: Int) -> Bool {
  (quotient - 1) * divisor < number <= quotient * divisor
}

pub fn divide_up(number: Integer, divisor: Integer) -> Integer {
  require divisor.sign() > 0
  claim is_rounded_up(result.value(), number.value(), divisor.value())

  number.div_rounded(divisor, :ceiling) else panic("the divisor isn't zero")
}

// Reads a number with no sign, written as 3, 3/8 or 0.375.
pub fn Fraction.parse(text: Str) -> Fraction? {
  if text.cut('/') is (above, some(below)) {
    denominator = try parse_digits(below)
    if denominator.is_zero() { return none }
    return Fraction(try parse_digits(above), denominator)
  }

  (whole, after_point) = text.cut('.')
  places = after_point else ""
  Fraction(try parse_digits("{whole}{places}"), Integer.from_int(10).pow(places.size))
}

fn parse_digits(text: Str) -> Integer? { (try big.Nat.parse_decimal(text)).to_integer() }

pub fn Fraction.is_zero(self) -> Bool { @numerator.is_zero() }

pub fn Fraction.is_below(self, other: Fraction) -> Bool {
  @numerator.mul(other.denominator).compare(other.numerator.mul(@denominator)) < 0
}

pub fn Fraction.neg(self) -> Fraction {
  Fraction { numerator: @numerator.neg(), denominator: @denominator }
}

pub fn Fraction.abs(self) -> Fraction {
  Fraction { numerator: @numerator.abs(), denominator: @denominator }
}

pub fn Fraction.add(self, other: Fraction) -> Fraction {
  numerator = @numerator.mul(other.denominator).add(other.numerator.mul(@denominator))
  Fraction(numerator, @denominator.mul(other.denominator))
}

pub fn Fraction.sub(self, other: Fraction) -> Fraction { @add(other.neg()) }

pub fn Fraction.mul(self, other: Fraction) -> Fraction {
  Fraction(@numerator.mul(other.numerator), @denominator.mul(other.denominator))
}

pub fn Fraction.div(self, other: Fraction) -> Fraction {
  require other.numerator.sign() > 0

  Fraction(@numerator.mul(other.denominator), @denominator.mul(other.numerator))
}

pub fn Fraction.rounded(self, rounding: Round) -> Integer {
  @numerator.div_rounded(@denominator, rounding) else panic("the denominator isn't zero")
}

// Returns the nearest float to a fraction from 0 to 1.
pub fn Fraction.to_float(self) -> F64 {
  @numerator.divide_to_float(@denominator) else panic("the fraction is at most 1")
}

pub Fraction is Shown {
  fn text(self) -> Text {
    if @denominator.to_int() == 1 { "{@numerator}" } else { "{@numerator}/{@denominator}" }
  }
}
