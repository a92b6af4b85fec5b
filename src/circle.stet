// Sines and cosines to any precision, for areas that floats would get wrong.
import big { Integer }
import ./fraction { Fraction }

// Each term of a series is cut short, and these extra bits take up what that loses.
const guard_bits = 64

// Its numbers are whole, in units of 2^-bits.
pub type Circle { bits: Size, tau: Integer }

// Its answers will be off by less than 2^-precision.
pub fn Circle.new(precision: Size) -> Circle {
  bits = precision + guard_bits

  // Machin's formula
  tau = arccotangent(5, bits).mul_int(32).sub(arccotangent(239, bits).mul_int(8))
  Circle { bits, tau }
}

pub fn Circle.cosine_and_sine(self, turns: Fraction) -> (Fraction, Fraction) {
  laps = turns.numerator.div_rem_floor(turns.denominator) else panic("the divisor isn't zero")
  radians = quotient(@tau.mul(laps.remainder), turns.denominator)
  one = Integer.from_int(1).shl(@bits)

  // The terms of Taylor's series go to the cosine, the sine, and then against each of them.
  var sums = List.filled(4, Integer.from_int(0)), term = one, index = 0
  while not term.is_zero() {
    sums[index % 4] = sums[index % 4].add(term)
    index += 1
    term = quotient(term.mul(radians).shr(@bits), Integer.from_int(index))
  }

  (Fraction(sums[0].sub(sums[2]), one), Fraction(sums[1].sub(sums[3]), one))
}

fn arccotangent(number: Int, bits: Size) -> Integer {
  var power = quotient(Integer.from_int(1).shl(bits), Integer.from_int(number))
  var total = Integer.from_int(0), index = 1
  while not power.is_zero() {
    total = total.add(quotient(power, Integer.from_int(index)))
    power = quotient(power, Integer.from_int(-number * number))
    index += 2
  }

  total
}

fn quotient(number: Integer, divisor: Integer) -> Integer {
  number.div_rounded(divisor, :down) else panic("the divisor isn't zero")
}
