test "each spelling of a number gives the same fraction" {
  expect Fraction.parse(each("3/8", "6/16", "0.375", ".3750")) == Fraction.of(3, 8)
  expect Fraction.parse(each("2", "2.0", "4/2")) == Fraction.of(2)
}

test "anything else is refused" {
  expect Fraction.parse(
    each("", ".", "/", "1/0", "-1", "+1", "1/2/3", "1.2.3", "1.5/2", "1e3", "½")
  ) is none
}

test "a fraction prints in its lowest terms" {
  expect "{Fraction.of(6, 16)} {Fraction.of(-4, 2)} {Fraction.of(0, 7)}" == "3/8 -2 0"
}

type Denominator = Int where 1 <= it <= 1000

test "arithmetic agrees with cross-multiplying" (a: i16, b: Denominator, c: i16, d: Denominator) {
  x = Fraction.of(a, b)
  y = Fraction.of(c, d)
  expect x.add(y) == Fraction.of(a * d + c * b, b * d)
  expect x.mul(y) == Fraction.of(Int(a) * c, b * d)
  if c > 0 { expect x.div(y) == Fraction.of(a * d, b * c) }
  expect x.is_below(y) == (a * d < c * b)
  expect (x == y) == (a * d == c * b)
}

// The proofs take two lengths to match only if they're `==`, and that rests on gcd, which isn't
// proved.
test "equal values are equal, however large their common factor" (
  a: u64,
  b: u64,
  factors: [u64; 3],
) {
  (above, below) = (big.Nat.from_u64(a).to_integer(), big.Nat.from_u64(b).to_integer().add_int(1))
  factor = big.Nat.from_limbs(factors).to_integer().add_int(1)
  expect Fraction(above.mul(factor), below.mul(factor)) == Fraction(above, below)
}
