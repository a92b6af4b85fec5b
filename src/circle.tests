import math

test "agrees with floats, over several turns either way" {
  step = each(-50..=50)
  (cosine, sine) = Circle(60).cosine_and_sine(Fraction.of(step, 23))
  radians = math.tau * F64(step) / 23.0
  expect (cosine.to_float() - radians.cos()).abs() < 1e-14
  expect (sine.to_float() - radians.sin()).abs() < 1e-14
}

test "is as precise as it was asked to be" {
  precision = each(1, 100, 3000)
  limit = Fraction(Integer.from_int(1), Integer.from_int(1).shl(precision))
  circle = Circle(precision)
  halves = [
    circle.cosine_and_sine(Fraction.of(5, 6)).0,
    circle.cosine_and_sine(Fraction.of(1, 12)).1,
  ]
  for half in halves { expect half.sub(Fraction.of(1, 2)).abs().is_below(limit) }
}
