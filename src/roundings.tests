test "a miss of just 1 in the last place isn't a rounding" {
  expect meant_by(each("0.001", "0.249", "0.2501", "0.999")) is none
}

test "the places can be many, and need no digit before the point" {
  expect meant_by(each(".333", "00.334", "0.3333333333333333333333333333333")) == Fraction.of(1, 3)
}

test "only whole degrees are suggested" {
  expect meant_by("0.142857") is none
  expect meant_by("0.063") == Fraction.of(23, 360)
}
