import ./samples { counting_of, proportions_of, regular }

fn ratios_of(text: Str) -> List<Text> {
  proportions_of(text).ratios.map(ratio => "{ratio.shapes} = {ratio.counts}")
}

test "shapes that can vary have no ratio" { expect ratios_of(regular([3, 4, 6])).is_empty() }

test "a ratio is found while another shape is free" {
  // At 3.7.42 there are 42 points for each 42-gon, and triangles can also meet on their own.
  expect ratios_of(regular([3, 7, 42])) == ["[1, 2] = [6, 1]"]
}

test "separate groups have separate ratios, and a useless shape has none" {
  larger = regular([3, 7, 42]).replace("sides 1", "sides 2")
  expect ratios_of(regular([5, 11, 10, 13]) + larger) == ["[0, 2] = [4, 1]", "[5, 6] = [6, 1]"]
}

test "a pair that only agrees in the solutions at hand isn't called forced" {
  // 4.8.8 has one of each, but squares can also meet on their own.
  one_of_each = [1, 1, 4, 0].map(count => Integer.from_int(count)).list()
  expect find(counting_of(regular([4, 8])), [one_of_each, one_of_each]).is_empty()
}

// In a grid of squares, each `bumps` has a `notches` on all four sides, and plain ones fill the
// rest.
test "a forced ratio is the one that a real floor has" {
  bumps = "shape bumps\nangles 1/4 5/8 1/4 5/8\nsides 1 0.707 0.707 1\nrepeat 4\n"
  notches = "shape notches\nangles 1/4 3/8 3/4 3/8 1/4\nsides 1 0.707 0.707 1 3\nrepeat 2\n"
  plain = "shape plain\nangles 1/4\nsides 3\nrepeat 4\n"
  expect ratios_of(bumps + notches + plain) == ["[0, 1] = [1, 2]"]
}
