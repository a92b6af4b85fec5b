import ./samples { counting_of, proportions_of, regular }

fn ratios_of(text: Str) -> List<Text> {
  proportions_of(text).ratios.map(ratio => "{ratio.shapes} = {ratio.counts}")
}

test "shapes that can vary have no ratio" { expect ratios_of(regular([3, 4, 6])).is_empty() }

test "a ratio is found while another shape is free" {
  // At 3.7.42 there are 42 points for each 42-gon, and triangles can also meet on their own.
  expect ratios_of(regular([3, 7, 42])) == ["[1, 2] = [6, 1]"]
}

test "separate groups have separate ratios, and a useless shape has none" {
  larger = regular([3, 7, 42]).replace("sides 1", "sides 2")
  expect ratios_of(regular([5, 11, 10, 13]) + larger) == ["[0, 2] = [4, 1]", "[5, 6] = [6, 1]"]
}

test "a pair that only agrees in the solutions at hand isn't called forced" {
  // 4.8.8 has one of each, but squares can also meet on their own.
  one_of_each = [1, 1, 4, 0].map(count => Integer.from_int(count)).list()
  expect find(counting_of(regular([4, 8])), [one_of_each, one_of_each]).is_empty()
}
