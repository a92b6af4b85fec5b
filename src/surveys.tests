// What the limits leave out of the report. test/limits.sh tries them at their real sizes.
import server/scenarios
import ./command { expect_golden, with_tool }
import ./report { printed_list }
import ./samples { Sample, counting_of, cross, regular, rhombus, star }

// Tries each limit at the set's own count and at one less, and expects the whole list with just
// that limit's part cut out.
fn expect_limits_apply(counting: Counting) {
  whole = printed_list(counting)
  lines = whole.lines()
  entries = lines[2..lines.size - 1]
  if entries.is_empty() { return }

  way_count = entries.count(line => line.starts_with("    "))
  sort_count = entries.size - way_count
  limits = Limits {
    listed_ways: way_count - each(0, 1),
    sorts_with_shares: sort_count - each(0, 1),
  }

  var expected = "\n{lines[1]}\n"
  for line in entries {
    if way_count > limits.listed_ways and line.starts_with("    ") { continue }
    bare = line.cut(':').0.trim_suffix(" (in no repeating floor)")
    expected.add("{if sort_count > limits.sorts_with_shares { bare } else { line }}\n")
  }

  if sort_count > limits.sorts_with_shares {
    expected.add("  There are {sort_count.with_commas()} sorts, which is more than ")
    expected.add("{limits.sorts_with_shares.with_commas()}, so their shares aren't worked out.\n")
  }

  expected.add(
    if way_count > limits.listed_ways {
      "  Corners can meet in more than {limits.listed_ways.with_commas()} ways, so the ways aren't listed.\n"
    } else {
      "{lines[lines.size - 1]}\n"
    }
  )

  expect printed_list(counting, limits) == expected
}

test "each limit leaves out just its own part, and only once it's passed" (a: Sample, b: Sample) {
  expect_limits_apply(counting_of(a.described("a", true) + b.described("b", false)))
}

test "without shares nothing is marked, for a useless shape or a set that's ruled out" {
  expect_limits_apply(counting_of(each(regular([4]) + star, Text(cross))))
}

// The things that can multiply the ways for thin tips to meet.
type Variety = angles | colors | flips

// These sets have from a few million ways to some 10^70, so any code that goes through them fails.
test "a list that's too long is left out whole, whatever makes it long" {
  tips = each(40, 60, 120)
  text = printed_list(counting_of(match each(Variety.all) {
    :angles => rhombus("a", tips) + rhombus("b", tips / 2)
    :colors => rhombus("a", 2 * tips) + rhombus("b", 2 * tips)
    :flips => "shape a\nangles 1/{tips} {tips / 2 - 1}/{tips} 1/2 1/{tips} {tips / 2 - 1}/{tips}\n"
      + "sides 3 1 2 3 3"
  }))

  expect not text.contains("\n    ")
  expect text.ends_with(
    "\n  Corners can meet in more than 1,000,000 ways, so the ways aren't listed.\n"
  )
}

test "with over a million ways, the report has just the sorts" with scenarios {
  with_tool(() => expect_golden(each("thin-rhombuses", "two-colors")))
}

test "a set with over a million ways can still be ruled out" with scenarios {
  with_tool(() => expect_golden("thin-stars", exit_code: 1))
}

test "ways that flip a tile count toward the million only if it may be flipped" with scenarios {
  with_tool(() => expect_golden(each("one-sided-spike", "spike")))
}
