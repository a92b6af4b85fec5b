// The claims stop at the values that are worded, so these tests read the printed text back.
import ./fraction { Fraction }
import ./model { every_tile, every_way, lay, least_rotation }
import ./samples { Sample, catalog_of, counting_of, cross, regular, star }
import ./shapes { Shape }
import ./surveys { Limits }

// Reads a name such as b.2' as the tile that it stands for.
fn named_tile(shapes: [Shape], name: Str) -> model.Laid {
  (shape_name, some(number)) = name.trim_suffix("'").cut_last('.') else panic("there's no dot")
  shape = shapes.find_where(each => each.name == shape_name) else panic("there's no such shape")
  position = number.to_int() else panic("there's no number")
  lay(shapes, shape, position - 1, name.ends_with("'"))
}

fn printed_list(counting: Counting, limits: Limits = Limits {}) -> Text {
  var text = ""
  meeting_points(
    counting,
    surveys.of(counting, counting.verdict(), limits),
    bytes => text.add(bytes.utf8_lossy()),
  )
  text
}

test "the printed ways are those of laying every tile in every position" (
  a: Sample,
  b: Sample,
  one_sided: (Bool, Bool),
) {
  counting = counting_of(a.described("a", one_sided.0) + b.described("b", one_sided.1))
  shapes = counting.catalog.shapes
  tiles = every_tile(shapes)
  text = printed_list(counting)
  printed = text.lines().filter(line => line.starts_with("    ")).map(line => {
    least_rotation(line.cut('(').0.words().map(name => {
      tiles.find(named_tile(shapes, name)) else panic("a one-sided tile was flipped")
    }))
  })

  expect printed.sorted() == every_way(tiles)
  expect text.contains("Corners can meet in {printed.size.with_commas()} way")
}

// Tries each limit at the set's own count and at one less, and expects the whole list with just
// that limit's part cut out.
fn expect_limits_apply(counting: Counting) {
  whole = printed_list(counting)
  lines = whole.lines()
  entries = lines[2..lines.size - 1]
  if entries.is_empty() { return }

  way_count = entries.count(line => line.starts_with("    "))
  sort_count = entries.size - way_count
  limits = Limits {
    listed_ways: way_count - each(0, 1),
    sorts_with_shares: sort_count - each(0, 1),
  }

  var expected = "\n{lines[1]}\n"
  for line in entries {
    if way_count > limits.listed_ways and line.starts_with("    ") { continue }
    bare = line.cut(':').0.trim_suffix(" (in no repeating floor)")
    expected.add("{if sort_count > limits.sorts_with_shares { bare } else { line }}\n")
  }

  if sort_count > limits.sorts_with_shares {
    expected.add("  There are {sort_count.with_commas()} sorts, which is more than ")
    expected.add("{limits.sorts_with_shares.with_commas()}, so their shares aren't worked out.\n")
  }

  expected.add(
    if way_count > limits.listed_ways {
      "  Corners can meet in more than {limits.listed_ways.with_commas()} ways, so the ways aren't listed.\n"
    } else {
      "{lines[lines.size - 1]}\n"
    }
  )

  expect printed_list(counting, limits) == expected
}

test "each limit leaves out just its own part, and only once it's passed" (a: Sample, b: Sample) {
  expect_limits_apply(counting_of(a.described("a", true) + b.described("b", false)))
}

test "without shares nothing is marked, for a useless shape or a set that's ruled out" {
  expect_limits_apply(counting_of(each(regular([4]) + star, Text(cross))))
}

// A rhombus whose tip is this part of a turn, which has to be even.
fn rhombus(name: Str, tips: Int) -> Text {
  "shape {name}\nangles 1/{tips} {tips / 2 - 1}/{tips}\nsides 1 1\nrepeat 2\n"
}

// The things that can multiply the ways for thin tips to meet.
type Variety = angles | colors | flips

// These sets have from a few million ways to some 10^70, so any code that goes through them fails.
test "a list that's too long is left out whole, whatever makes it long" {
  tips = each(40, 60, 120)
  text = printed_list(counting_of(match each(Variety.all) {
    :angles => rhombus("a", tips) + rhombus("b", tips / 2)
    :colors => rhombus("a", 2 * tips) + rhombus("b", 2 * tips)
    :flips => "shape a\nangles 1/{tips} {tips / 2 - 1}/{tips} 1/2 1/{tips} {tips / 2 - 1}/{tips}\n"
      + "sides 3 1 2 3 3"
  }))

  expect not text.contains("\n    ")
  expect text.ends_with(
    "\n  Corners can meet in more than 1,000,000 ways, so the ways aren't listed.\n"
  )
}

test "each printed corner has the angle and sides on its row" (a: Sample, b: Sample) {
  catalog = catalog_of(a.described("a", true) + b.described("b", false))
  var seen = List<model.Laid>()
  for row in corners(catalog).lines()[2..] {
    if row.contains("flipped") { continue }
    words = row.words().list()
    for name in words[4..] {
      tile = named_tile(catalog.shapes, name)
      expect Fraction.parse(words[1]) == tile.angles[0]
      expect Fraction.parse(words[2].trim_suffix(",")) == tile.sides[0]
      expect Fraction.parse(words[3]) == tile.sides.last()
      seen.push(tile)
    }
  }

  tiles = every_tile(catalog.shapes)
  expect seen.size == tiles.size and tiles.all(tile => seen.has(tile))
}
