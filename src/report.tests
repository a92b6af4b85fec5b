// The claims stop at the values that are worded, so these tests read the printed text back.
import server/scenarios { run_command }
import ./command { expect_golden, with_tool }
import ./fraction { Fraction }
import ./model { every_tile, every_way, lay, least_rotation }
import ./samples { Sample, catalog_of, counting_of, cross, half_triangle, regular, star }
import ./shapes { Shape }
import ./surveys { Limits }

// Reads a name such as b.2' as the tile that it stands for.
fn named_tile(shapes: [Shape], name: Str) -> model.Laid {
  (shape_name, some(number)) = name.trim_suffix("'").cut_last('.') else panic("there's no dot")
  shape = shapes.find_where(each => each.name == shape_name) else panic("there's no such shape")
  position = number.to_int() else panic("there's no number")
  lay(shapes, shape, position - 1, name.ends_with("'"))
}

pub fn printed_list(counting: Counting, limits: Limits = Limits {}) -> Text {
  var text = ""
  meeting_points(
    counting,
    surveys.of(counting, counting.verdict(), limits),
    bytes => text.add(bytes.utf8_lossy()),
  )
  text
}

test "the printed ways are those of laying every tile in every position" (
  a: Sample,
  b: Sample,
  one_sided: (Bool, Bool),
) {
  counting = counting_of(a.described("a", one_sided.0) + b.described("b", one_sided.1))
  shapes = counting.catalog.shapes
  tiles = every_tile(shapes)
  text = printed_list(counting)
  printed = text.lines().filter(line => line.starts_with("    ")).map(line => {
    least_rotation(line.cut('(').0.words().map(name => {
      tiles.find(named_tile(shapes, name)) else panic("a one-sided tile was flipped")
    }))
  })

  expect printed.sorted() == every_way(tiles)
  expect text.contains("Corners can meet in {printed.size.with_commas()} way")
}

test "each printed corner has the angle and sides on its row" (a: Sample, b: Sample) {
  catalog = catalog_of(a.described("a", true) + b.described("b", false))
  var seen = List<model.Laid>()
  for row in corners(catalog).lines()[2..] {
    if row.contains("flipped") { continue }
    words = row.words().list()
    for name in words[4..] {
      tile = named_tile(catalog.shapes, name)
      expect Fraction.parse(words[1]) == tile.angles[0]
      expect Fraction.parse(words[2].trim_suffix(",")) == tile.sides[0]
      expect Fraction.parse(words[3]) == tile.sides.last()
      seen.push(tile)
    }
  }

  tiles = every_tile(catalog.shapes)
  expect seen.size == tiles.size and tiles.all(tile => seen.has(tile))
}

test "lists the kinds of corner" with scenarios {
  with_tool(() => {
    expect run_command("-", input: half_triangle("")).stdout.starts_with("""
      CORNERS
        kind  turn  sides     corners
        A     1/4   1, 1.732  half.1
        B     1/6   2, 1      half.2
        C     1/12  1.732, 2  half.3
        D     1/4   1.732, 1  half.1'
        E     1/6   1, 2      half.2'
        F     1/12  2, 1.732  half.3'
        A corner that ends in ' is on a flipped tile.
      """)
  })
}

test "lists the meeting points" with scenarios {
  with_tool(() => {
    expect run_command("-", input: regular([3, 6])).stdout.contains("""
      MEETING POINTS (each sort's share of them all, and then its ways, clockwise)
        3B (3 x 1/3): share 0 to 1
          p6.1 p6.1 p6.1
        2A + 2B (2 x 1/6 + 2 x 1/3): share 0 to 1
          p3.1 p3.1 p6.1 p6.1
          p3.1 p6.1 p3.1 p6.1
        4A + B (4 x 1/6 + 1/3): share 0 to 1
          p3.1 p3.1 p3.1 p3.1 p6.1
        6A (6 x 1/6): share 0 to 1
          p3.1 p3.1 p3.1 p3.1 p3.1 p3.1
        Corners can meet in 5 ways.
      """)
  })
}

test "marks the ways that no repeating floor has" with scenarios {
  with_tool(() => {
    report = run_command("-", input: regular([4]) + star).stdout
    expect report.contains("""
          p4.1 p4.1 p4.1 p4.1
          p4.1 p4.1 p4.1 star.1 (in no repeating floor)

      """)
    expect run_command("-", input: cross).stdout
      .contains("A + C (1/4 + 3/4): in no repeating floor\n")
  })
}

test "every way with a useless shape is marked" with scenarios {
  with_tool(() => expect_golden("useless-star"))
}
