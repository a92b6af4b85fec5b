import ./catalog { Catalog, Corner }
import ./fraction { Fraction }
import ./names
import ./samples { Sample, catalog_of, half_triangle, regular }
import ./shapes { Shape }
import ./ways { each_way }

fn all_ways(catalog: Catalog) -> List<List<Corner>> {
  var ways = List<List<Corner>>()
  for meeting in find(catalog.kinds) {
    for ring in meeting.orders { ways.append(each_way(catalog, ring).list()) }
  }

  ways
}

fn named_ways(text: Str) -> List<Text> {
  catalog = catalog_of(text)
  all_ways(catalog).map(way => way.map(corner => names.of_corner(catalog, corner)).join(" "))
}

test "regular polygons meet in the 17 known combinations" {
  catalog = catalog_of(regular([3, 4, 5, 6, 7, 8, 9, 10, 11, 12, 15, 18, 20, 24, 42]))
  expect find(catalog.kinds).size == 17

  // The 21 known orders, and the mirror images of the 8 that differ from theirs.
  expect all_ways(catalog).size == 29
}

test "two colors of square make the six necklaces of four beads" {
  expect named_ways(regular([4]) + regular([4]).replace("p4", "b")) == [
    "p4.1 p4.1 p4.1 p4.1",
    "p4.1 p4.1 p4.1 b.1",
    "p4.1 p4.1 b.1 b.1",
    "p4.1 b.1 p4.1 b.1",
    "p4.1 b.1 b.1 b.1",
    "b.1 b.1 b.1 b.1",
  ]
}

test "a one-sided tile loses the meeting points that need a flip" {
  expect named_ways(half_triangle("")).has("half.1 half.1' half.1 half.1'")
  expect named_ways(half_triangle("one-sided")).all(way => not way.contains("half.1 half.1"))
}

test "angles with no common unit in range are refused" {
  catalog = catalog_of(regular([4294967291, 4294967279]))
  expect find(catalog.kinds) fails AnglesTooFine {}
}

// The model knows nothing of kinds or symmetry. It describes a laid tile by its shape and the
// angles and sides that follow clockwise from the point, so two that look alike are equal.
data Laid { shape: Int, angles: List<Fraction>, sides: List<Fraction> }

fn lay(shapes: [Shape], index: Int, position: Int, is_flipped: Bool) -> Laid {
  shape = shapes[index]
  count = shape.angles.size
  angles: List<Fraction> = List.filled_by(count, i => {
    Fraction.of(0)
      .add(shape.angles[(if is_flipped { position - i } else { position + i }).floor_mod(count)])
  })

  sides = List.filled_by(count, i => {
    shape.sides[(if is_flipped { position - i - 1 } else { position + i }).floor_mod(count)].value
  })

  Laid { shape: index, angles, sides }
}

fn least_rotation(way: [Int]) -> List<Int> {
  List.filled_by(way.size, shift => way[shift..] + way[..shift]).sorted()[0]
}

fn try_every_tile(tiles: [Laid], way: [Int], filled: Fraction, edit found: Set<List<Int>>) {
  exposed = way.last().map(last => tiles[last].sides[tiles[last].sides.size - 1])
  if filled == Fraction.of(1) and exposed == tiles[way[0]].sides[0] {
    found.add(least_rotation(way))
  }

  if not filled.is_below(Fraction.of(1)) { return }

  for index, tile in tiles {
    if way.is_empty() or exposed == tile.sides[0] {
      try_every_tile(tiles, way + [index], filled.add(tile.angles[0]), edit found)
    }
  }
}

test "agrees with laying every tile in every position" (
  a: Sample,
  b: Sample,
  one_sided: (Bool, Bool),
) {
  catalog = catalog_of(a.described("a", one_sided.0) + b.described("b", one_sided.1))
  var tiles = List<Laid>()
  for index, shape in catalog.shapes {
    for position in 0..shape.angles.size {
      tiles.push_unique(lay(catalog.shapes, index, position, false))
      if not shape.is_one_sided {
        tiles.push_unique(lay(catalog.shapes, index, position, true))
      }
    }
  }

  var expected = Set<List<Int>>()
  try_every_tile(tiles, [], Fraction.of(0), edit expected)
  listed = all_ways(catalog).map(way => least_rotation(way.map(corner => {
    tile = lay(catalog.shapes, corner.face.shape, corner.position, corner.face.is_flipped)
    tiles.find(tile) else panic("a one-sided tile was flipped")
  })))

  expect listed.sorted() == expected.keys().sorted()
}
