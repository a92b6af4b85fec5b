import ./catalog { Catalog, Corner }
import ./listings
import ./model { every_tile, every_way, least_rotation }
import ./names
import ./samples { Sample, catalog_of, half_triangle, model_tile, regular, rhombus }
import ./ways { each_way }

fn all_ways(catalog: Catalog) -> List<List<Corner>> {
  var ways = List<List<Corner>>()
  scale = Scale(catalog.kinds)
  for listing in listings.find(scale, find(scale)) {
    for ring in listing.orders { ways.append(each_way(catalog, ring).list()) }
  }

  ways
}

fn named_ways(text: Str) -> List<Text> {
  catalog = catalog_of(text)
  all_ways(catalog).map(way => way.map(corner => names.of_corner(catalog, corner)).join(" "))
}

test "regular polygons meet in the 17 known combinations" {
  catalog = catalog_of(regular([3, 4, 5, 6, 7, 8, 9, 10, 11, 12, 15, 18, 20, 24, 42]))
  expect find(Scale(catalog.kinds)).size == 17

  // The 21 known orders, and the mirror images of the 8 that differ from theirs.
  expect all_ways(catalog).size == 29
}

test "two colors of square make the six necklaces of four beads" {
  expect named_ways(regular([4]) + regular([4]).replace("p4", "b")) == [
    "p4.1 p4.1 p4.1 p4.1",
    "p4.1 p4.1 p4.1 b.1",
    "p4.1 p4.1 b.1 b.1",
    "p4.1 b.1 p4.1 b.1",
    "p4.1 b.1 b.1 b.1",
    "b.1 b.1 b.1 b.1",
  ]
}

test "a one-sided tile loses the meeting points that need a flip" {
  expect named_ways(half_triangle("")).has("half.1 half.1' half.1 half.1'")
  expect named_ways(half_triangle("one-sided")).all(way => not way.contains("half.1 half.1"))
}

test "angles with no common unit in range are refused" {
  catalog = catalog_of(regular([4294967291, 4294967279]))
  expect Scale(catalog.kinds) fails AnglesTooFine {}
}

test "a common unit is refused from 2^62 on, and not before" {
  too_fine = each(i128(1) << 62, i128(1) << 64)
  expect Scale(catalog_of(rhombus("a", too_fine)).kinds) fails AnglesTooFine {}
  expect Scale(catalog_of(rhombus("a", (1 << 62) - 2)).kinds).turn == (1 << 62) - 2
}

test "agrees with laying every tile in every position" (
  a: Sample,
  b: Sample,
  one_sided: (Bool, Bool),
) {
  catalog = catalog_of(a.described("a", one_sided.0) + b.described("b", one_sided.1))
  tiles = every_tile(catalog.shapes)
  listed = all_ways(catalog).map(way => least_rotation(way.map(corner => {
    tiles.find(model_tile(catalog, corner)) else panic("a one-sided tile was flipped")
  })))

  expect listed.sorted() == every_way(tiles)
  expect ways.count(catalog, Scale(catalog.kinds)) == listed.size
}
