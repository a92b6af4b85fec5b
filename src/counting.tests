import ./fraction { Fraction }
import ./samples {
  Sample, catalog_of, counting_of, cross, half_triangle, proportions_of, regular, rhombus, star,
}

fn shape_shares(text: Str) -> List<Text> {
  proportions_of(text).shapes.map(range => "{range.low} to {range.high}")
}

test "known floors have their known proportions" {
  expect shape_shares(regular([4, 8])) == ["1/2 to 1", "0 to 1/2"]
  expect shape_shares(regular([3, 12])) == ["2/3 to 1", "0 to 1/3"]

  // A star's notches take the shoulders of one cross, and its points can serve those of two more.
  expect shape_shares(star + cross)[0] == "1/4 to 1/2"
}

test "a shape that no solution uses has a share of zero" {
  expect shape_shares(regular([4, 5])) == ["1 to 1", "0 to 0"]
}

test "only the triangle, the square and the hexagon pass alone" {
  n = each(3..=20)
  expect (counting_of(regular([n])).verdict() is :not_ruled_out(_)) == [3, 4, 6].has(n)
}

test "pentagons and decagons pass, though they cover no floor" {
  expect shape_shares(regular([5, 10])) == ["4/5 to 4/5", "1/5 to 1/5"]
}

test "any triangle or quadrilateral covers a floor without a flip" {
  expect shape_shares(half_triangle("one-sided")) == ["1 to 1"]
  expect shape_shares("shape dart one-sided\nangles 1/10 3/5 1/10 1/5\nsides 1 1 1.618 1.618")
    == ["1 to 1"]
}

test "names the corners that fit nowhere" {
  counting = counting_of(regular([4]) + star)
  expect counting.stranded_corners(0) == [] and counting.stranded_corners(1) == [1]
}

// This recounts from the shapes as they were written, without the equations.
test "the example has as many of each angle on tiles as at meeting points" (
  a: Sample,
  b: Sample,
  c: Sample,
) {
  counting = counting_of(a.described("a", true) + b.described("b", false) + c.described("c", true))
  :not_ruled_out(proportions) = counting.verdict() else return
  counts = proportions.example.map(count => count.to_int() else panic("it's small"))
  catalog = counting.catalog

  var surplus = Map<Text, Int>(), is_used = List.filled(3, false)
  for j, face in catalog.faces {
    shape = catalog.shapes[face.shape]
    for angle in shape.angles {
      surplus.get_or_insert("{angle}", 0) += counts[j] * shape.repeat
    }

    if counts[j] > 0 { is_used[face.shape] = true }
  }

  for j, meeting in counting.meetings {
    for kind in meeting.kinds {
      surplus.get_or_insert("{catalog.kinds[kind].wedge.angle}", 0) -= counts[catalog.faces.size
        + j]
    }
  }

  expect surplus.all((_, count) => count == 0)
  expect is_used == proportions.shapes.map(range => not range.high.is_zero())
}

// With one cross for each star, the points number 4, 8, 0 and 2. With three, it's 12, 8, 8 and 0.
test "meeting points have their shares" {
  ranges = counting_of(star + cross).meeting_shares() else panic("stars and crosses cover a floor")
  expect ranges.map(range => "{range.low} to {range.high}")
    == ["2/7 to 3/7", "2/7 to 4/7", "0 to 2/7", "0 to 1/7"]
  expect counting_of(cross).meeting_shares() is none
}

// At a vertex of a uniform floor, each n-gon stands for 1/n of a tile.
test "no Archimedean floor is denied, whatever other shape is on offer" {
  floors: List<List<Int>> = [
    [3, 3, 3, 3, 3, 3],
    [4, 4, 4, 4],
    [6, 6, 6],
    [3, 3, 3, 3, 6],
    [3, 3, 3, 4, 4],
    [3, 4, 6, 4],
    [3, 6, 3, 6],
    [3, 12, 12],
    [4, 6, 12],
    [4, 8, 8],
  ]
  vertex = floors[each(0..10)]
  polygons = Set.of(vertex).keys()
  proportions = proportions_of(regular(polygons) + each(Sample.all).described("other", true))

  tiles = polygons.map(n => vertex.count(other => other == n) * 24 / n)
  for shape, count in tiles {
    share = Fraction.of(count, tiles.sum())
    range = proportions.shapes[shape]
    expect not share.is_below(range.low) and not range.high.is_below(share)
  }
}

// Describes the mirror image of each shape, starting from another corner.
fn mirrored(catalog: Catalog) -> Text {
  var text = ""
  for shape in catalog.shapes {
    angles = (shape.angles[1..] + shape.angles[..1]).reversed().map(angle => "{angle}").join(" ")
    sides = shape.sides.reversed().map(side => side.spelling).join(" ")
    mark = if shape.is_one_sided { "one-sided" } else { "" }
    text.add("shape {shape.name} {mark}\nangles {angles}\nsides {sides}\nrepeat {shape.repeat}\n")
  }

  text
}

fn outcome(text: Str) -> List<Range>? {
  if counting_of(text).verdict() is :not_ruled_out(proportions) { proportions.shapes } else { none }
}

test "a whole set's mirror image has the same shares" (a: Sample, b: Sample, is_one_sided: Bool) {
  text = a.described("a", true) + b.described("b", is_one_sided)
  expect outcome(mirrored(catalog_of(text))) == outcome(text)
}

// Returns the number of ways to make a total from these parts, whatever their order.
fn partition_count(total: Size, parts: [Int]) -> Int {
  var counts = [1] + List.filled(total, 0)
  for part in parts {
    for sum in part..=total { counts[sum] += counts[sum - part] }
  }

  counts[total]
}

// With equal sides, any angles that total a turn can meet, in any order. These sets have at most a
// few thousand sorts of meeting point, but up to some 10^16 orders.
test "thin shapes are counted by their sorts of meeting point, however many orders those have" {
  folds = each(16, 24, 32, 48, 64)
  tips = [1, 2, 3, 4][each(0..2)..each(3..=4)]
  counting = counting_of(tips.map(tip => rhombus("r{tip}", folds, tip)).join(""))
  angles = Set.of(tips + tips.map(tip => folds / 2 - tip)).keys()
  expect counting.meetings.size == partition_count(folds, angles)
  expect counting.verdict() is :not_ruled_out(_)
}
