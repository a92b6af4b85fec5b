import ./model
import ./samples {
  Sample, catalog_of, corner_laid_as, cross, half_triangle, mistake_in, model_tile, plan_of,
  regular, star,
}

// The shapes take the first 8 lines.
fn mistake_in_block(block: Str) -> Text { mistake_in(regular([4, 8]) + block) }

test "the block may come before, between or after the shapes, with its lines in any order" {
  details = each("spare 7.5\nstock p8 30 # glazed\n", "\n  stock p8 030\n  spare 15/2\n")
  var parts: List<Text> = [regular([4]), regular([8])]
  parts.insert(each(0..=2), "floor 12.5\n{details}")
  plan = plan_of(parts.join(""))
  expect plan.area == Fraction.of(25, 2) and plan.spare_percent == Fraction.of(15, 2)
  expect "{plan.stock}" == "[0, 30]"
}

test "spares and stock are 0 if they're left out" {
  expect plan_of(regular([4]) + "floor 1") == plan_of(regular([4]) + "floor 1\nspare 0\nstock p4 0")
}

test "a number that's outside its form is refused" {
  expect mistake_in_block("floor {each("", "0", "0/3", "-1", "1 2", "1e3", "1,000")}")
    == "9: floor takes one area above 0, such as 120000 or 12.5"
  expect mistake_in_block("floor 1\nspare {each("", "-5", "5%", "5 5")}")
    == "10: spare takes one percentage, such as 5 or 7.5"
}

test "a stock takes a known shape and a whole number" {
  expect mistake_in_block("floor 1\nstock {each("", "p4", "p4 1 2")}")
    == "10: expected `stock SHAPE COUNT`"
  expect mistake_in_block("floor 1\nstock p5 1") == "10: there's no shape named p5"
  count = each("-1", "+1", "1.5", "3.0", "4/2", "many")
  expect mistake_in_block("floor 1\nstock p4 {count}")
    .starts_with("10: `{count}` isn't a count of tiles")
}

test "nothing may be given twice, even as 0" {
  expect mistake_in_block("floor 1\nfloor 1") == "10: there's already a `floor` block"
  expect mistake_in_block("floor 1\nspare 0\nspare 0")
    == "11: the floor already has its `spare` line"
  expect mistake_in_block("floor 1\nstock p4 0\nstock p8 1\nstock p4 0")
    == "12: p4 already has its `stock` line"
}

test "a line in the wrong block is refused" {
  expect mistake_in_block("floor 1\nrepeat 4")
    == "10: expected shape, spare, stock, seen or mirrored, not `repeat`"
  expect mistake_in_block("spare 5") == "9: expected shape, angles, sides or repeat, not `spare`"
  expect mistake_in_block("mirrored\nfloor 1")
    == "9: expected shape, angles, sides or repeat, not `mirrored`"
  expect mistake_in_block("floor 1\n{regular([3])}mirrored")
    == "14: expected shape, angles, sides or repeat, not `mirrored`"
}

test "a seen takes only the names that CORNERS prints" {
  name = each("p5.1", "p4", "p4.0", "p4.2", "p4.01", "p4.1'", "A")
  expect mistake_in_block("floor 1\nseen p8.1 p8.1 {name}")
    == "10: there's no corner named {name} in CORNERS"
}

test "a shape's name may be a keyword, or look like a corner's" {
  name = each("floor", "seen", "p4.1", "p4'")
  shape = "shape {name}\nangles 1/4\nsides 1\nrepeat 4\n"
  plan = plan_of(regular([4, 8]) + shape + "floor 1\nstock {name} 2\nseen p8.1 p8.1 {name}.1")
  expect "{plan.stock}" == "[0, 0, 2]"
  expect plan.seen[0].map(corner => Int(corner.face.shape)) == [1, 1, 2]
}

test "a seen can't flip a one-sided tile" {
  block = "floor 1\nseen half.1 half.1' half.1 half.1'"
  expect mistake_in_block(half_triangle("") + block) == "none"
  expect mistake_in_block(half_triangle("one-sided") + block)
    == "13: there's no corner named half.1' in CORNERS"
}

test "a seen's angles are judged before its sides" {
  start = half_triangle("") + "floor 1\nseen"
  expect mistake_in_block(start)
    == "13: these angles total 0 of a turn, but they must total one turn"
  expect mistake_in_block(start + " half.1".repeat(8))
    == "13: these angles total 2 of a turn, but they must total one turn"
  expect mistake_in_block("{start} p4.1 p4.1 p4.1 half.1")
    == "13: between half.1 and p4.1, sides 1.732 and 1 don't match"
}

test "four corners are taken as a seen just if the model can lay them" {
  catalog = catalog_of(Sample.slant.described("a", false) + Sample.brick.described("b", true))
  known = corners_by_name(catalog).entry_list()
  way = List.filled_by(4, _ => known[each(0..6)])
  line = Line { number: 1, content: "", keyword: "seen", values: way.map(entry => entry.key) }
  taken = parse_seen(line, catalog, corners_by_name(catalog)) catch _ { [] }

  tiles = model.every_tile(catalog.shapes)
  indexes = way.map(entry => {
    tile = model_tile(catalog, entry.value.corner)
    Int(tiles.find(tile) else panic("the model has every tile"))
  })

  is_way = model.every_way(tiles).has(model.least_rotation(indexes))
  expect taken == if is_way { way.map(entry => entry.value.corner) } else { [] }
}

test "a mirror image has the corners in the opposite order, each as it looks in a mirror" {
  text = "shape ramp\nangles 1/4 1/4 3/8 1/8\nsides 5 5 7.071 10\n"
    + "floor 1\nseen ramp.1 ramp.4 ramp.3 ramp.2'\n"
  expect plan_of(text + "mirrored") == plan_of(text + "seen ramp.2 ramp.3' ramp.4' ramp.1'")
}

test "mirrored applies to every seen, before it or after" {
  start = star + cross + "floor 1\n"
  var lines: List<Text> = ["seen star.1 cross.3\n", "spare 5\n", "seen star.2 cross.2\n"]
  by_hand = plan_of(start + lines.join("") + "seen cross.3 star.1\nseen cross.4 star.2")
  lines.insert(each(0..=3), "  mirrored # both ways\n")
  expect plan_of(start + lines.join("")) == by_hand
}

test "mirrored can't flip a one-sided tile, but one that isn't seen is no obstacle" {
  block = "floor 1\nmirrored\nseen p8.1 p8.1 p4.1\n"
  halves = "seen half.1 half.3 half.2 half.1 half.3 half.2"
  expect mistake_in_block(half_triangle("") + block + halves) == "none"
  expect mistake_in_block(half_triangle("one-sided") + block) == "none"
  expect mistake_in_block(half_triangle("one-sided") + block + halves)
    == "15: this point can't be `mirrored`, since that would flip half, which is one-sided"
}

test "a one-sided tile that's its own mirror image needs no flipping to be mirrored" {
  text = star + cross.replace("cross", "cross one-sided") + "floor 1\nseen star.2 cross.2\n"
  expect plan_of(text + "mirrored") == plan_of(text + "seen cross.4 star.2")
}

// Returns the name of the corner that the model lays like this one in a mirror, if there is one.
fn mirrored_name(catalog: Catalog, corner: Corner) -> Text? {
  flipped = model_tile(catalog, corner, is_mirrored: true)
  corner_laid_as(catalog, flipped).map(image => names.of_corner(catalog, image))
}

test "mirrored is like writing out the model's mirror image" (a: Sample, b: Sample, pick: u16) {
  shapes = a.described("a", false) + b.described("b", true) + regular([4])
  catalog = catalog_of(shapes)
  tiles = model.every_tile(catalog.shapes)
  choices = model.every_way(tiles)
  way = choices[Int(pick) % choices.size].map(index => {
    corner_laid_as(catalog, tiles[index]) else panic("the catalog has every tile")
  })

  text = "{shapes}floor 1\nseen {way.map(corner => names.of_corner(catalog, corner)).join(" ")}\n"
  image = way.reversed().filter_map(corner => mirrored_name(catalog, corner))
  if image.size == way.size {
    expect plan_of(text + "mirrored") == plan_of(text + "seen {image.join(" ")}")
  } else {
    expect plan_of(text + "mirrored") fails Mistake { line: 14, .. }
  }
}
