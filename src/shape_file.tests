import ./samples { mistake_in }

test "reads shapes, and skips comments and blank lines" {
  shapes = parse(
    "\u{feff}# Two shapes\r\nshape خاتم\r\n angles 1/4 0.625 # a point and a notch\n\n"
      + "\tsides 5 5.0\nrepeat 8\nshape wedge one-sided\nsides 1 1 1.414\nangles 1/8 1/4 1/8"
  ).shapes
  expect shapes.map(shape => (shape.name, shape.is_one_sided, Int(shape.repeat)))
    == [("خاتم", false, 8), ("wedge", true, 1)]
  expect shapes[0].angles == [Fraction.of(1, 4), Fraction.of(5, 8)]
  expect shapes[0].sides[1] == Length { value: Fraction.of(5), spelling: "5.0" }
}

test "a mistake in the layout names its line" {
  square = "shape a\nangles 1/4\nsides 1\nrepeat 4\n"
  expect mistake_in(square) == "none"
  expect mistake_in("# nothing") == "0: there are no shapes"
  expect mistake_in("\nsides 1") == "2: expected `shape NAME` first"
  expect mistake_in(square + square) == "5: there's already a shape named a"
  expect mistake_in(square + "sides 2") == "5: a already has its `sides` line"
  expect mistake_in(square + "one-sided")
    == "5: expected shape, angles, sides or repeat, not `one-sided`"
  expect mistake_in("shape a") == "1: a has 0 angles and 0 sides, but each corner needs one of each"
  expect mistake_in("shape a\nangles 1/4\nsides 1 2")
    == "1: a has 1 angle and 2 sides, but each corner needs one of each"
  expect mistake_in("shape a\u{1b}b") == "1: a name can't have control characters"
}

test "a misspelled one-sided mark is never ignored" {
  expect mistake_in(each("shape", "shape one-sided", "shape a onesided", "shape one-sided a"))
    == "1: expected `shape NAME` or `shape NAME one-sided`, with a name of one word"
}

test "a one-sided mark isn't lost in the name, or behind a # in the name" {
  expect mistake_in("shape {each("a#2 one-sided", "a\u{a0}one-sided", "a,one-sided")}")
    == "1: `one-sided` needs a plain space before it, and a name can't have a #"
}

test "a one-sided mark isn't lost behind a number such as #2" {
  expect mistake_in("shape wedge #2 one-sided\nangles 1/4 1/6 1/12\nsides 1 2 1.732")
    .starts_with("1: `one-sided` needs")
}

const name_pieces: List<Text> = ["", "a", "2", "#", " ", "\t", "\u{a0}", ","]

fn name_piece() -> Text { name_pieces[each(0..name_pieces.size)] }

test "a line that ends in the mark gives no tile to flip, unless a lone # comments it out" {
  name = name_piece() + name_piece() + name_piece() + name_piece()
  heading = "shape a{name}{each("one-sided", "One-Sided")}"
  contents = parse("{heading}\nangles 1/4\nsides 1\nrepeat 4") catch _ { return }
  expect contents.shapes[0].is_one_sided or heading.words().has("#")
}

test "a comment on a shape's line doesn't change its mark" {
  square = "\nangles 1/4\nsides 1\nrepeat 4"
  expect not parse("shape a{each("#note", " # not one-sided")}{square}").shapes[0].is_one_sided
  expect parse("shape a one-sided{each("#note", " # glazed")}{square}").shapes[0].is_one_sided
}

test "a number out of range is refused" {
  angle = each("0", "1", "90", "-1/4", "1/0")
  expect mistake_in("shape a\nangles {angle}").starts_with("2: `{angle}` isn't an angle")
  length = each("0", "-1", "1,5")
  expect mistake_in("shape a\nsides {length}").starts_with("2: `{length}` isn't a length")
  expect mistake_in("shape a\nrepeat {each("", "0", "2 3", "4294967296")}")
    == "2: repeat takes one whole number, from 1 to 4294967295"
}

test "the angles have to be a polygon's" {
  expect mistake_in("shape a\nangles 1/4 1/4\nsides 1 1") == "1: a: a tile needs at least 3 corners"
  expect mistake_in("shape a\nangles 1/4\nsides 1\nrepeat 5")
    == "1: a: its angles total 5/4 of a turn, but with that many corners they must total 3/2"
}

test "a damaged file is read or refused, and never panics" (position: u16, inserted: Str, cut: u8) {
  text = "shape a one-sided # note\nangles 1/4 0.625\nsides 1 1.5\nrepeat 8\n"
  at = Int(position) % text.size
  _ = mistake_in(text[..at] + inserted + text[min(at + Int(cut) % 4, text.size)..])
}
