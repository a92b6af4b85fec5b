import random
import ./shape_file

fn verdict(angles: Str, sides: Str, repeat: Int = 1) -> Text {
  _ = shape_file.parse("shape a\nangles {angles}\nsides {sides}\nrepeat {repeat}") catch mistake {
    return mistake.message
  }

  "fine"
}

const meets = "a: its outline crosses or touches itself"

test "a rounded length still closes" {
  expect verdict("1/8 1/4 1/8", "1 1 {each("1.4", "1.41", "1.41421356")}") == "fine"
}

test "the size of the unit doesn't matter" {
  zeros = "0".repeat(400)
  expect verdict("1/4 1/4 1/4 1/4", "1{zeros} 2{zeros} 1{zeros} 2{zeros}") == "fine"
}

test "a wrong or misplaced side doesn't close" {
  expect verdict("1/8 1/4 1/8", each("1 1 1.5", "1.414 1 1")).contains("doesn't close")
  expect verdict("1/4 1/4 1/4 1/4", "1 1 2 2").contains("doesn't close")
}

// The corners of 1/2 split each long side in many, which gives rounding more to add up.
test "rounding doesn't turn a miss of just a tenth into a wide one, or hide one just over" {
  (tip, short, splits) = (each(1..12), each(1, 7, 13), each(1, 50))
  straight = " 1/2".repeat(splits - 1)
  angles = " {tip}/24{straight} {12 - tip}/24".repeat(2)
  long = " 133.7".repeat(splits)
  text = "shape a\nangles{angles}\nsides{long} {short}{long} {short * 11 / 10}.{short % 10}"
  expect not has_wide_miss(shape_file.parse(text).shapes[0])
  expect has_wide_miss(shape_file.parse(text + "0000001").shapes[0])
}

test "notches and straight corners are fine" {
  expect verdict("1/4 5/8", "1 1", repeat: 8) == "fine"
  expect verdict("1/4 1/4 3/4 1/4 1/4 1/4", "1 1 1 1 2 2.02") == "fine"
  expect verdict("1/4 1/2 1/4", "1 1 1", repeat: 2) == "fine"
}

test "a slot that's deeper than its tile crosses the outline" {
  angles = "1/4 1/4 3/4 3/4 1/4 1/4 1/4 1/4"
  expect verdict(angles, "1 1 1 1 1 2 3 2") == "fine"
  expect verdict(angles, "1 3 1 3 1 2 3 2") == meets
}

test "a slot may come close to the far side, but not reach it" {
  angles = "1/4 1/4 3/4 3/4 1/4 1/4 1/4 1/4"
  expect verdict(angles, "1 1.9999 1 1.9999 1 2 3 2") == "fine"
  expect verdict(angles, "1 2 1 2 1 2 3 2") == meets
}

test "two repetitions can cross each other" {
  angles = "1/4 1/4 3/4 3/4 1/4 1/4"
  expect verdict(angles, "1 1 3 1 2 3", repeat: 2) == "fine"
  expect verdict(angles, "1 2 3 2 2 3", repeat: 2) == meets
}

test "a slot crosses the outline even if a side is split just there" {
  far_side_split = verdict("1/4 1/4 3/4 3/4 1/4 1/4 1/4 1/2 1/2 1/4", "1 3 1 3 1 2 1 1 1 2")
  expect far_side_split == meets
  slot_split = verdict("1/4 1/4 1/2 3/4 3/4 1/2 1/4 1/4 1/4 1/4", "1 2 1 1 1 2 1 2 3 2")
  expect slot_split == meets
}

// On a square grid, a side is a number of right turns (-1, 0 or 1) and then some steps forward.
data GridSide { turns: Int, steps: Int }

// Returns the points that the sides step on, without the one that they start from.
fn walk(sides: [GridSide], repeat: Int) -> List<(Int, Int)> {
  var points = List<(Int, Int)>(), at = (0, 0), heading = 0
  for _ in 0..repeat {
    for side in sides {
      heading = (heading + side.turns).floor_mod(4)
      (x, y) = [(0, 1), (1, 0), (0, -1), (-1, 0)][heading]
      for _ in 0..side.steps {
        at = (at.0 + x, at.1 + y)
        points.push(at)
      }
    }
  }

  points
}

// Draws sides until they close, after one turn in all.
fn closed_sides(edit rng: random.Rng, repeat: Int) -> List<GridSide> {
  loop {
    count = 2 + rng.below(14 / repeat + 3)
    sides = List.filled_by(count, _ => {
      GridSide { turns: min(rng.below(4) - 1, 1), steps: 1 + rng.below(3) }
    })

    is_one_turn = sides.sum(side => side.turns) * repeat == 4
    if is_one_turn and walk(sides, repeat).last() == (0, 0) { return sides }
  }
}

test "an outline on a grid is refused just if it comes to some point twice" (seed: u64) {
  var rng = random.new(seed)
  for repeat in [1, 2, 4] {
    sides = closed_sides(edit rng, repeat)
    points = walk(sides, repeat)
    angles = sides.map(side => "{2 - side.turns}/4").join(" ")
    lengths = sides.map(side => "{side.steps}").join(" ")
    expected = if Set.of(points).size == points.size { "fine" } else { meets }
    expect verdict(angles, lengths, repeat) == expected
  }
}
