import ./shape_file

fn verdict(angles: Str, sides: Str, repeat: Int = 1) -> Text {
  _ = shape_file.parse("shape a\nangles {angles}\nsides {sides}\nrepeat {repeat}") catch mistake {
    return mistake.message
  }

  "fine"
}

test "a rounded length still closes" {
  expect verdict("1/8 1/4 1/8", "1 1 {each("1.4", "1.41", "1.41421356")}") == "fine"
}

test "the size of the unit doesn't matter" {
  zeros = "0".repeat(400)
  expect verdict("1/4 1/4 1/4 1/4", "1{zeros} 2{zeros} 1{zeros} 2{zeros}") == "fine"
}

test "a wrong or misplaced side doesn't close" {
  expect verdict("1/8 1/4 1/8", each("1 1 1.5", "1.414 1 1")).contains("doesn't close")
  expect verdict("1/4 1/4 1/4 1/4", "1 1 2 2").contains("doesn't close")
}

test "notches and straight corners are fine" {
  expect verdict("1/4 5/8", "1 1", repeat: 8) == "fine"
  expect verdict("1/4 1/4 3/4 1/4 1/4 1/4", "1 1 1 1 2 2.02") == "fine"
  expect verdict("1/4 1/2 1/4", "1 1 1", repeat: 2) == "fine"
}

test "a slot that's deeper than its tile crosses the outline" {
  angles = "1/4 1/4 3/4 3/4 1/4 1/4 1/4 1/4"
  expect verdict(angles, "1 1 1 1 1 2 3 2") == "fine"
  expect verdict(angles, "1 3 1 3 1 2 3 2") == "a: its outline crosses itself"
}

test "two repetitions can cross each other" {
  angles = "1/4 1/4 3/4 3/4 1/4 1/4"
  expect verdict(angles, "1 1 3 1 2 3", repeat: 2) == "fine"
  expect verdict(angles, "1 2 3 2 2 3", repeat: 2) == "a: its outline crosses itself"
}

test "a slot crosses the outline even if a side is split just there" {
  far_side_split = verdict("1/4 1/4 3/4 3/4 1/4 1/4 1/4 1/2 1/2 1/4", "1 3 1 3 1 2 1 1 1 2")
  expect far_side_split.starts_with("a: its outline crosses")
  slot_split = verdict("1/4 1/4 1/2 3/4 3/4 1/2 1/4 1/4 1/4 1/4", "1 2 1 1 1 2 1 2 3 2")
  expect slot_split.starts_with("a: its outline crosses")
}
