import ./samples { counting_of, plan_of, regular }

// Returns the table's rows, with a comma between cells.
fn rows_for(input: Str) -> List<Text> {
  section = text(counting_of(input), plan_of(input))
  section.lines()[3..].map(line => {
    line.split_text("  ").map(cell => cell.trim()).filter(cell => not cell.is_empty()).join(", ")
  })
}

test "spares are added to the whole number of tiles, and rounded up again" {
  expect rows_for(regular([4]) + "floor 10.1\nspare 1") == ["p4, 1, 11, 12, 0, 12"]
  expect rows_for(regular([4]) + "floor 100\nspare 7") == ["p4, 1, 100, 107, 0, 107"]
  expect rows_for(regular([4]) + "floor 1/1000\nspare 250") == ["p4, 1, 1, 4, 0, 4"]
}

test "the stock is taken from each end, and leaves no less than 0" {
  plan = regular([4, 8]) + "floor 100\nstock p4"
  expect rows_for("{plan} 10")[0] == "p4, 1, 18 to 100, 18 to 100, 10, 8 to 90"
  expect rows_for("{plan} 99")[0] == "p4, 1, 18 to 100, 18 to 100, 99, 0 to 1"
  expect rows_for("{plan} 100")[0] == "p4, 1, 18 to 100, 18 to 100, 100, 0"
}

test "numbers of any size are exact" {
  zeros = "0".repeat(200)
  speck = "shape speck\nangles 1/4\nsides 1/1{zeros}\nrepeat 4\n"
  rows = rows_for(regular([4]) + speck + "floor 1{zeros}1\nstock p4 1{zeros}0")
  expect rows[0] == "p4, 1, 0 to 1{zeros}1, 0 to 1{zeros}1, 1{zeros}0, 0 to 1"
  expect rows[1].ends_with(", 0, 0 to 1{zeros}1{zeros}{zeros}")
}
