import server/scenarios { CommandResult, run_command }
import ./command { expect_golden, golden_file, with_tool }
import ./samples { counting_of, cross, half_triangle, plan_of, regular, star }

fn section_for(input: Str) -> Text { text(counting_of(input), plan_of(input)) }

// Returns the table's rows, with a comma between cells.
fn rows_for(input: Str) -> List<Text> {
  section_for(input).lines()[3..].map(line => {
    line.split_text("  ").map(cell => cell.trim()).filter(cell => not cell.is_empty()).join(", ")
  })
}

test "spares are added to the whole number of tiles, and rounded up again" {
  expect rows_for(regular([4]) + "floor 10.1\nspare 1") == ["p4, 1, 11, 12, 0, 12"]
  expect rows_for(regular([4]) + "floor 100\nspare 7") == ["p4, 1, 100, 107, 0, 107"]
  expect rows_for(regular([4]) + "floor 1/1000\nspare 250") == ["p4, 1, 1, 4, 0, 4"]
}

test "the stock is taken from each end, and leaves no less than 0" {
  plan = regular([4, 8]) + "floor 100\nstock p4"
  expect rows_for("{plan} 10")[0] == "p4, 1, 18 to 100, 18 to 100, 10, 8 to 90"
  expect rows_for("{plan} 99")[0] == "p4, 1, 18 to 100, 18 to 100, 99, 0 to 1"
  expect rows_for("{plan} 100")[0] == "p4, 1, 18 to 100, 18 to 100, 100, 0"
}

test "numbers of any size are exact" {
  zeros = "0".repeat(200)
  speck = "shape speck\nangles 1/4\nsides 1/1{zeros}\nrepeat 4\n"
  rows = rows_for(regular([4]) + speck + "floor 1{zeros}1\nstock p4 1{zeros}0")
  expect rows[0] == "p4, 1, 0 to 1{zeros}1, 0 to 1{zeros}1, 1{zeros}0, 0 to 1"
  expect rows[1].ends_with(", 0, 0 to 1{zeros}1{zeros}{zeros}")
}

test "a range's ends may leave a seen way out, and a copy of a way adds nothing" {
  copies = each("", "seen p8.1 p8.1 p4.1\n", "seen p8.1 p4.1 p8.1\n")
  block = "floor 100\n{copies}seen p8.1 p8.1 p4.1\nseen p4.1 p4.1 p4.1 p4.1"
  expect rows_for(regular([4, 8]) + block)
    == ["p4, 1, 18 to 100, 18 to 100, 0, 18 to 100", "p8, 4.82843, 0 to 18, 0 to 18, 0, 0 to 18"]
}

const refusal = "\nORDER\n  No order: no repeating floor has just the points seen.\n"

test "overlooked corners come in the order of CORNERS" {
  expect section_for(star + cross + "floor 1\nseen star.2 cross.4")
    == refusal + "  No seen point has star.1 or cross.1 or cross.2 or cross.3.\n"
}

test "no corner is overlooked on a way up that wasn't seen" {
  block = "floor 1\nseen half.1' half.2' half.3' half.1' half.2' half.3'\nseen star.1 cross.3"
  expect section_for(half_triangle("") + cross + star + block)
    == refusal + "  No seen point has cross.1 or cross.2 or cross.4 or star.2.\n"
}

// The first way uses both corners alike, and the second would leave some of one over.
test "the second line is left out if every corner was seen" {
  input = "shape d\nangles 1/6 1/3\nsides 1 1\nrepeat 2\nfloor 1\nseen d.1 d.2 d.1 d.2\n"
  expect rows_for(input) == ["d, 0.866025, 2, 2, 0, 2"]
  expect section_for(input + "seen d.2 d.2 d.2") == refusal
}

test "with no points seen, the order covers every solution" with scenarios {
  with_tool(() => expect_golden("order-ranges", "--brief -"))
}

test "a floor adds an order unless the set is ruled out, and changes nothing else" with scenarios {
  shapes = each(regular([8]), star + cross, golden_file("two-colors.tiles"))
  args = each("-", "--brief -")
  with_tool(() => {
    plain = run_command(args, input: shapes)
    planned = run_command(args, input: "floor 100\n" + shapes)
    (before, order) = planned.stdout.cut_text("ORDER\n")
    expect (order is none) == (plain.exit_code == 1)
    after = (order else "").cut_text("\n\n").1 else ""
    expect CommandResult { ..planned, stdout: before + after } == plain
  })
}

test "a set that's ruled out gets no order, and no sort has a share" with scenarios {
  with_tool(() => expect_golden("ruled-out-floor", exit_code: 1))
}

test "the points seen settle the order" with scenarios {
  with_tool(() => {
    expect_golden("order-octagons")
    expect_golden("order-stars", "--brief -")
  })
}

test "an order keeps colors apart, and counts both ways up together" with scenarios {
  with_tool(() => expect_golden(each("order-colors", "order-wedges"), "--brief -"))
}

test "there's no order if one seen way is in no solution, though another is" with scenarios {
  with_tool(() => expect_golden("no-order", "--brief -"))
}

test "there can be no order although every corner was seen" with scenarios {
  with_tool(() => expect_golden("no-order-all-seen", "-b -"))
}
