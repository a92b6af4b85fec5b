// These tests run the real main on a simulated machine.
import server/scenarios { CommandResult, run_command, write_file }
import ./samples { Sample, cross, half_triangle, regular, star }

fn with_tool(scene: fn()) { scenarios.run(main, autostart: false, scene) }

test "lists the kinds of corner" with scenarios {
  with_tool(() => {
    expect run_command("-", input: half_triangle("")).stdout.starts_with("""
      CORNERS
        kind  turn  sides     corners
        A     1/4   1, 1.732  half.1
        B     1/6   2, 1      half.2
        C     1/12  1.732, 2  half.3
        D     1/4   1.732, 1  half.1'
        E     1/6   1, 2      half.2'
        F     1/12  2, 1.732  half.3'
        A corner that ends in ' is on a flipped tile.
      """)
  })
}

test "lists the meeting points" with scenarios {
  with_tool(() => {
    expect run_command("-", input: regular([3, 6])).stdout.contains("""
      MEETING POINTS (each sort's share of them all, and then its ways, clockwise)
        3B (3 x 1/3): share 0 to 1
          p6.1 p6.1 p6.1
        2A + 2B (2 x 1/6 + 2 x 1/3): share 0 to 1
          p3.1 p3.1 p6.1 p6.1
          p3.1 p6.1 p3.1 p6.1
        4A + B (4 x 1/6 + 1/3): share 0 to 1
          p3.1 p3.1 p3.1 p3.1 p6.1
        6A (6 x 1/6): share 0 to 1
          p3.1 p3.1 p3.1 p3.1 p3.1 p3.1
        Corners can meet in 5 ways.
      """)
  })
}

test "marks the ways that no repeating floor has" with scenarios {
  with_tool(() => {
    report = run_command("-", input: regular([4]) + star).stdout
    expect report.contains("""
          p4.1 p4.1 p4.1 p4.1
          p4.1 p4.1 p4.1 star.1 (in no repeating floor)

      """)
    expect run_command("-", input: cross).stdout
      .contains("A + C (1/4 + 3/4): in no repeating floor\n")
  })
}

test "a file whose corners meet in just one way gets its whole report" with scenarios {
  with_tool(() => {
    write_file("set.tiles", golden_file("one-way.tiles"))
    expect run_command("set.tiles") == CommandResult { stdout: golden_file("one-way.report") }
  })
}

test "every way with a useless shape is marked" with scenarios {
  with_tool(() => expect_golden("useless-star"))
}

const golden = embed "golden/"

fn golden_file(name: Str) -> Text {
  file = golden.first_where(file => file.0 == name) else panic("there's no such file")
  file.1.utf8_lossy()
}

// Expects that golden/NAME.tiles gets just the report in golden/NAME.report.
fn expect_golden(name: Str, args: Str = "-", exit_code: u8 = 0) {
  expect run_command(args, input: golden_file("{name}.tiles"))
    == CommandResult { exit_code, stdout: golden_file("{name}.report") }
}

test "with over a million ways, the report has just the sorts" with scenarios {
  with_tool(() => expect_golden(each("thin-rhombuses", "two-colors")))
}

test "a set with over a million ways can still be ruled out" with scenarios {
  with_tool(() => expect_golden("thin-stars", exit_code: 1))
}

test "ways that flip a tile count toward the million only if it may be flipped" with scenarios {
  with_tool(() => expect_golden(each("one-sided-spike", "spike")))
}

// A tile with a lopsided notch, and a triangle that fills the notch if one of them is flipped.
fn socket_and_plug(socket_mark: Str) -> Text {
  "shape socket {socket_mark}\nangles 1/4 7/18 7/9 1/3 1/4 1/4 1/4\nsides 1 0.879 0.653 1 5 3 5\n"
    + "shape plug one-sided\nangles 1/9 2/9 1/6\nsides 0.879 0.653 1\n"
}

test "a shape that only fits flipped is useless if it's one-sided" with scenarios {
  with_tool(() => {
    expect findings_for(socket_and_plug("")).1.contains("can only use socket flipped.")
    expect findings_for(socket_and_plug("one-sided")).1.contains(
      "Useless: no repeating floor can use socket. No meeting point has socket.2 or socket.3 or socket.4."
    )
  })
}

test "says which way up a shape has to lie, and counts it that way up" with scenarios {
  with_tool(() => {
    flipped = findings_for(socket_and_plug("")).1
    expect flipped.contains("  socket, flipped\n") and not flipped.contains("  socket\n")

    // This plug is the other's mirror image.
    other_plug = socket_and_plug("")
      .replace("1/9 2/9 1/6\nsides 0.879 0.653 1", "1/9 1/6 2/9\nsides 1 0.653 0.879")
    unflipped = findings_for(other_plug).1
    expect unflipped.contains("can only use socket unflipped.")
    expect unflipped.contains("  socket\n") and not unflipped.contains("socket, flipped")
  })
}

test "a shape that only fits flipped needn't come first in the file" with scenarios {
  with_tool(() => expect_golden("only-flipped", "--brief -"))
}

test "--brief leaves out only the meeting points" with scenarios {
  with_tool(() => {
    full = run_command("-", input: star + cross).stdout
    before = full.cut_text("\nMEETING POINTS").0
    after = full.cut_text(" ways.\n").1 else panic("there's no count of ways")
    expect run_command("--brief -", input: star + cross) == CommandResult { stdout: before + after }
  })
}

// Returns the exit code, and the report from the counting test on.
fn findings_for(input: Str) -> (Int, Text) {
  run = run_command("-", input: input)
  (run.exit_code, run.stdout.cut_text("COUNTING TEST\n").1 else panic("there's no counting test"))
}

test "reports each shape's share, and a useless shape" with scenarios {
  with_tool(() => {
    (code, text) = findings_for(regular([4, 8, 5]))
    expect code == 0
    expect text.starts_with("""
        shape  share of the tiles
        p4     1/2 to 1            50.0% to 100.0%
        p8     0 to 1/2            0.0% to 50.0%
        p5     0                   0.0%
        Useless: no repeating floor can use p5. No meeting point has p5.1.
      """)
    expect findings_for(regular([3]) + cross).1.contains(
      "Useless: no repeating floor can use cross. The meeting points can't use up all its corners."
    )
  })
}

test "reports forced ratios" with scenarios {
  with_tool(() => {
    expect findings_for(regular([5, 10])).1.contains("\n  Forced ratio: p5 : p10 = 4 : 1\n")
    expect findings_for(regular([4, 8])).1.contains("\n  No two shapes have a forced ratio.\n")
  })
}

// A hub has two small bumps and two large ones. A cap has one small notch, and a frame four large.
test "reports a ratio of three shapes, in its smallest numbers" with scenarios {
  hub = "shape hub\nangles 1/4 5/8 1/4 5/8 1/4 5/8 1/4 5/8\n"
    + "sides 1 0.707 0.707 1 2 1.414 1.414 2\nrepeat 2\n"
  cap = "shape cap\nangles 1/4 3/8 3/4 3/8 1/4 1/4 1/4\nsides 1 0.707 0.707 1 2 3 2\n"
  frame = "shape frame\nangles 1/4 3/8 3/4 3/8\nsides 2 1.414 1.414 2\nrepeat 4\n"
  with_tool(() => {
    expect findings_for(hub + cap + frame).1
      .contains("\n  Forced ratio: hub : cap : frame = 2 : 4 : 1\n")
  })
}

test "gives counts that balance" with scenarios {
  with_tool(() => {
    expect findings_for(regular([5, 10, 7])).1.contains("""
        For example, these counts balance:
          4   p5
          1   p10
          10  meeting point 2A + B

      """)
  })
}

test "says why a set is ruled out" with scenarios {
  with_tool(() => {
    expect findings_for(regular([5]) + star)
      == (
        1,
        """
            No meeting point has p5.1.
            No meeting point has star.2.

          RULED OUT: these shapes can't cover a floor edge to edge.

          """,
      )
    expect findings_for(cross)
      == (
        1,
        """
            Give each kind of corner a score: A = -2, B = 1, C = 2.
            Every tile then totals more than 0, but no meeting point does.
            So the meeting points can never use up the tiles' corners.

          RULED OUT: these shapes can't cover a floor edge to edge.

          """,
      )
  })
}

test "a pass is never presented as proof" (a: Sample, b: Sample) with scenarios {
  with_tool(() => {
    (code, text) = findings_for(a.described("a", true) + b.described("b", false))
    expect (code == 0) == text.ends_with("That isn't proof that a tiling exists.\n")
    expect (code == 1) == text.ends_with("can't cover a floor edge to edge.\n")
  })
}

fn squares_of(side: Str) -> Text { regular([4]) + "shape b\nangles 1/4\nsides {side}\nrepeat 4" }

test "warns of lengths that nearly match" with scenarios {
  with_tool(() => {
    expect run_command("-", input: squares_of("1.01")).stdout
      .contains("Warning: sides 1 and 1.01 don't match. If they should, write them alike.")
    expect not run_command("-", input: squares_of(each("1.0", "1.03"))).stdout.contains("Warning")
  })
}

test "a mistyped strip gets a warning, with or without --brief" with scenarios {
  with_tool(() => {
    expect_golden("strip", "--brief -")
    expect_golden("band")
    expect_golden("band-off-by-a-tenth", "--brief -")
  })
}

fn warnings_for(input: Str) -> List<Text> {
  run = run_command("--brief -", input: input)
  expect run.stderr == ""
  run.stdout.lines().filter(line => line.contains("Warning")).map(line => Text(line))
}

fn miss_warning(name: Str) -> Text {
  "  Warning: {name} misses closing by more than a tenth of its shortest side. Check its lengths."
}

// Two sides of a parallelogram are too long, by x and y. With right angles or those of 60 degrees,
// the square of its miss is a whole number, so this needs no floats.
test "a miss gets a warning just if it's over a tenth of the shortest side" with scenarios {
  (x, y, is_slanted) = (each(0, 3), each(0, 4, 5), each(false, true))
  (long, short) = (each(1000, 1_000_000_000_000), each(1, 30, 49, 50, 69, 70))
  angles = if is_slanted { "1/6 1/3 1/6 1/3" } else { "1/4 1/4 1/4 1/4" }
  miss_squared = x * x + y * y + if is_slanted { x * y } else { 0 }
  with_tool(() => {
    input = "shape a\nangles {angles}\nsides {long} {short} {long + x} {short + y}"
    expect warnings_for(input).has(miss_warning("a")) == (100 * miss_squared > short * short)
  })
}

test "each miss gets one warning, in the file's order, after those of lengths" with scenarios {
  strips = [("z", "3"), ("true", "1"), ("near", "1.01"), ("a", "2")].map(
    ((name, end)) => "shape {name}\nangles 1/4 1/4 1/4 1/4\nsides 100 1 100 {end}\n"
  )
  with_tool(() => {
    expect warnings_for(star + strips.join("")) == [
      "  Warning: sides 1 and 1.01 don't match. If they should, write them alike.",
      miss_warning("z"),
      miss_warning("a"),
    ]
  })
}

test "a rounded angle gets a warning, after the others and only once" with scenarios {
  with_tool(() => {
    expect_golden("rounded-rhombus", "--brief -")
    expect_golden("rounded-strip")
    expect_golden("rounded-twelve", exit_code: 1)
  })
}

test "whole degrees, two places, padding and fractions get no warning" with scenarios {
  with_tool(() => expect_golden("rounded-unnoticed", "--brief -"))
}

type Degrees = Int where 1 <= it <= 179
type Places = Int where 2 <= it <= 15
type Slip = Int where -1 <= it <= 2

// Tries every whole number of degrees, for one that's near an angle of `digits` / 10^`places`.
fn rounding_warnings(name: Str, digits: Int, places: Places) -> List<Text> {
  misses = List.filled_by(361, degrees => (360 * digits - degrees * Int(10).pow(places)).abs())
  if places < 3 or misses.has(0) { return [] }
  degrees = misses.find_where(miss => miss < 360) else return []
  meant = "{degrees / degrees.gcd(360)}/{360 / degrees.gcd(360)}"
  written = "0.{digits.zero_pad(places)}"
  ["  Warning: {name} has an angle of {written}. If you meant {meant}, write it that way.\n"]
}

// The tips of a four-pointed star are rounded down or up, or are one further off than that.
test "any rounding of whole degrees gets a warning, which changes nothing else" (
  degrees: Degrees,
  places: Places,
  slip: Slip,
) with scenarios {
  turn = Int(10).pow(places)
  tip = turn * degrees / 360 + slip
  if tip <= 0 { return }
  angles = [tip, turn * 3 / 4 - tip]

  var decimals = "floor 100\n", fractions = "floor 100\n", warnings = Set<Text>()
  for name in ["z", "a"] {
    start = "shape {name}\nsides 1 1\nrepeat 4\nangles"
    decimals.add("{start} 0.{angles[0].zero_pad(places)} 0.{angles[1].zero_pad(places)}\n")
    fractions.add("{start} {angles[0]}/{turn} {angles[1]}/{turn}\n")
    for angle in angles { warnings.extend(rounding_warnings(name, angle, places)) }
  }

  with_tool(() => {
    unwarned = run_command("-", input: fractions)
    (corners, some(rest)) = unwarned.stdout.cut_text("\n\n") else panic("there's no report")
    expect run_command("-", input: decimals)
      == CommandResult { ..unwarned, stdout: "{corners}\n{warnings.keys().join("")}\n{rest}" }
  })
}

fn trouble(message: Str) -> CommandResult {
  CommandResult { exit_code: 2, stderr: "tiles: {message}\n" }
}

test "a file that can't be used gives 2, and no report" with scenarios {
  with_tool(() => {
    expect run_command("missing") == trouble("missing: no such file or folder")
    write_file("set", "\nsides 1")
    expect run_command("set") == trouble("set:2: expected `shape NAME` first")
    write_file("set", [0xff])
    expect run_command("set") == trouble("set: it isn't UTF-8 text")
    expect run_command("-", input: regular([4294967291, 4294967279]))
      == trouble("the angles' common denominator has to be below 2^62")
    expect run_command("").exit_code == 2
  })
}

test "an outline that crosses itself gives 2, and no report" with scenarios {
  with_tool(() => {
    write_file(
      "slot.tiles",
      "shape slot\n  angles 1/4 1/4 3/4 3/4 1/4 1/4 1/4 1/4\n  sides 1 3 1 3 1 2 3 2\n",
    )
    expect run_command("slot.tiles")
      == trouble("slot.tiles:1: slot: its outline crosses or touches itself")
  })
}

test "a mistake in the floor gives 2 and no report, even if the set is ruled out" with scenarios {
  with_tool(() => {
    write_file("set", "floor 1\nstock p5 1\n" + regular([each(4, 8)]))
    expect run_command("set") == trouble("set:2: there's no shape named p5")
    write_file("set", "floor 1")
    expect run_command("set") == trouble("set: there are no shapes")
  })
}

test "with no points seen, the order covers every solution" with scenarios {
  with_tool(() => expect_golden("order-ranges", "--brief -"))
}

test "a floor adds an order unless the set is ruled out, and changes nothing else" with scenarios {
  shapes = each(regular([8]), star + cross, golden_file("two-colors.tiles"))
  args = each("-", "--brief -")
  with_tool(() => {
    plain = run_command(args, input: shapes)
    planned = run_command(args, input: "floor 100\n" + shapes)
    (before, order) = planned.stdout.cut_text("ORDER\n")
    expect (order is none) == (plain.exit_code == 1)
    after = (order else "").cut_text("\n\n").1 else ""
    expect CommandResult { ..planned, stdout: before + after } == plain
  })
}

test "a set that's ruled out gets no order, and no sort has a share" with scenarios {
  with_tool(() => expect_golden("ruled-out-floor", exit_code: 1))
}

test "a seen that can't be laid gives 2 and no report" with scenarios {
  with_tool(() => {
    expect run_command("--brief -", input: golden_file("seen-flipped-one-sided.tiles"))
      == trouble("-:5: there's no corner named wedge.1' in CORNERS")
    expect run_command("--brief -", input: golden_file("seen-unmatched.tiles"))
      == trouble("-:6: between brick.1 and brick.1, sides 5 and 10 don't match")
  })
}

test "the points seen settle the order" with scenarios {
  with_tool(() => {
    expect_golden("order-octagons")
    expect_golden("order-stars", "--brief -")
  })
}

test "an order keeps colors apart, and counts both ways up together" with scenarios {
  with_tool(() => expect_golden(each("order-colors", "order-wedges"), "--brief -"))
}

test "there's no order if one seen way is in no solution, though another is" with scenarios {
  with_tool(() => expect_golden("no-order", "--brief -"))
}

test "there can be no order although every corner was seen" with scenarios {
  with_tool(() => expect_golden("no-order-all-seen", "-b -"))
}

test "a seen stands for its mirror image only in a mirrored floor" with scenarios {
  with_tool(() => {
    expect_golden("mirrored-stars")
    expect_golden("mirrored-ramps", "--brief -")
    expect_golden("unmirrored-ramps", "--brief -")
  })
}

test "a corner that's in a mirror image isn't named as overlooked" with scenarios {
  with_tool(() => expect_golden("mirrored-no-order", "--brief -"))
}

test "mirrored changes nothing if it adds no new way" with scenarios {
  with_tool(() => expect_golden(each("mirrored-already-given", "mirrored-none-seen"), "--brief -"))
}

test "a mistake in mirrored gives 2 and no report" with scenarios {
  start = "shape square\n  angles 1/4\n  sides 5\n  repeat 4\nfloor 100\n"
  with_tool(() => {
    expect run_command("--brief -", input: start + "  mirrored yes\n")
      == trouble("-:6: mirrored takes no value")
    expect run_command("--brief -", input: start + "  mirrored\n  spare 5\n  mirrored\n")
      == trouble("-:8: the floor already has its `mirrored` line")
    expect run_command("--brief -", input: "mirrored\n" + start)
      == trouble("-:1: expected `shape NAME` first")
  })
}

test "mirrored is refused if it would flip a one-sided tile" with scenarios {
  input = "shape wedge one-sided\n  angles 1/4 1/6 1/12\n  sides 5 10 8.66\n"
    + "floor 120000\n  mirrored\n  seen wedge.1 wedge.3 wedge.2 wedge.1 wedge.3 wedge.2\n"
  message = "this point can't be `mirrored`, since that would flip wedge, which is one-sided"
  with_tool(() => {
    expect run_command("--brief -", input: input) == trouble("-:6: {message}")
  })
}
