import server/scenarios { CommandResult, run_command }
import ./command { expect_golden, with_tool }
import ./samples { regular, star }

type Degrees = Int where 1 <= it <= 179
type Places = Int where 2 <= it <= 15
type Slip = Int where -1 <= it <= 2

fn warnings_for(input: Str) -> List<Text> {
  run = run_command("--brief -", input: input)
  expect run.stderr == ""
  run.stdout.lines().filter(line => line.contains("Warning")).map(line => Text(line))
}

fn miss_warning(name: Str) -> Text {
  "  Warning: {name} misses closing by more than a tenth of its shortest side. Check its lengths."
}

fn squares_of(side: Str) -> Text { regular([4]) + "shape b\nangles 1/4\nsides {side}\nrepeat 4" }

// Tries every whole number of degrees, for one that's near an angle of `digits` / 10^`places`.
fn rounding_warnings(name: Str, digits: Int, places: Places) -> List<Text> {
  misses = List.filled_by(361, degrees => (360 * digits - degrees * Int(10).pow(places)).abs())
  if places < 3 or misses.has(0) { return [] }
  degrees = misses.find_where(miss => miss < 360) else return []
  meant = "{degrees / degrees.gcd(360)}/{360 / degrees.gcd(360)}"
  written = "0.{digits.zero_pad(places)}"
  ["  Warning: {name} has an angle of {written}. If you meant {meant}, write it that way.\n"]
}

test "warns of lengths that nearly match" with scenarios {
  with_tool(() => {
    expect run_command("-", input: squares_of("1.01")).stdout
      .contains("Warning: sides 1 and 1.01 don't match. If they should, write them alike.")
    expect not run_command("-", input: squares_of(each("1.0", "1.03"))).stdout.contains("Warning")
  })
}

test "a mistyped strip gets a warning, with or without --brief" with scenarios {
  with_tool(() => {
    expect_golden("strip", "--brief -")
    expect_golden("band")
    expect_golden("band-off-by-a-tenth", "--brief -")
  })
}

// Two sides of a parallelogram are too long, by x and y. With right angles or those of 60 degrees,
// the square of its miss is a whole number, so this needs no floats.
test "a miss gets a warning just if it's over a tenth of the shortest side" with scenarios {
  (x, y, is_slanted) = (each(0, 3), each(0, 4, 5), each(false, true))
  (long, short) = (each(1000, 1_000_000_000_000), each(1, 30, 49, 50, 69, 70))
  angles = if is_slanted { "1/6 1/3 1/6 1/3" } else { "1/4 1/4 1/4 1/4" }
  miss_squared = x * x + y * y + if is_slanted { x * y } else { 0 }
  with_tool(() => {
    input = "shape a\nangles {angles}\nsides {long} {short} {long + x} {short + y}"
    expect warnings_for(input).has(miss_warning("a")) == (100 * miss_squared > short * short)
  })
}

test "each miss gets one warning, in the file's order, after those of lengths" with scenarios {
  strips = [("z", "3"), ("true", "1"), ("near", "1.01"), ("a", "2")].map(
    ((name, end)) => "shape {name}\nangles 1/4 1/4 1/4 1/4\nsides 100 1 100 {end}\n"
  )
  with_tool(() => {
    expect warnings_for(star + strips.join("")) == [
      "  Warning: sides 1 and 1.01 don't match. If they should, write them alike.",
      miss_warning("z"),
      miss_warning("a"),
    ]
  })
}

test "a rounded angle gets a warning, after the others and only once" with scenarios {
  with_tool(() => {
    expect_golden("rounded-rhombus", "--brief -")
    expect_golden("rounded-strip")
    expect_golden("rounded-twelve", exit_code: 1)
  })
}

test "whole degrees, two places, padding and fractions get no warning" with scenarios {
  with_tool(() => expect_golden("rounded-unnoticed", "--brief -"))
}

// The tips of a four-pointed star are rounded down or up, or are one further off than that.
test "any rounding of whole degrees gets a warning, which changes nothing else" (
  degrees: Degrees,
  places: Places,
  slip: Slip,
) with scenarios {
  turn = Int(10).pow(places)
  tip = turn * degrees / 360 + slip
  if tip <= 0 { return }
  angles = [tip, turn * 3 / 4 - tip]

  var decimals = "floor 100\n", fractions = "floor 100\n", warnings = Set<Text>()
  for name in ["z", "a"] {
    start = "shape {name}\nsides 1 1\nrepeat 4\nangles"
    decimals.add("{start} 0.{angles[0].zero_pad(places)} 0.{angles[1].zero_pad(places)}\n")
    fractions.add("{start} {angles[0]}/{turn} {angles[1]}/{turn}\n")
    for angle in angles { warnings.extend(rounding_warnings(name, angle, places)) }
  }

  with_tool(() => {
    unwarned = run_command("-", input: fractions)
    (corners, some(rest)) = unwarned.stdout.cut_text("\n\n") else panic("there's no report")
    expect run_command("-", input: decimals)
      == CommandResult { ..unwarned, stdout: "{corners}\n{warnings.keys().join("")}\n{rest}" }
  })
}
