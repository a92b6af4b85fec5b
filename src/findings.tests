import server/scenarios { run_command }
import ./command { expect_golden, with_tool }
import ./samples { Sample, cross, regular, star }

// Returns the exit code, and the report from the counting test on.
fn findings_for(input: Str) -> (Int, Text) {
  run = run_command("-", input: input)
  (run.exit_code, run.stdout.cut_text("COUNTING TEST\n").1 else panic("there's no counting test"))
}

// A tile with a lopsided notch, and a triangle that fills the notch if one of them is flipped.
fn socket_and_plug(socket_mark: Str) -> Text {
  "shape socket {socket_mark}\nangles 1/4 7/18 7/9 1/3 1/4 1/4 1/4\nsides 1 0.879 0.653 1 5 3 5\n"
    + "shape plug one-sided\nangles 1/9 2/9 1/6\nsides 0.879 0.653 1\n"
}

test "reports each shape's share, and a useless shape" with scenarios {
  with_tool(() => {
    (code, text) = findings_for(regular([4, 8, 5]))
    expect code == 0
    expect text.starts_with("""
        shape  share of the tiles
        p4     1/2 to 1            50.0% to 100.0%
        p8     0 to 1/2            0.0% to 50.0%
        p5     0                   0.0%
        Useless: no repeating floor can use p5. No meeting point has p5.1.
      """)
    expect findings_for(regular([3]) + cross).1.contains(
      "Useless: no repeating floor can use cross. The meeting points can't use up all its corners."
    )
  })
}

test "a shape that only fits flipped is useless if it's one-sided" with scenarios {
  with_tool(() => {
    expect findings_for(socket_and_plug("")).1.contains("can only use socket flipped.")
    expect findings_for(socket_and_plug("one-sided")).1.contains(
      "Useless: no repeating floor can use socket. No meeting point has socket.2 or socket.3 or socket.4."
    )
  })
}

test "says which way up a shape has to lie, and counts it that way up" with scenarios {
  with_tool(() => {
    flipped = findings_for(socket_and_plug("")).1
    expect flipped.contains("  socket, flipped\n") and not flipped.contains("  socket\n")

    // This plug is the other's mirror image.
    other_plug = socket_and_plug("")
      .replace("1/9 2/9 1/6\nsides 0.879 0.653 1", "1/9 1/6 2/9\nsides 1 0.653 0.879")
    unflipped = findings_for(other_plug).1
    expect unflipped.contains("can only use socket unflipped.")
    expect unflipped.contains("  socket\n") and not unflipped.contains("socket, flipped")
  })
}

test "a shape that only fits flipped needn't come first in the file" with scenarios {
  with_tool(() => expect_golden("only-flipped", "--brief -"))
}

test "reports forced ratios" with scenarios {
  with_tool(() => {
    expect findings_for(regular([5, 10])).1.contains("\n  Forced ratio: p5 : p10 = 4 : 1\n")
    expect findings_for(regular([4, 8])).1.contains("\n  No two shapes have a forced ratio.\n")
  })
}

// A hub has two small bumps and two large ones. A cap has one small notch, and a frame four large.
test "reports a ratio of three shapes, in its smallest numbers" with scenarios {
  hub = "shape hub\nangles 1/4 5/8 1/4 5/8 1/4 5/8 1/4 5/8\n"
    + "sides 1 0.707 0.707 1 2 1.414 1.414 2\nrepeat 2\n"
  cap = "shape cap\nangles 1/4 3/8 3/4 3/8 1/4 1/4 1/4\nsides 1 0.707 0.707 1 2 3 2\n"
  frame = "shape frame\nangles 1/4 3/8 3/4 3/8\nsides 2 1.414 1.414 2\nrepeat 4\n"
  with_tool(() => {
    expect findings_for(hub + cap + frame).1
      .contains("\n  Forced ratio: hub : cap : frame = 2 : 4 : 1\n")
  })
}

test "gives counts that balance" with scenarios {
  with_tool(() => {
    expect findings_for(regular([5, 10, 7])).1.contains("""
        For example, these counts balance:
          4   p5
          1   p10
          10  meeting point 2A + B

      """)
  })
}

test "says why a set is ruled out" with scenarios {
  with_tool(() => {
    expect findings_for(regular([5]) + star)
      == (
        1,
        """
            No meeting point has p5.1.
            No meeting point has star.2.

          RULED OUT: these shapes can't cover a floor edge to edge.

          """,
      )
    expect findings_for(cross)
      == (
        1,
        """
            Give each kind of corner a score: A = -2, B = 1, C = 2.
            Every tile then totals more than 0, but no meeting point does.
            So the meeting points can never use up the tiles' corners.

          RULED OUT: these shapes can't cover a floor edge to edge.

          """,
      )
  })
}

test "a pass is never presented as proof" (a: Sample, b: Sample) with scenarios {
  with_tool(() => {
    (code, text) = findings_for(a.described("a", true) + b.described("b", false))
    expect (code == 0) == text.ends_with("That isn't proof that a tiling exists.\n")
    expect (code == 1) == text.ends_with("can't cover a floor edge to edge.\n")
  })
}
