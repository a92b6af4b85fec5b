// These tests run the real main on a simulated machine.
import server/scenarios { CommandResult, run_command, write_file }
import ./samples { half_triangle, regular }

fn with_tool(scene: fn()) { scenarios.run(main, autostart: false, scene) }

test "lists the kinds of corner" with scenarios {
  with_tool(() => {
    expect run_command("-", input: half_triangle("")).stdout.starts_with("""
      CORNERS
        kind  turn  sides     corners
        A     1/4   1, 1.732  half.1
        B     1/6   2, 1      half.2
        C     1/12  1.732, 2  half.3
        D     1/4   1.732, 1  half.1'
        E     1/6   1, 2      half.2'
        F     1/12  2, 1.732  half.3'
        A corner that ends in ' is on a flipped tile.
      """)
  })
}

test "lists the meeting points" with scenarios {
  with_tool(() => {
    expect run_command("-", input: regular([3, 6])).stdout.contains("""
      MEETING POINTS, each listed clockwise
        3B (3 x 1/3)
          p6.1 p6.1 p6.1
        2A + 2B (2 x 1/6 + 2 x 1/3)
          p3.1 p3.1 p6.1 p6.1
          p3.1 p6.1 p3.1 p6.1
        4A + B (4 x 1/6 + 1/3)
          p3.1 p3.1 p3.1 p3.1 p6.1
        6A (6 x 1/6)
          p3.1 p3.1 p3.1 p3.1 p3.1 p3.1
        Corners can meet in 5 ways.
      """)
  })
}

fn squares_of(side: Str) -> Text { regular([4]) + "shape b\nangles 1/4\nsides {side}\nrepeat 4" }

test "warns of lengths that nearly match" with scenarios {
  with_tool(() => {
    expect run_command("-", input: squares_of("1.01")).stdout
      .contains("Warning: sides 1 and 1.01 don't match. If they should, write them alike.")
    expect not run_command("-", input: squares_of(each("1.0", "1.03"))).stdout.contains("Warning")
  })
}

fn trouble(message: Str) -> CommandResult {
  CommandResult { exit_code: 2, stderr: "tiles: {message}\n" }
}

test "a file that can't be used gives 2, and no report" with scenarios {
  with_tool(() => {
    expect run_command("missing") == trouble("missing: no such file or folder")
    write_file("set", "\nsides 1")
    expect run_command("set") == trouble("set:2: expected `shape NAME` first")
    write_file("set", [0xff])
    expect run_command("set") == trouble("set: it isn't UTF-8 text")
    expect run_command("-", input: regular([4294967291, 4294967279]))
      == trouble("the angles' common denominator has to be below 2^62")
    expect run_command("").exit_code == 2
  })
}
