// What `mirrored` does to a whole run. src/floor_block.tests has which ways it adds.
import server/scenarios { run_command }
import ./command { expect_golden, trouble, with_tool }

test "a seen stands for its mirror image only in a mirrored floor" with scenarios {
  with_tool(() => {
    expect_golden("mirrored-stars")
    expect_golden("mirrored-ramps", "--brief -")
    expect_golden("unmirrored-ramps", "--brief -")
  })
}

test "a corner that's in a mirror image isn't named as overlooked" with scenarios {
  with_tool(() => expect_golden("mirrored-no-order", "--brief -"))
}

test "mirrored changes nothing if it adds no new way" with scenarios {
  with_tool(() => expect_golden(each("mirrored-already-given", "mirrored-none-seen"), "--brief -"))
}

test "a mistake in mirrored gives 2 and no report" with scenarios {
  start = "shape square\n  angles 1/4\n  sides 5\n  repeat 4\nfloor 100\n"
  with_tool(() => {
    expect run_command("--brief -", input: start + "  mirrored yes\n")
      == trouble("-:6: mirrored takes no value")
    expect run_command("--brief -", input: start + "  mirrored\n  spare 5\n  mirrored\n")
      == trouble("-:8: the floor already has its `mirrored` line")
    expect run_command("--brief -", input: "mirrored\n" + start)
      == trouble("-:1: expected `shape NAME` first")
  })
}

test "mirrored is refused if it would flip a one-sided tile" with scenarios {
  input = "shape wedge one-sided\n  angles 1/4 1/6 1/12\n  sides 5 10 8.66\n"
    + "floor 120000\n  mirrored\n  seen wedge.1 wedge.3 wedge.2 wedge.1 wedge.3 wedge.2\n"
  message = "this point can't be `mirrored`, since that would flip wedge, which is one-sided"
  with_tool(() => {
    expect run_command("--brief -", input: input) == trouble("-:6: {message}")
  })
}
