// The command line, and the input that's refused. Each section's tests are with its own module.
import server/scenarios { CommandResult, run_command, write_file }
import ./command { golden_file, trouble, with_tool }
import ./samples { cross, regular, star }

test "a file whose corners meet in just one way gets its whole report" with scenarios {
  with_tool(() => {
    write_file("set.tiles", golden_file("one-way.tiles"))
    expect run_command("set.tiles") == CommandResult { stdout: golden_file("one-way.report") }
  })
}

test "--brief leaves out only the meeting points" with scenarios {
  with_tool(() => {
    full = run_command("-", input: star + cross).stdout
    before = full.cut_text("\nMEETING POINTS").0
    after = full.cut_text(" ways.\n").1 else panic("there's no count of ways")
    expect run_command("--brief -", input: star + cross) == CommandResult { stdout: before + after }
  })
}

test "a file that can't be used gives 2, and no report" with scenarios {
  with_tool(() => {
    expect run_command("missing") == trouble("missing: no such file or folder")
    write_file("set", "\nsides 1")
    expect run_command("set") == trouble("set:2: expected `shape NAME` first")
    write_file("set", [0xff])
    expect run_command("set") == trouble("set: it isn't UTF-8 text")
    expect run_command("-", input: regular([4294967291, 4294967279]))
      == trouble("the angles' common denominator has to be below 2^62")
    expect run_command("").exit_code == 2
  })
}

test "an outline that crosses itself gives 2, and no report" with scenarios {
  with_tool(() => {
    write_file(
      "slot.tiles",
      "shape slot\n  angles 1/4 1/4 3/4 3/4 1/4 1/4 1/4 1/4\n  sides 1 3 1 3 1 2 3 2\n",
    )
    expect run_command("slot.tiles")
      == trouble("slot.tiles:1: slot: its outline crosses or touches itself")
  })
}

test "a mistake in the floor gives 2 and no report, even if the set is ruled out" with scenarios {
  with_tool(() => {
    write_file("set", "floor 1\nstock p5 1\n" + regular([each(4, 8)]))
    expect run_command("set") == trouble("set:2: there's no shape named p5")
    write_file("set", "floor 1")
    expect run_command("set") == trouble("set: there are no shapes")
  })
}

test "a seen that can't be laid gives 2 and no report" with scenarios {
  with_tool(() => {
    expect run_command("--brief -", input: golden_file("seen-flipped-one-sided.tiles"))
      == trouble("-:5: there's no corner named wedge.1' in CORNERS")
    expect run_command("--brief -", input: golden_file("seen-unmatched.tiles"))
      == trouble("-:6: between brick.1 and brick.1, sides 5 and 10 don't match")
  })
}
