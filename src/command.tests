// Helpers for the tests that run the real main, on a simulated machine.
import server/scenarios { CommandResult, run_command }
import ./main

pub fn with_tool(scene: fn()) { scenarios.run(main.main, autostart: false, scene) }

const golden = embed "golden/"

pub fn golden_file(name: Str) -> Text {
  file = golden.first_where(file => file.0 == name) else panic("there's no such file")
  file.1.utf8_lossy()
}

// Expects that golden/NAME.tiles gets just the report in golden/NAME.report.
pub fn expect_golden(name: Str, args: Str = "-", exit_code: u8 = 0) {
  expect run_command(args, input: golden_file("{name}.tiles"))
    == CommandResult { exit_code, stdout: golden_file("{name}.report") }
}

// What a run that's refused ends with.
pub fn trouble(message: Str) -> CommandResult {
  CommandResult { exit_code: 2, stderr: "tiles: {message}\n" }
}
