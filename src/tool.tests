// Runs the real main on a simulated machine, for main.tests and the tests in timelines/.
import server/scenarios { CommandResult, run_command }
import ./main

pub fn with_tool(scene: fn()) {
  files = [("freeze", "1m hang kernel\n20m end\n"), ("trip", "1m trip\n10m end\n")]
  scenarios.run(main.main, autostart: false, files: files.map(x => (x.0, x.1.bytes)), scene)
}

// Lines are separated by semicolons.
pub fn run_on_chip(lines: Str) -> CommandResult {
  run_command("run - --eeprom chip", input: lines.replace(";", "\n"))
}

pub fn timeline(lines: Str) -> Text {
  outcome = run_on_chip(lines)
  expect outcome.exit_code == 0
  outcome.stdout
}
