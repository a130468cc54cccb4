// Runs the real main on a simulated machine, for the tests in command/.
import server/scenarios { CommandResult, run_command, write_file }

// The table is in the file t.csv.
pub fn with_table(table: [u8], scene: fn()) {
  scenarios.run(main, autostart: false, () => {
    write_file("t.csv", table)
    scene()
  })
}

pub fn run_on(table: [u8], arguments: Str) -> CommandResult {
  var result: CommandResult? = none
  with_table(table, () => { result = run_command("-e t.csv {arguments}") })
  result else never
}

pub fn expect_report(table: [u8], arguments: Str, exit_code: u8, lines: Str) {
  expect run_on(table, arguments) == CommandResult { exit_code, stdout: "{lines}\n" }
}

pub fn refusal(message: Str) -> CommandResult {
  CommandResult { exit_code: 2, stderr: "formulas: {message}\n" }
}

pub fn too_heavy(fragment: Str, molecule: Str) -> CommandResult {
  start = "fragment {fragment} is heavier than the molecule, {molecule}"
  refusal("{start}: the molecule's mass comes first (see --help)")
}
