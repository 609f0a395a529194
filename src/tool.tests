// Runs the real main on a simulated machine.
import server/scenarios { CommandResult, run_command }
import ./main

pub fn run_tool(arguments: Str, input: Str = "", files: [(Str, [u8])] = []) -> CommandResult {
  var outcome = CommandResult {}
  scenarios.run(main.main, autostart: false, files: files, () => {
    outcome = run_command(arguments, input: input)
  })

  outcome
}

// What a command prints, which has to succeed and have no complaint.
pub fn output_of(arguments: Str, input: Str = "", files: [(Str, [u8])] = []) -> Text {
  outcome = run_tool(arguments, input, files)
  expect (outcome.exit_code, outcome.stderr) == (0, "")
  outcome.stdout
}
