// Runs the real main on a simulated machine.
import server/scenarios { CommandResult, run_command }
import ./main

pub fn run_tool(arguments: Str, input: Str = "", files: [(Str, [u8])] = []) -> CommandResult {
  var outcome = CommandResult {}
  scenarios.run(main.main, autostart: false, files: files, () => {
    outcome = run_command(arguments, input: input)
  })

  outcome
}

// What a command prints, which has to succeed and have no complaint.
pub fn output_of(arguments: Str, input: Str = "", files: [(Str, [u8])] = []) -> Text {
  outcome = run_tool(arguments, input, files)
  expect (outcome.exit_code, outcome.stderr) == (0, "")
  outcome.stdout
}

// Of the first ten packets, one is sent at once, six wait from 1 to 6 ms, and three are dropped.
// The run ends before any acknowledgment is back.
pub const first_flight = """
  run duration=40ms
  link core rate=12Mbps delay=20ms queue=9kB
  link spare rate=1Gbps delay=0s queue=0B
  flow ann controller=loss path=core
  """
