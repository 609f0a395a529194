// proving-ground SCENARIO
//
// Exits with 1 for a mistake in the scenario, 2 for a wrong command line or a file that can't be
// read, and 3 if the output was lost.
import cli
import io
import system
import ./parser { Invalid }
import ./report

// Simulates congestion controllers that share links, and compares each flow's rate with its max-min
// fair share.
data Options {
  scenario: cli.FileOrDash,  // the scenario's file, or - for standard input
}

Options is cli.Cli { scenario as "SCENARIO" }

fn complain(exit_code: u8, message: Str) -> u8 {
  io.report(exit_code, "proving-ground: {system.unquoted_line(message)}")
}

fn describe(invalid: Invalid) -> Text {
  if invalid.line is some(line) { "line {line}: {invalid.message}" } else { invalid.message }
}

fn main() -> u8 {
  options = cli.read<Options>("proving-ground") catch e { return cli.report(e) }
  input = io.reader_or_stdin(options.scenario.path()).read_all() catch e {
    return complain(2, "{e}")
  }

  // Only a comment can hold anything but ASCII, so its encoding doesn't matter.
  scenario = parser.parse(input.utf8_lossy()) catch e { return complain(1, describe(e)) }
  io.with_stdout(print => print(report.summary(scenario))) catch e {
    return complain(3, "the output is incomplete: {e.text()}")
  }

  0
}
