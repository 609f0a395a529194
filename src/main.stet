// proving-ground [--every TIME] SCENARIO
//
// Exits with 1 for a mistake in the scenario, 2 for a wrong command line or a file that can't be
// read, and 3 if the output was lost.
import cli
import io
import system
import ./parser { Invalid }
import ./report
import ./timeline
import ./units { Time }

// Simulates congestion controllers that share links, and compares each flow's rate with its max-min
// fair share.
data Options {
  scenario: cli.FileOrDash,  // the scenario's file, or - for standard input
  interval: Text?,  // print a timeline as CSV, with a row for each flow in each TIME, such as 100ms
}

Options is cli.Cli { scenario as "SCENARIO", interval as "--every TIME" }

fn complain(exit_code: u8, message: Str) -> u8 {
  io.report(exit_code, "proving-ground: {system.unquoted_line(message)}")
}

fn describe(invalid: Invalid) -> Text {
  if invalid.line is some(line) { "line {line}: {invalid.message}" } else { invalid.message }
}

fn read_interval(option: Text?) -> Time? {
  text = try option
  if units.parse_time(text) is some(time) and time > 0 { return time }
  fail cli.invalid(
    "proving-ground",
    "--every must be a time above 0s and up to 86400s, such as 100ms",
  )
}

fn main() -> u8 {
  options = cli.read<Options>("proving-ground") catch e { return cli.report(e) }
  interval = read_interval(options.interval) catch e { return cli.report(e) }
  input = io.reader_or_stdin(options.scenario.path()).read_all() catch e {
    return complain(2, "{e}")
  }

  // Only a comment can hold anything but ASCII, so its encoding doesn't matter.
  scenario = parser.parse(input.utf8_lossy()) catch e { return complain(1, describe(e)) }
  io.with_stdout(print => match interval {
    some(time) => timeline.write(scenario, time, print)
    none => print(report.summary(scenario))
  }) catch e {
    return complain(3, "the output is incomplete: {e.text()}")
  }

  0
}
