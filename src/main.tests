// The command line, the scenario's file, seeds, and the messages and exit codes for mistakes.
import server/scenarios { CommandResult }
import ./tool { first_flight, output_of, run_tool }

test "a scenario may be in a file or on standard input" with scenarios {
  expect output_of("first", files: [("first", first_flight)]) == output_of("-", first_flight)
}

test "a file may be in a folder, come from a Windows editor, and use any units" with scenarios {
  text = """
    # Two flows cross two links in opposite orders.
    run duration=2.5s warmup=0.5s

    link west queue=0.03MB delay=1500us rate=0.006Gbps  # The fields may be in any order.
    link east rate=4000kbps delay=2500000ns queue=12kB
    flow up controller=loss path=west,east jitter=0s
    flow down controller=delay path=east,west jitter=0s

    """
  expected = """
    Measured from 0.5s to 2.5s

    flow  controller  bottleneck          rate  fair share  of fair  queue delay  dropped
    up    loss        east          3.318 Mbps  2.000 Mbps   165.9%    20.239 ms   1.441%
    down  delay       east        684.000 kbps  2.000 Mbps    34.2%    20.833 ms  27.848%

    controller  flows    total rate  fair share  of fair
    loss            1    3.318 Mbps  2.000 Mbps   165.9%
    delay           1  684.000 kbps  2.000 Mbps    34.2%

    link        rate    used  queue delay  max delay  dropped
    west  6.000 Mbps   66.9%     0.583 ms   3.000 ms   0.000%
    east  4.000 Mbps  100.1%    19.734 ms  24.000 ms   7.293%

    whole run       sent  delivered  dropped  queued  in transit
    bytes      1,384,500  1,248,000  127,500   3,000       6,000

    """

  contents = "\u{feff}" + text.replace("\n", "\r\n")
  expect output_of("nets/two.txt", files: [("nets/two.txt", contents)]) == expected
}

test "each mistake has its message and exit code" with scenarios {
  expect run_tool("-", "\nrun")
    == CommandResult { exit_code: 1, stderr: "proving-ground: line 2: duration is missing\n" }
  expect run_tool("-", "")
    == CommandResult { exit_code: 1, stderr: "proving-ground: the scenario has no run line\n" }
  expect run_tool("x")
    == CommandResult { exit_code: 2, stderr: "proving-ground: \"x\": no such file or folder\n" }
  expect run_tool("").exit_code == 2
  expect output_of("--help").contains("usage")
}

test "--every is refused unless it's a time above 0s" with scenarios {
  input = """
    run duration=1s
    link core rate=12Mbps delay=10ms queue=30kB
    flow a controller=loss path=core
    """
  refusal = run_tool("--every {each("0s", "5")} -", input)
  expect (refusal.exit_code, refusal.stdout) == (2, "")
  expect refusal.stderr.contains("--every must be a time above 0s")
}

test "a mistake in a controller is refused, with its line and what's at fault" with scenarios {
  (lines, message) = each(
    (
      "controller spare base=bandwidth growth=2\nflow a controller=loss path=core",
      "growth doesn't apply to base=bandwidth without a cut",
    ),
    (
      "controller deep base=delay fewest=5\nflow a controller=deep path=core",
      "fewest is 5, which is above most, 4",
    ),
    (
      "flow a controller=gentle path=core\ncontroller gentle base=loss cut=30%",
      `controller must be one of: loss, delay, bandwidth, or one that's defined above this line, but found "gentle"`,
    ),
  )

  input = "run duration=1s\nlink core rate=12Mbps delay=10ms queue=60kB\n{lines}\n"
  expect run_tool("-", input)
    == CommandResult { exit_code: 1, stderr: "proving-ground: line 3: {message}\n" }
}

test "a path that crosses a link twice is refused, with its line" with scenarios {
  input = """
    run duration=1s
    link core rate=12Mbps delay=10ms queue=30kB
    flow a controller=loss path=core,core
    """
  message = "proving-ground: line 3: the path crosses core twice\n"
  expect run_tool("-", input) == CommandResult { exit_code: 1, stderr: message }
}

test "a burst that's out of range is refused, with its line" with scenarios {
  input = """
    run duration=1s
    link core rate=12Mbps delay=10ms queue=30kB
    flow a controller=loss path=core burst={each(0, 65)}
    """
  message = "proving-ground: line 3: burst must be a whole number from 1 to 64\n"
  expect run_tool("-", input) == CommandResult { exit_code: 1, stderr: message }
}

test "the seed alone decides a run's chances" with scenarios {
  contest = """
    link l rate=1Mbps delay=10ms queue=6kB
    flow a controller=loss path=l
    flow b controller=loss path=l
    run duration=5s
    """

  usual = output_of("-", contest)
  expect output_of("-", "{contest} seed=1") == usual
  expect output_of("-", "{contest} seed=2") != usual
}

test "a seed may be any number of 64 bits, signed or not" with scenarios {
  input = """
    run duration=1s seed=18446744073709551615
    link core rate=12Mbps delay=10ms queue=30kB loss=1%
    flow a controller=loss path=core
    """
  expected = """
    Measured from 0s to 1s

    flow  controller  bottleneck        rate   fair share  of fair  queue delay  dropped
    a     loss        core        8.616 Mbps  12.000 Mbps    71.8%     3.778 ms   5.707%

    controller  flows  total rate   fair share  of fair
    loss            1  8.616 Mbps  12.000 Mbps    71.8%

    link         rate   used  queue delay  max delay  dropped
    core  12.000 Mbps  71.8%     3.741 ms  19.984 ms   5.707%

    whole run       sent  delivered  dropped  queued  in transit
    bytes      1,156,500  1,077,000   66,000       0      13,500

    """

  expect output_of("-", input) == expected
  expect output_of("-", input.replace("18446744073709551615", "-1")) == expected

  range = "from -9223372036854775808 to 18446744073709551615"
  expect run_tool("-", input.replace("551615", "551616")) == CommandResult {
    exit_code: 1,
    stderr: "proving-ground: line 1: seed must be a whole number {range}\n",
  }
}
