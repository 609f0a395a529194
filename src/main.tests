// These tests run the real main on a simulated machine.
import server/scenarios { CommandResult }
import ./tool { output_of, run_tool }

// Of the first ten packets, one is sent at once, six wait from 1 to 6 ms, and three are dropped.
// The run ends before any acknowledgment is back.
const first_flight = """
  run duration=40ms
  link core rate=12Mbps delay=20ms queue=9kB
  link spare rate=1Gbps delay=0s queue=0B
  flow ann controller=loss path=core
  """

test "a whole report, worked by hand" with scenarios {
  expected = """
    Measured from 0s to 0.04s

    flow  controller  bottleneck        rate   fair share  of fair  queue delay  dropped
    ann   loss        core        2.100 Mbps  12.000 Mbps    17.5%     3.000 ms  30.000%

    controller  flows  total rate   fair share  of fair
    loss            1  2.100 Mbps  12.000 Mbps    17.5%

    link          rate   used  queue delay  max delay  dropped
    core   12.000 Mbps  17.5%     3.000 ms   6.000 ms  30.000%
    spare   1.000 Gbps   0.0%            -          -        -

    whole run    sent  delivered  dropped  queued  in transit
    bytes      15,000     10,500    4,500       0           0

    """

  expect output_of("first", files: [("first", first_flight)]) == expected
  expect output_of("-", first_flight) == expected
}

test "the warmup is left out of the rates, but not of the bytes" with scenarios {
  // Three packets arrive in the last 15 ms, having waited 4, 5 and 6 ms.
  output = output_of("-", first_flight.replace("=40ms", "=40ms warmup=25ms"))
  expect output.contains("2.400 Mbps  12.000 Mbps    20.0%     5.000 ms        -\n")
  expect output.contains("15,000     10,500    4,500")
}

test "a flow can't lose more than all of the packets that it sent" with scenarios {
  // The slow link drops nine of the first ten packets at 50 ms, after the warmup that they were
  // sent in. Two more are sent at 132 ms, and it drops one of those.
  input = """
    run duration=200ms warmup=45ms
    link fast rate=1Gbps delay=50ms queue=1MB
    link slow rate=1Mbps delay=10ms queue=0B
    flow ann controller=loss path=fast,slow jitter=0s
    """

  expect output_of("-", input).lines()[3].words().last() == "50.000%"
}

test "each mistake has its message and exit code" with scenarios {
  expect run_tool("-", "\nrun")
    == CommandResult { exit_code: 1, stderr: "proving-ground: line 2: duration is missing\n" }
  expect run_tool("-", "")
    == CommandResult { exit_code: 1, stderr: "proving-ground: the scenario has no run line\n" }
  expect run_tool("x")
    == CommandResult { exit_code: 2, stderr: "proving-ground: \"x\": no such file or folder\n" }
  expect run_tool("").exit_code == 2
  expect output_of("--help").contains("usage")
}

test "the seed alone decides a run's chances" with scenarios {
  contest = """
    link l rate=1Mbps delay=10ms queue=6kB
    flow a controller=loss path=l
    flow b controller=loss path=l
    run duration=5s
    """

  usual = output_of("-", contest)
  expect output_of("-", "{contest} seed=1") == usual
  expect output_of("-", "{contest} seed=2") != usual
}

test "a seed may be any number of 64 bits, signed or not" with scenarios {
  input = """
    run duration=1s seed=18446744073709551615
    link core rate=12Mbps delay=10ms queue=30kB loss=1%
    flow a controller=loss path=core
    """
  expected = """
    Measured from 0s to 1s

    flow  controller  bottleneck        rate   fair share  of fair  queue delay  dropped
    a     loss        core        8.616 Mbps  12.000 Mbps    71.8%     3.778 ms   5.707%

    controller  flows  total rate   fair share  of fair
    loss            1  8.616 Mbps  12.000 Mbps    71.8%

    link         rate   used  queue delay  max delay  dropped
    core  12.000 Mbps  71.8%     3.741 ms  19.984 ms   5.707%

    whole run       sent  delivered  dropped  queued  in transit
    bytes      1,156,500  1,077,000   66,000       0      13,500

    """

  expect output_of("-", input) == expected
  expect output_of("-", input.replace("18446744073709551615", "-1")) == expected

  range = "from -9223372036854775808 to 18446744073709551615"
  expect run_tool("-", input.replace("551615", "551616")) == CommandResult {
    exit_code: 1,
    stderr: "proving-ground: line 1: seed must be a whole number {range}\n",
  }
}

test "a flow is judged over the time that it's on" with scenarios {
  // Bo's packets arrive each millisecond from 31 ms, so four of them before it stops.
  input = """
    {first_flight}
    flow bo controller=delay path=core start=10ms stop=35ms
    flow cy controller=bandwidth path=core start=40ms
    """
  expect output_of("-", input).lines()[3..6] == [
    "ann   loss        core        2.100 Mbps  8.250 Mbps    25.5%     3.000 ms  30.000%",
    "bo    delay       core        1.920 Mbps  6.000 Mbps    32.0%     1.500 ms  30.000%",
    "cy    bandwidth   (not on)",
  ]
}

test "a timeline, worked by hand" with scenarios {
  // Ann's packets arrive from 21 to 27 ms, and Bo's from 37 ms. The last interval is a short one.
  input = "{first_flight}\nflow bo controller=delay path=core start=16ms"
  expected = """
    seconds,flow,controller,rate_bps,fair_share_bps,queue_delay_ns,dropped,window
    0.016,ann,loss,0,12000000,,3,10
    0.032,ann,loss,5250000,6000000,3000000,0,10
    0.032,bo,delay,0,6000000,,3,10
    0.04,ann,loss,0,6000000,,0,10
    0.04,bo,delay,4500000,6000000,1000000,0,10

    """

  expect output_of("--every 16ms -", input) == expected
  for bad in ["0s", "5"] {
    refusal = run_tool("--every {bad} -", first_flight)
    expect refusal.exit_code == 2 and refusal.stderr.contains("--every must be a time above 0s")
  }
}

test "a controller's flows are added up, over the whole span" with scenarios {
  // Seven of Bo's packets arrive, and none of Cy's, which has a third of the link for 6 ms.
  input = """
    {first_flight}
    flow bo controller=loss path=core start=10ms
    flow cy controller=delay path=core start=34ms
    """
  expect output_of("-", input).lines()[7..10] == [
    "controller  flows  total rate    fair share  of fair",
    "loss            2  4.200 Mbps   11.400 Mbps    36.8%",
    "delay           1  0.000 kbps  600.000 kbps     0.0%",
  ]
}

test "defined controllers go by their own names, and their totals follow the built-in ones"
    with scenarios {
  input = """
    controller z base=loss
    controller unused base=loss
    controller late base=loss
    controller a base=delay
    flow bo controller=a path=core
    flow cy controller=z path=core
    flow di controller=late path=core start=1s
    flow ed controller=z path=core
    flow flo controller=bandwidth path=core
    """

  lines = output_of("-", "{first_flight}\n{input}").lines().map(line => "{line}")
  expect lines[3..9].map(line => line.words().list()[..2].join(" "))
    == ["ann loss", "bo a", "cy z", "di late", "ed z", "flo bandwidth"]
  expect lines[11..15].map(line => line.words().list()[..2].join(" "))
    == ["loss 1", "bandwidth 1", "z 2", "a 1"]
  expect lines[15] == ""
  expect output_of("--every 1s -", "{first_flight}\n{input}").contains("\n0.04,bo,a,")
}

test "a controller with only a base gives that base's figures" with scenarios {
  base = each("loss", "delay", "bandwidth")
  network = """
    run duration=12s
    link l rate=2Mbps delay=10ms queue=9kB loss=0.1%
    controller twin base={base}
    flow rival controller=loss path=l start=1s
    flow f path=l controller=
    """

  expect output_of("--every 100ms -", "{network}twin").replace("twin", base)
    == output_of("--every 100ms -", "{network}{base}")
}
