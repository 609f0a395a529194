import server/scenarios
import ./tool { first_flight, output_of }

test "a whole report, worked by hand" with scenarios {
  expected = """
    Measured from 0s to 0.04s

    flow  controller  bottleneck        rate   fair share  of fair  queue delay  dropped
    ann   loss        core        2.100 Mbps  12.000 Mbps    17.5%     3.000 ms  30.000%

    controller  flows  total rate   fair share  of fair
    loss            1  2.100 Mbps  12.000 Mbps    17.5%

    link          rate   used  queue delay  max delay  dropped
    core   12.000 Mbps  17.5%     3.000 ms   6.000 ms  30.000%
    spare   1.000 Gbps   0.0%            -          -        -

    whole run    sent  delivered  dropped  queued  in transit
    bytes      15,000     10,500    4,500       0           0

    """

  expect output_of("-", first_flight) == expected
}

test "the warmup is left out of the rates, but not of the bytes" with scenarios {
  // Three packets arrive in the last 15 ms, having waited 4, 5 and 6 ms.
  output = output_of("-", first_flight.replace("=40ms", "=40ms warmup=25ms"))
  expect output.contains("2.400 Mbps  12.000 Mbps    20.0%     5.000 ms        -\n")
  expect output.contains("15,000     10,500    4,500")
}

test "a flow can't lose more than all of the packets that it sent" with scenarios {
  // The slow link drops nine of the first ten packets at 50 ms, after the warmup that they were
  // sent in. Two more are sent at 132 ms, and it drops one of those.
  input = """
    run duration=200ms warmup=45ms
    link fast rate=1Gbps delay=50ms queue=1MB
    link slow rate=1Mbps delay=10ms queue=0B
    flow ann controller=loss path=fast,slow jitter=0s
    """
  expected = """
    Measured from 0.045s to 0.2s

    flow  controller  bottleneck         rate  fair share  of fair  queue delay  dropped
    ann   loss        slow        77.419 kbps  1.000 Mbps     7.7%     0.000 ms  50.000%

    controller  flows   total rate  fair share  of fair
    loss            1  77.419 kbps  1.000 Mbps     7.7%

    link        rate  used  queue delay  max delay  dropped
    fast  1.000 Gbps  0.1%     0.006 ms   0.012 ms   0.000%
    slow  1.000 Mbps  7.7%     0.000 ms   0.000 ms  83.333%

    whole run    sent  delivered  dropped  queued  in transit
    bytes      18,000      1,500   15,000       0       1,500

    """

  expect output_of("-", input) == expected
}

test "a flow is judged over the time that it's on" with scenarios {
  // Bo's packets arrive each millisecond from 31 ms, so four of them before it stops.
  input = """
    {first_flight}
    flow bo controller=delay path=core start=10ms stop=35ms
    flow cy controller=bandwidth path=core start=40ms
    """
  expect output_of("-", input).lines()[3..6] == [
    "ann   loss        core        2.100 Mbps  8.250 Mbps    25.5%     3.000 ms  30.000%",
    "bo    delay       core        1.920 Mbps  6.000 Mbps    32.0%     1.500 ms  30.000%",
    "cy    bandwidth   (not on)",
  ]
}

test "a controller's flows are added up, over the whole span" with scenarios {
  // Seven of Bo's packets arrive, and none of Cy's, which has a third of the link for 6 ms.
  input = """
    {first_flight}
    flow bo controller=loss path=core start=10ms
    flow cy controller=delay path=core start=34ms
    """
  expect output_of("-", input).lines()[7..10] == [
    "controller  flows  total rate    fair share  of fair",
    "loss            2  4.200 Mbps   11.400 Mbps    36.8%",
    "delay           1  0.000 kbps  600.000 kbps     0.0%",
  ]
}

test "defined controllers go by their own names, and their totals follow the built-in ones"
    with scenarios {
  input = """
    controller z base=loss
    controller unused base=loss
    controller late base=loss
    controller a base=delay
    flow bo controller=a path=core
    flow cy controller=z path=core
    flow di controller=late path=core start=1s
    flow ed controller=z path=core
    flow flo controller=bandwidth path=core
    """

  lines = output_of("-", "{first_flight}\n{input}").lines().map(line => "{line}")
  expect lines[3..9].map(line => line.words().list()[..2].join(" "))
    == ["ann loss", "bo a", "cy z", "di late", "ed z", "flo bandwidth"]
  expect lines[11..15].map(line => line.words().list()[..2].join(" "))
    == ["loss 1", "bandwidth 1", "z 2", "a 1"]
  expect lines[15] == ""
  expect output_of("--every 1s -", "{first_flight}\n{input}").contains("\n0.04,bo,a,")
}

test "a controller that's unused, or whose flow is never on, has no total" with scenarios {
  input = """
    run duration=12s warmup=2s
    controller unused base=delay
    controller fixed base=loss first-window=14 max-window=14 cut=0%
    controller gentle base=loss cut=30% growth=0.53
    controller late base=bandwidth cut=10%
    link own rate=12Mbps delay=10ms queue=150kB
    link core rate=12Mbps delay=10ms queue=45kB
    flow a controller=gentle path=core jitter=0s
    flow b controller=loss path=core start=50ms jitter=0s
    flow c controller=gentle path=core start=100ms jitter=0s
    flow fixed controller=fixed path=own jitter=0s
    flow e controller=late path=own start=20s jitter=0s
    """
  expected = """
    Measured from 2s to 12s

    flow   controller  bottleneck        rate   fair share  of fair  queue delay  dropped
    a      gentle      core        5.368 Mbps   4.000 Mbps   134.2%    21.831 ms   0.357%
    b      loss        core        5.189 Mbps   4.000 Mbps   129.7%    21.720 ms   0.391%
    c      gentle      core        1.444 Mbps   4.000 Mbps    36.1%    22.637 ms   0.983%
    fixed  fixed       own         7.997 Mbps  12.000 Mbps    66.6%     0.000 ms   0.000%
    e      late        (not on)

    controller  flows  total rate   fair share  of fair
    loss            1  5.189 Mbps   4.000 Mbps   129.7%
    fixed           1  7.997 Mbps  12.000 Mbps    66.6%
    gentle          2  6.811 Mbps   8.000 Mbps    85.1%

    link         rate    used  queue delay  max delay  dropped
    own   12.000 Mbps   66.6%     0.000 ms   0.000 ms   0.000%
    core  12.000 Mbps  100.0%    21.879 ms  30.000 ms   0.448%

    whole run        sent   delivered  dropped  queued  in transit
    bytes      30,207,000  29,956,500  196,500  22,500      31,500

    """

  expect output_of("-", input) == expected
}

test "a report has each bottleneck that a flow had, as others come and go" with scenarios {
  input = """
    run duration=6s warmup=1s
    link core rate=12Mbps delay=10ms queue=45kB
    link access rate=8Mbps delay=2ms queue=15kB
    link spare rate=1Gbps delay=0s queue=0B
    flow steady controller=loss path=access,core jitter=0s
    flow small controller=delay path=core packet=500B start=2s stop=4s jitter=0s
    flow jumbo controller=bandwidth path=core packet=9000B start=3s stop=5s extra-rtt=15ms jitter=0s
    flow gone controller=loss path=core stop=1s jitter=0s
    """
  expected = """
    Measured from 1s to 6s

    flow    controller  bottleneck         rate  fair share  of fair  queue delay  dropped
    steady  loss        access,core  5.158 Mbps  6.400 Mbps    80.6%     8.993 ms   0.966%
    small   delay       core         2.716 Mbps  5.000 Mbps    54.3%     7.838 ms   0.586%
    jumbo   bandwidth   core         9.540 Mbps  5.000 Mbps   190.8%    20.735 ms  20.178%
    gone    loss        (not on)

    controller  flows  total rate  fair share  of fair
    loss            1  5.158 Mbps  6.400 Mbps    80.6%
    delay           1  1.086 Mbps  2.000 Mbps    54.3%
    bandwidth       1  3.816 Mbps  2.000 Mbps   190.8%

    link           rate   used  queue delay  max delay  dropped
    core    12.000 Mbps  84.5%     6.975 ms  34.667 ms   2.403%
    access   8.000 Mbps  65.0%     4.250 ms  14.667 ms   0.184%
    spare    1.000 Gbps   0.0%            -          -        -

    whole run       sent  delivered  dropped  queued  in transit
    bytes      8,577,500  7,822,000  734,500   6,000      15,000

    """

  expect output_of("-", input) == expected
}
