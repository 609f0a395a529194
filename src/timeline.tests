import random
import server/scenarios
import ./parser
import ./tool { first_flight, output_of }
import ./units { millisecond }

test "a timeline, worked by hand" with scenarios {
  // Ann's packets arrive from 21 to 27 ms, and Bo's from 37 ms. The last interval is a short one.
  input = "{first_flight}\nflow bo controller=delay path=core start=16ms"
  expected = """
    seconds,flow,controller,rate_bps,fair_share_bps,queue_delay_ns,dropped,window
    0.016,ann,loss,0,12000000,,3,10
    0.032,ann,loss,5250000,6000000,3000000,0,10
    0.032,bo,delay,0,6000000,,3,10
    0.04,ann,loss,0,6000000,,0,10
    0.04,bo,delay,4500000,6000000,1000000,0,10

    """

  expect output_of("--every 16ms -", input) == expected
}

test "an interval in which no flow is on has no rows" with scenarios {
  input = """
    run duration=2050ms warmup=100ms
    link core rate=12Mbps delay=20ms queue=15kB
    flow early controller=loss path=core stop=500ms jitter=0s
    flow late controller=delay path=core start=1490ms jitter=0s
    """
  expected = """
    seconds,flow,controller,rate_bps,fair_share_bps,queue_delay_ns,dropped,window
    0.3,early,loss,8460000,12000000,3964539,13,31
    0.5,early,loss,9600000,12000000,875000,0,36
    1.5,late,delay,0,12000000,,0,10
    1.7,late,delay,6060000,12000000,3415841,10,30
    1.9,late,delay,9480000,12000000,474683,0,35
    2.05,late,delay,10480000,12000000,450381,0,39

    """

  expect output_of("--every 200ms -", input) == expected
}

test "a flow that hears nothing has no queue delay, and its probes come ever further apart"
    with scenarios {
  input = """
    run duration=100s
    link void rate=1Mbps delay=10ms queue=30kB loss=100%
    flow a controller=loss path=void
    """
  expected = """
    seconds,flow,controller,rate_bps,fair_share_bps,queue_delay_ns,dropped,window
    20,a,loss,0,1000000,,14,10
    40,a,loss,0,1000000,,1,10
    60,a,loss,0,1000000,,0,10
    80,a,loss,0,1000000,,1,10
    100,a,loss,0,1000000,,0,10

    """

  expect output_of("--every 20s -", input) == expected
}

// Reads every flow's meter and works out its share in every interval.
fn plain_timeline(scenario: Scenario, interval: Time) -> Text {
  var simulation = Simulation(scenario), text: Text = header
  demand = Demand(scenario, scenario.all_flows())
  simulation.run_until(scenario.warmup)
  _ = simulation.read_all_meters()
  for start in scenario.warmup..scenario.duration by interval {
    end = min(start + interval, scenario.duration)
    simulation.run_until(end)
    meters = simulation.read_all_meters().flows
    for index, share in demand.average_shares(start, end) {
      fair_rate = share.rate() else continue
      (flow, meter) = (scenario.flows[index], meters[index])
      rate = units.rate_of(meter.delivered * flow.packet, share.time_on)
      delay = if meter.delivered == 0 { "" } else { "{meter.total_wait / meter.delivered / 1000}" }
      controller = scenario.controllers[flow.controller].name
      text.add("{figures.seconds(end)},{flow.name},{controller},{rate},{fair_rate},")
      text.add("{delay},{meter.dropped},{meter.window}\n")
    }
  }

  text
}

test "each flow has a row for each interval, however the intervals are batched" {
  flow_count = each(fewest_flows_for_cores - 1, fewest_flows_for_cores)
  interval = each(100, 200, 250, 300, 400, 1000, 2000) * millisecond
  var text = "run duration=1s\nlink l rate=1Mbps delay=10ms queue=15kB\n"
  for flow in 0..flow_count { text.add("flow f{flow} controller=loss path=l\n") }
  scenario = parser.parse(text)

  expected = plain_timeline(scenario, interval)
  var written = List<u8>()
  write(scenario, interval, piece => written.extend(piece))
  expect written.utf8() == expected
  expect expected.lines().size == 1 + flow_count * scenario.duration.ceil_div(interval)
}

// Times are multiples of 10 ms, so that starts and stops often fall on the ends of intervals.
test "flows that come and go have rows for just the intervals in which they're on" (seed: Int) {
  var rng = random.new(seed)
  var text = "run duration=1s warmup={10 * rng.below(30)}ms\n"
  for link in ["a", "b"] { text.add("link {link} rate=1Mbps delay=10ms queue=6kB\n") }
  longest = 1 + rng.below(60)
  for flow in 0..if rng.below(2) == 0 { 1 + rng.below(5) } else { 100 } {
    start = 10 * rng.below(110)
    text.add("flow f{flow} controller=loss path={if rng.below(2) == 0 { "a,b" } else { "b" }} ")
    text.add("start={start}ms stop={start + 10 * (1 + rng.below(longest))}ms\n")
  }

  (scenario, interval) = (parser.parse(text), 10 * (1 + rng.below(12)) * millisecond)
  var written = List<u8>()
  write(scenario, interval, piece => written.extend(piece))
  expect written.utf8() == plain_timeline(scenario, interval)
}

test "a flow that starts as the run ends, in a short last interval, has no row" {
  scenario = parser.parse("""
    run duration=1s
    link l rate=1Mbps delay=10ms queue=6kB
    flow f controller=loss path=l start=1s
    """)

  var written = List<u8>()
  write(scenario, 300 * millisecond, piece => written.extend(piece))
  expect written.utf8() == header
}

test "a number is written in full, whether or not it fits in 64 bits" {
  var text = ""
  for number in [i128(Int.max_value()), i128(Int.max_value()) + 1] { add_number(number, edit text) }
  expect text == "92233720368547758079223372036854775808"
}
