import ./parser
import ./units { millisecond }

test "each flow has a row for each interval, however the intervals are batched" {
  flow_count = each(fewest_flows_for_cores - 1, fewest_flows_for_cores)
  interval = each(100, 200, 250, 300, 400, 1000, 2000) * millisecond
  var text = "run duration=1s\nlink l rate=1Mbps delay=10ms queue=15kB\n"
  for flow in 0..flow_count { text.add("flow f{flow} controller=loss path=l\n") }
  scenario = parser.parse(text)

  var simulation = Simulation(scenario), expected: Text = header, start = 0
  while start < scenario.duration {
    end = min(start + interval, scenario.duration)
    meters = simulation.run_until(end).flows
    expected.add(rows(scenario, Demand(scenario), Interval { start, end, meters }))
    start = end
  }

  var written = List<u8>()
  write(scenario, interval, piece => written.extend(piece))
  expect written.utf8() == expected
  expect expected.lines().size == 1 + flow_count * scenario.duration.ceil_div(interval)
}

test "a number is written in full, whether or not it fits in 64 bits" {
  var text = ""
  for number in [i128(Int.max_value()), i128(Int.max_value()) + 1] { add_number(number, edit text) }
  expect text == "92233720368547758079223372036854775808"
}
