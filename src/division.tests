import ./layout { Layout }
import ./parser

const busy_link = """
  run duration=60s
  link core rate=10Gbps delay=10ms queue=25MB
  link lan rate=10Gbps delay=0s queue=10kB
  flow a controller=loss path=core
  """

test "flows on a short link only keep a run to one core if they're on for half of it" {
  (first, second, flow_shards) = each(
    ("start=1000s", "start=60s", 8),
    ("start=30s stop=30001ms", "stop=1ms", 8),
    ("start=5s stop=30s", "start=10s stop=34s", 8),
    ("start=45s", "stop=15s", 1),
    ("start=0s", "stop=1ms", 1),
  )

  scenario = parser.parse("""
    {busy_link}
    flow b controller=loss path=lan {first}
    flow c controller=loss path=lan {second}
    """)

  expect Division.suiting(scenario, Assignment(scenario), 400).flow_shards == flow_shards
}

test "flows that are hardly on don't crowd the others into one shard" {
  var text = "{busy_link}\n"
  for flow in 0..3 { text.add("flow on{flow} controller=loss path=core\n") }
  times = each("start=1000s", "stop=1ms")
  for flow in 0..100 {
    text.add("flow off{flow} controller=loss path=core {times}\n")
  }

  scenario = parser.parse(text)
  layout = Layout(scenario, Assignment(scenario), Division { flow_shards: 8, link_shards: 4 })
  expect layout.flow_shards.size >= 4
}

test "parts are of about equal weight, and none is weightless" {
  expect part_starts([1, 1, 1, 1, 1, 1], 3) == [0, 2, 4]
  expect part_starts([0, 4, 0, 1, 1, 2, 0], 2) == [0, 3]
  expect part_starts([5, 5], 8) == [0, 1]
  expect part_starts([0, 0], 8) == [0]
}
