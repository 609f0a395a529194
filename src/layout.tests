import ./parser

const busy_link = """
  run duration=60s
  link core rate=10Gbps delay=10ms queue=25MB
  link lan rate=10Gbps delay=0s queue=10kB
  flow a controller=loss path=core
  """

test "flows on a short link only keep a run to one core if they're on for half of it" {
  (first, second, flow_shards) = each(
    ("start=1000s", "start=60s", 8),
    ("start=30s stop=30001ms", "stop=1ms", 8),
    ("start=5s stop=30s", "start=10s stop=34s", 8),
    ("start=45s", "stop=15s", 1),
    ("start=0s", "stop=1ms", 1),
  )

  scenario = parser.parse("""
    {busy_link}
    flow b controller=loss path=lan {first}
    flow c controller=loss path=lan {second}
    """)

  expect Division.suiting(scenario, 400).flow_shards == flow_shards
}
