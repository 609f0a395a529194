import ./parser
import ./units { second }

const comings_and_goings = """
  run duration=10s
  link access rate=8Mbps delay=0s queue=0B
  link core rate=12Mbps delay=0s queue=0B
  flow steady controller=loss path=access,core
  flow visitor controller=loss path=core start=2s stop=6s
  flow late controller=loss path=core start=5s stop=20s
  """

fn averages(start_seconds: Int, end_seconds: Int) -> List<AverageShare> {
  between(parser.parse(comings_and_goings), start_seconds * second, end_seconds * second)
}

test "each share is averaged over the time that its flow is on" {
  // The steady flow's is 8 Mbps for 2 s, 6 for 3 s, 4 for 1 s and 6 for 4 s.
  expect averages(0, 10).map(share => (share.time_on / second, share.rate(), share.bottlenecks))
    == [(10, 6_200_000, [0, 1]), (4, 5_500_000, [1]), (5, 5_600_000, [1])]
}

test "a flow that only touches the edge of a stretch has no share of it" {
  expect averages(0, 2).map(share => share.rate()) == [8_000_000, none, none]
  expect averages(6, 7).map(share => share.rate()) == [6_000_000, none, 6_000_000]
}
