import random
import ./draws { random_path }
import ./exact_shares { exact_bottlenecks }
import ./fair { Group }
import ./parser
import ./sketch { FlowSketch, scenario_of }
import ./units { second }

const comings_and_goings = """
  run duration=10s
  link access rate=8Mbps delay=0s queue=0B
  link core rate=12Mbps delay=0s queue=0B
  flow steady controller=loss path=access,core
  flow visitor controller=loss path=core start=2s stop=6s
  flow late controller=loss path=core start=5s stop=20s
  """

type Outcome { time_on: Int = 0, total: i128 = 0, bottlenecks: List<Size> = [] }

fn Outcome.rate(self) -> Int? { AverageShare { time_on: @time_on, total: @total }.rate() }

fn outcomes(scenario: Scenario, start: Time, end: Time) -> List<Outcome> {
  demand = Demand(scenario, scenario.all_flows())
  (shares, bottlenecks) = (demand.average_shares(start, end), demand.bottlenecks(start, end))
  List.filled_by(scenario.flows.size, flow => Outcome {
    time_on: shares[flow].time_on,
    total: shares[flow].total,
    bottlenecks: bottlenecks[flow],
  })
}

fn averages(start_seconds: Int, end_seconds: Int) -> List<Outcome> {
  outcomes(parser.parse(comings_and_goings), start_seconds * second, end_seconds * second)
}

test "each share is averaged over the time that its flow is on" {
  // The steady flow's is 8 Mbps for 2 s, 6 for 3 s, 4 for 1 s and 6 for 4 s.
  expect averages(0, 10).map(share => (share.time_on / second, share.rate(), share.bottlenecks))
    == [(10, 6_200_000, [0, 1]), (4, 5_500_000, [1]), (5, 5_600_000, [1])]
}

test "a flow that only touches the edge of a stretch has no share of it" {
  expect averages(0, 2).map(share => share.rate()) == [8_000_000, none, none]
  expect averages(6, 7).map(share => share.rate()) == [6_000_000, none, 6_000_000]
}

// Finds every flow's own share in every picosecond.
fn plain_outcomes(scenario: Scenario, start: Time, end: Time) -> List<Outcome> {
  var found = List.filled(scenario.flows.size, Outcome {})
  for now in start..end {
    var flows_on = List<Size>()
    for index, flow in scenario.flows {
      if flow.start <= now < flow.stop { flows_on.push(index) }
    }

    groups = flows_on.map(index => Group { path: scenario.flows[index].path, flows: 1 })
    bottlenecks =
      exact_bottlenecks(scenario.links, flows_on.map(index => scenario.flows[index].path))
    for position, share in fair.max_min(scenario.links.map(link => link.rate), groups) {
      edit outcome = found[flows_on[position]]
      outcome.time_on += 1
      outcome.total += share.rate
      outcome.bottlenecks.push_unique(bottlenecks[position])
    }
  }

  found
}

type Choice = Int where 0 <= it < 6
type FlowChoice { path: Choice, start: Choice, length: Choice }

const routes: List<List<Size>> = [[0], [1], [0, 1], [1, 0], [1, 2], [0, 1, 2]]

test "the average shares and the bottlenecks match a plain version" (
  rates: [Choice; 3],
  flows: List<FlowChoice>,
  start: Choice,
  length: Choice,
) {
  scenario = scenario_of(
    rates[..].map(rate => 1000 * (rate + 1)),
    flows.map(flow => {
      FlowSketch { path: routes[flow.path], start: flow.start, stop: flow.start + flow.length + 1 }
    }),
  )

  end = start + 2 * length + 1
  expect outcomes(scenario, start, end) == plain_outcomes(scenario, start, end)
}

// Links of equal rate make ties, which have to go the same way whichever other links are in use.
test "the average shares and the bottlenecks match a plain version when many paths come and go" (
  seed: Int,
) {
  var rng = random.new(seed)
  rates = List.filled_by(12, _ => 1000 * (1 + rng.below(3)))
  flows = List.filled_by(60, _ => {
    path = random_path(edit rng, rates.size, longest: 3)
    start = rng.below(50)
    FlowSketch { path, start, stop: start + 1 + rng.below(12) }
  })

  scenario = scenario_of(rates, flows)
  (start, end) = (rng.below(20), 30 + rng.below(30))
  expect outcomes(scenario, start, end) == plain_outcomes(scenario, start, end)
}
