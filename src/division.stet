// Decides how many shards there are, and which flows and stations each one has.
import ./assignment { Assignment }
import ./scenario { Scenario }
import ./units { Time, max_time }

// The most shards of each kind. No choice changes a result.
pub data Division { flow_shards: Int where it > 0, link_shards: Int where it > 0 }

const for_one_core = Division { flow_shards: 1, link_shards: 1 }

// This was tuned on four cores, each of which then has one link shard and two flow shards.
const for_several_cores = Division { flow_shards: 8, link_shards: 4 }

// Each shard adds to the cost of a step. So there's just one of each kind, unless an epoch could
// have `busy_from` offers for more than half of the time that any flow is on.
pub fn Division.suiting(scenario: Scenario, assignment: Assignment, busy_from: Int) -> Division {
  var spans = List.filled(scenario.flows.size, max_time), sending_times = List<Time>()
  for link, uses in assignment.uses {
    plan = scenario.links[link]
    smallest = uses.map(use => scenario.flows[use.flow].packet).min() else continue
    sending_times.push(units.sending_time(smallest, plan.rate))
    full_queue = Int(i128(plan.queue) * 8 * units.second / plan.rate)
    for use in uses {
      spans[use.flow] = min(spans[use.flow], full_queue + use.lookahead)
    }
  }

  // A flow's span is the longest epoch that its delays and full queues allow. It hinders the cores
  // if the stations can't carry enough packets in half of that, which is all that a busy epoch has.
  var flows = scenario.flows_that_start()
  flows.sort_by_int(flow => spans[flow])
  hindering = flows.partition_point(flow => {
    packets_in_span = sending_times.sum(time => i128(spans[flow] / time))
    packets_in_span / 2 < busy_from
  })

  time_hindered = time_with_any_on(scenario, flows[..hindering])
  if 2 * time_hindered < time_with_any_on(scenario, flows) {
    for_several_cores
  } else {
    for_one_core
  }
}

fn time_with_any_on(scenario: Scenario, flows: [Size]) -> Int {
  var by_start = copy flows, total = 0, counted_until = 0
  by_start.sort_by_int(flow => scenario.flows[flow].start)
  for flow in by_start {
    stop = min(scenario.flows[flow].stop, scenario.duration)
    total += max(stop - max(scenario.flows[flow].start, counted_until), 0)
    counted_until = max(counted_until, stop)
  }

  total
}

// The position in the scenario of each flow shard's first flow. A flow only makes work while it's
// on, so that time is its weight.
pub fn Division.first_flows(self, scenario: Scenario) -> List<Size> {
  times_on: List<Int> =
    scenario.flows.map(flow => max(min(flow.stop, scenario.duration) - flow.start, 0))
  part_starts(times_on, @flow_shards)
}

// The links that each link shard runs, in the scenario's order. A link's weight is the time for
// which it's in use.
pub fn Division.stations(self, scenario: Scenario, assignment: Assignment) -> List<List<Size>> {
  times_in_use = assignment.uses.map(uses => time_with_any_on(scenario, uses.map(use => use.flow)))
  first_links = part_starts(times_in_use, @link_shards)
  var stations = List.filled(first_links.size, List<Size>())
  for link, uses in assignment.uses {
    if not uses.is_empty() { stations[part_of(link, first_links)].push(link) }
  }

  stations
}

// Cuts a list into at most so many parts of about equal weight, and returns where each begins.
fn part_starts(weights: [Int], parts: Int) -> List<Size> {
  total = weights.sum(weight => i128(weight))
  var starts: List<Size> = [0], before = i128(0), last_part = 0
  for index, weight in weights {
    if weight == 0 { continue }
    part = Int(before * parts / total)
    if part > last_part { starts.push(index) }
    (before, last_part) = (before + weight, part)
  }

  starts
}

pub fn part_of(index: Size, starts: [Size]) -> Size {
  starts.partition_point(start => start <= index) - 1
}
