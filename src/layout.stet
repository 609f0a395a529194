// Divides a scenario's flows and links among shards, and numbers the channels between them.
import ./assignment { Assignment, Use }
import ./flow { Flow }
import ./flow_shard { FlowShard, Leg }
import ./link { Link }
import ./link_shard { LinkShard, Station, Visit }
import ./lookahead { Lookahead }
import ./mail { Channel }
import ./scenario { Scenario }
import ./units { Time, max_time }

// The most shards of each kind. No choice changes a result.
pub data Division { flow_shards: Int where it > 0, link_shards: Int where it > 0 }

// Each shard adds to the cost of a step. So there's just one of each kind, unless the links can
// carry enough packets in the longest epoch that their delays and full queues allow, for more than
// half of the time that any flow is on.
pub fn Division.suiting(scenario: Scenario, assignment: Assignment, enough: Int) -> Division {
  var spans = List.filled(scenario.flows.size, max_time), sending_times = List<Time>()
  for link, uses in assignment.uses {
    plan = scenario.links[link]
    smallest = uses.map(use => scenario.flows[use.flow].packet).min() else continue
    sending_times.push(units.sending_time(smallest, plan.rate))
    full_queue = Int(i128(plan.queue) * 8 * units.second / plan.rate)
    for use in uses {
      spans[use.flow] = min(spans[use.flow], full_queue + use.lookahead)
    }
  }

  var flows = scenario.flows_that_start()
  flows.sort_by_int(flow => spans[flow])
  hindering = flows.partition_point(flow => {
    sending_times.sum(time => i128(spans[flow] / time)) < 2 * enough
  })

  if 2 * time_with_any_on(scenario, flows[..hindering]) < time_with_any_on(scenario, flows) {
    Division { flow_shards: 8, link_shards: 4 }
  } else {
    Division { flow_shards: 1, link_shards: 1 }
  }
}

fn time_with_any_on(scenario: Scenario, flows: [Size]) -> Int {
  var by_start = copy flows, total = 0, counted_until = 0
  by_start.sort_by_int(flow => scenario.flows[flow].start)
  for flow in by_start {
    stop = min(scenario.flows[flow].stop, scenario.duration)
    total += max(stop - max(scenario.flows[flow].start, counted_until), 0)
    counted_until = max(counted_until, stop)
  }

  total
}

pub data Layout {
  channels: List<Channel>,
  flow_shards: List<FlowShard>,
  link_shards: List<LinkShard>,
}

// Cuts a list into at most so many parts of about equal weight, and returns where each begins.
fn part_starts(weights: [Int], parts: Int) -> List<Size> {
  total = weights.sum(weight => i128(weight))
  var starts: List<Size> = [0], before = i128(0), last_part = 0
  for index, weight in weights {
    if weight == 0 { continue }
    part = Int(before * parts / total)
    if part > last_part { starts.push(index) }
    (before, last_part) = (before + weight, part)
  }

  starts
}

fn part_of(index: Size, starts: [Size]) -> Size {
  starts.partition_point(start => start <= index) - 1
}

pub fn Layout.new(scenario: Scenario, assignment: Assignment, division: Division) -> Layout {
  claim every shard in result.flow_shards { shard.is_at_rest() }

  // Flows and links only make work for their shards while they're in use.
  times_on: List<Int> =
    scenario.flows.map(flow => max(min(flow.stop, scenario.duration) - flow.start, 0))
  times_in_use =
    assignment.uses.map(link_uses => time_with_any_on(scenario, link_uses.map(use => use.flow)))
  first_flows = part_starts(times_on, division.flow_shards)
  first_links = part_starts(times_in_use, division.link_shards)

  var channels = List<Channel>(), legs = List.filled(first_flows.size, List<Leg>())
  var stations = List.filled_by(first_links.size, _ => List<Station>())
  var visits = List.filled(first_links.size, List<Visit>())
  for link, link_uses in assignment.uses {
    if link_uses.is_empty() { continue }
    link_shard = part_of(link, first_links)
    channel = Channel { link_shard, station: stations[link_shard].size }
    stations[link_shard].push(station(scenario, link, link_uses))

    var last_shard = -1
    for use in link_uses {
      shard = part_of(use.flow, first_flows)
      if shard != last_shard { channels.push(channel) }
      last_shard = shard
      legs[shard].push(Leg {
        flow: use.flow - first_flows[shard],
        hop: use.hop,
        channel: channels.size - 1,
      })

      visits[link_shard].push(Visit {
        station: channel.station,
        start: scenario.flows[use.flow].start,
        lookahead: Lookahead { flow: use.flow, time: use.lookahead },
      })
    }
  }

  flow_shards = List.filled_by(legs.size, shard => {
    (first, end) = (first_flows[shard], first_flows.get(shard + 1) else scenario.flows.size)
    flows = List.filled_by(end - first, at => Flow(scenario, first + at, assignment.local_to))
    FlowShard(first, flows, legs[shard].take())
  })

  link_shards = List.filled_by(
    stations.size,
    shard => LinkShard(shard, stations[shard].take(), visits[shard].take(), channels),
  )
  Layout { channels, flow_shards, link_shards }
}

fn station(scenario: Scenario, link: Size, uses: [Use]) -> Station {
  var sole_size = uses.first().map(use => scenario.flows[use.flow].packet)
  for use in uses {
    if sole_size != scenario.flows[use.flow].packet { sole_size = none }
  }

  Station { number: link, link: Link(scenario.links[link], scenario.link_rng(link), sole_size) }
}
