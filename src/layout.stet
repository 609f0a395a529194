// Divides a scenario's flows and links among shards, and numbers the channels between them.
import ./flow { Flow }
import ./flow_shard { FlowShard, Leg }
import ./link { Link }
import ./link_shard { LinkShard, Station, Visit }
import ./lookahead { Lookahead }
import ./mail { Channel }
import ./scenario { FlowSpec, Scenario }
import ./units { Time, max_time }

// With fewer flows than this, one of them may have most of the packets, and leave cores spare.
const fewest_flows_for_cores = 16

// A link that holds so many of a flow's packets leaves the epochs long enough for the cores.
const packets_on_a_long_link = 800

// The most shards of each kind. No choice changes a result.
pub data Division { flow_shards: Int where it > 0, link_shards: Int where it > 0 }

// Each shard adds to the cost of a step. So there's just one of each kind, unless the links can
// carry enough packets in the longest epoch that their delays and full queues allow, for more than
// half of the time that any flow is on.
pub fn Division.suiting(scenario: Scenario, enough: Int) -> Division {
  var spans = List.filled(scenario.flows.size, max_time), sending_times = List<Time>()
  for link, uses in find_uses(scenario, find_owners(scenario)) {
    plan = scenario.links[link]
    smallest = uses.map(use => scenario.flows[use.flow].packet).min() else continue
    sending_times.push(units.sending_time(smallest, plan.rate))
    full_queue = Int(i128(plan.queue) * 8 * units.second / plan.rate)
    for use in uses {
      spans[use.flow] = min(spans[use.flow], full_queue + use.lookahead)
    }
  }

  var flows = scenario.flows_that_start()
  flows.sort_by_int(flow => spans[flow])
  hindering = flows.partition_point(flow => {
    sending_times.sum(time => i128(spans[flow] / time)) < 2 * enough
  })

  if 2 * time_with_any_on(scenario, flows[..hindering]) < time_with_any_on(scenario, flows) {
    Division { flow_shards: 8, link_shards: 4 }
  } else {
    Division { flow_shards: 1, link_shards: 1 }
  }
}

fn time_with_any_on(scenario: Scenario, flows: [Size]) -> Int {
  var by_start = copy flows, total = 0, counted_until = 0
  by_start.sort_by_int(flow => scenario.flows[flow].start)
  for flow in by_start {
    stop = min(scenario.flows[flow].stop, scenario.duration)
    total += max(stop - max(scenario.flows[flow].start, counted_until), 0)
    counted_until = max(counted_until, stop)
  }

  total
}

pub data Layout {
  channels: List<Channel>,
  flow_shards: List<FlowShard>,
  link_shards: List<LinkShard>,
}

// Cuts a list into at most so many parts of about equal weight, and returns where each begins.
fn part_starts(weights: [Int], parts: Int) -> List<Size> {
  total = weights.sum(weight => i128(weight))
  var starts: List<Size> = [0], before = i128(0), last_part = 0
  for index, weight in weights {
    if weight == 0 { continue }
    part = Int(before * parts / total)
    if part > last_part { starts.push(index) }
    (before, last_part) = (before + weight, part)
  }

  starts
}

fn part_of(index: Size, starts: [Size]) -> Size {
  starts.partition_point(start => start <= index) - 1
}

// A flow's use of a link. Of packets that come at the same time, those with the lower source go
// first: those from other links, and then those from senders, each in the scenario's order.
data Use { source: Size, flow: Size, hop: Size, lookahead: Time }

// Lists the uses of each link that a link shard runs.
fn find_uses(scenario: Scenario, owners: [Size?]) -> List<List<Use>> {
  var uses = List.filled(scenario.links.size, List<Use>())
  for flow in scenario.flows_that_start() {
    plan = scenario.flows[flow]
    var lookahead: Time = plan.return_delay
    for hop, link in reverse plan.path {
      lookahead = min(lookahead + scenario.crossing_time(flow, link), max_time)
      if owners[link] == flow { continue }
      source = if hop == 0 { scenario.links.size + flow } else { plan.path[hop - 1] }
      uses[link].push(Use { source, flow, hop, lookahead })
      lookahead = 0
    }
  }

  uses
}

pub fn Layout.new(scenario: Scenario, division: Division) -> Layout {
  claim every shard in result.flow_shards { shard.is_at_rest() }

  owners = find_owners(scenario)
  var uses = find_uses(scenario, owners)

  // Flows and links only make work for their shards while they're in use.
  times_on: List<Int> =
    scenario.flows.map(flow => max(min(flow.stop, scenario.duration) - flow.start, 0))
  times_in_use = uses.map(link_uses => time_with_any_on(scenario, link_uses.map(use => use.flow)))
  first_flows = part_starts(times_on, division.flow_shards)
  first_links = part_starts(times_in_use, division.link_shards)

  var channels = List<Channel>(), legs = List.filled(first_flows.size, List<Leg>())
  var stations = List.filled_by(first_links.size, _ => List<Station>())
  var visits = List.filled(first_links.size, List<Visit>())
  for link, edit link_uses in uses {
    if link_uses.is_empty() { continue }
    link_shard = part_of(link, first_links)
    channel = Channel { link_shard, station: stations[link_shard].size }
    stations[link_shard].push(station(scenario, link, link_uses))

    link_uses.sort_by_int(use => use.source)
    var last_shard = -1
    for use in link_uses {
      shard = part_of(use.flow, first_flows)
      if shard != last_shard { channels.push(channel) }
      last_shard = shard
      legs[shard].push(Leg {
        flow: use.flow - first_flows[shard],
        hop: use.hop,
        channel: channels.size - 1,
      })

      visits[link_shard].push(Visit {
        station: channel.station,
        start: scenario.flows[use.flow].start,
        lookahead: Lookahead { flow: use.flow, time: use.lookahead },
      })
    }
  }

  flow_shards = List.filled_by(legs.size, shard => {
    (first, end) = (first_flows[shard], first_flows.get(shard + 1) else scenario.flows.size)
    flows = List.filled_by(end - first, at => Flow(scenario, first + at, owners))
    FlowShard(first, flows, legs[shard].take())
  })

  link_shards = List.filled_by(
    stations.size,
    shard => LinkShard(shard, stations[shard].take(), visits[shard].take(), channels),
  )
  Layout { channels, flow_shards, link_shards }
}

// Returns the flow that runs each link, if one does.
//
// A flow runs a link itself if nothing else uses it. Its packets then need no sorting there, and
// that link's delay doesn't limit the epochs. A flow that shares none leaves its last link to a
// link shard, which keeps the epochs short enough for its acknowledgments.
fn find_owners(scenario: Scenario) -> List<Size?> {
  flows = scenario.flows_that_start()
  var users = List.filled(scenario.links.size, 0)
  for flow in flows {
    for link in scenario.flows[flow].path { users[link] += 1 }
  }

  var owners: List<Size?> = List.filled(scenario.links.size, none)
  for flow in flows {
    plan = scenario.flows[flow]
    shares_none = plan.path.all(link => users[link] == 1)
    for hop, link in plan.path {
      if users[link] > 1 or (shares_none and hop + 1 == plan.path.size) { continue }
      owners[link] = flow
    }

    if flows.size < fewest_flows_for_cores { give_up_long_links(scenario, plan, edit owners) }
  }

  owners
}

// Spare cores can help with a flow's links, where both a link and the one before it are long.
fn give_up_long_links(scenario: Scenario, flow: FlowSpec, edit owners: [Size?]) {
  links = flow.path.map(link => scenario.links[link])
  slowest = links.map(link => link.rate).min() else panic("a path has a link")
  long = packets_on_a_long_link * units.sending_time(flow.packet, slowest)
  for hop in 1..links.size {
    if min(links[hop - 1].delay, links[hop].delay) >= long { owners[flow.path[hop]] = none }
  }
}

fn station(scenario: Scenario, link: Size, uses: [Use]) -> Station {
  var sole_size = uses.first().map(use => scenario.flows[use.flow].packet)
  for use in uses {
    if sole_size != scenario.flows[use.flow].packet { sole_size = none }
  }

  Station { number: link, link: Link(scenario.links[link], scenario.link_rng(link), sole_size) }
}
