// Divides a scenario's flows and links among shards, and numbers the channels between them.
import ./flow { Flow }
import ./link { Link }
import ./scenario { Scenario }
import ./shards { Channel, FlowShard, Leg, LinkShard, Station }
import ./units { PacketSize, max_time }

// The most shards of each kind. No choice changes a result.
pub data Division { flow_shards: Int where it > 0, link_shards: Int where it > 0 }

// Each shard adds to the cost of a step. So there's just one of each kind, unless the links can
// carry enough packets in the longest window that their delays and full queues allow.
pub fn Division.suiting(scenario: Scenario, enough: Int) -> Division {
  var span = max_time, smallest_packets: List<PacketSize?> = List.filled(scenario.links.size, none)
  has_own_link = find_own_links(scenario)
  for index, flow in scenario.flows {
    for hop, link in flow.path {
      if hop == 0 and has_own_link[index] { continue }
      plan = scenario.links[link]
      full_queue = Int(i128(plan.queue) * 8 * units.second / plan.rate)
      span = min(span, full_queue + lookahead(scenario, index, hop))
      smallest_packets[link] = min(smallest_packets[link] else flow.packet, flow.packet)
    }
  }

  var packets = i128(0)
  for link, smallest in smallest_packets {
    if smallest is some(size) {
      packets += span / units.sending_time(size, scenario.links[link].rate)
    }
  }

  if packets >= 2 * enough {
    Division { flow_shards: 8, link_shards: 4 }
  } else {
    Division { flow_shards: 1, link_shards: 1 }
  }
}

// The least time from when a link starts to send a flow's packet until that affects anything.
fn lookahead(scenario: Scenario, flow: Size, hop: Size) -> Int {
  plan = scenario.flows[flow]
  way_back = if hop + 1 == plan.path.size { plan.return_delay } else { 0 }
  scenario.crossing_time(flow, plan.path[hop]) + way_back
}

pub data Layout {
  channels: List<Channel>,
  flow_shards: List<FlowShard>,
  link_shards: List<LinkShard>,
}

// Cuts so many items into at most so many parts, and returns the size of all but the last.
fn part_size(items: Size, parts: Int) -> Size { max(items.ceil_div(parts), 1) }

// A flow's use of a link. Of packets that come at the same time, those with the lower source go
// first: those from other links, and then those from senders, each in the scenario's order.
data Use { source: Size, flow: Size, hop: Size }

pub fn Layout.new(scenario: Scenario, division: Division) -> Layout {
  claim every shard in result.flow_shards { shard.is_at_rest() }

  (link_count, flow_count) = (scenario.links.size, scenario.flows.size)
  has_own_link = find_own_links(scenario)
  var uses = List.filled(link_count, List<Use>())
  for flow, plan in scenario.flows {
    for hop in Int(has_own_link[flow])..plan.path.size {
      source = if hop == 0 { link_count + flow } else { plan.path[hop - 1] }
      uses[plan.path[hop]].push(Use { source, flow, hop })
    }
  }

  flows_each = part_size(flow_count, division.flow_shards)
  links_each = part_size(uses.count(link_uses => not link_uses.is_empty()), division.link_shards)
  var channels = List<Channel>(), stations = List<List<Station>>()
  var legs = List.filled(flow_count.ceil_div(flows_each), List<Leg>())
  for link, edit link_uses in uses {
    if link_uses.is_empty() { continue }
    if (stations.last()?.size else links_each) == links_each { stations.push([]) }
    link_shard = stations.size - 1
    channel = Channel { link_shard, station: stations[link_shard].size }
    stations[link_shard].push(station(scenario, link, link_uses))

    link_uses.sort_by_int(use => use.source)
    var last_shard = -1
    for use in link_uses {
      shard = use.flow / flows_each
      if shard != last_shard { channels.push(channel) }
      last_shard = shard
      legs[shard].push(Leg {
        flow: use.flow % flows_each,
        hop: use.hop,
        channel: channels.size - 1,
      })
    }
  }

  flow_shards = List.filled_by(legs.size, shard => {
    first = shard * flows_each
    flows = List.filled_by(min(flows_each, flow_count - first), at => {
      plan = scenario.flows[first + at]
      own_link = if has_own_link[first + at] {
        new_link(scenario, plan.path[0], plan.packet)
      } else {
        none
      }

      Flow(scenario, first + at, own_link)
    })

    FlowShard(first, flows, legs[shard].take())
  })

  link_shards =
    List.filled_by(stations.size, shard => LinkShard(shard, stations[shard].take(), channels))
  Layout { channels, flow_shards, link_shards }
}

// A flow runs its first link itself if nothing else uses that link, and another link follows. Its
// packets then need no sorting there, and that link's delay doesn't limit the windows.
fn find_own_links(scenario: Scenario) -> List<Bool> {
  var users = List.filled(scenario.links.size, 0)
  for flow in scenario.flows {
    for link in flow.path { users[link] += 1 }
  }

  scenario.flows.map(flow => flow.path.size > 1 and users[flow.path[0]] == 1)
}

fn new_link(scenario: Scenario, link: Size, sole_size: PacketSize?) -> Link {
  Link(scenario.links[link], scenario.link_rng(link), sole_size)
}

fn station(scenario: Scenario, link: Size, uses: [Use]) -> Station {
  var least = max_time, sole_size = uses.first().map(use => scenario.flows[use.flow].packet)
  for use in uses {
    least = min(least, lookahead(scenario, use.flow, use.hop))
    if sole_size != scenario.flows[use.flow].packet { sole_size = none }
  }

  Station { number: link, link: new_link(scenario, link, sole_size), lookahead: least }
}
