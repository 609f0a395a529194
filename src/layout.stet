// Divides a scenario's flows and links among shards, and numbers the channels between them.
import ./flow { Flow }
import ./link { Link }
import ./scenario { Scenario }
import ./shards { Channel, FlowShard, Leg, LinkShard, Station }
import ./units { PacketSize, max_time }

// The most shards of each kind. No choice changes a result.
pub data Division { flow_shards: Int where it > 0, link_shards: Int where it > 0 }

// Each shard adds to the cost of a step. So there's just one of each kind, unless the links can
// carry enough packets in the longest window that their delays and full queues allow.
pub fn Division.suiting(scenario: Scenario, enough: Int) -> Division {
  var span = max_time, smallest_packets: List<PacketSize?> = List.filled(scenario.links.size, none)
  for index, flow in scenario.flows {
    for hop, link in flow.path {
      plan = scenario.links[link]
      full_queue = Int(i128(plan.queue) * 8 * units.second / plan.rate)
      span = min(span, full_queue + lookahead(scenario, index, hop))
      smallest_packets[link] = min(smallest_packets[link] else flow.packet, flow.packet)
    }
  }

  var packets = i128(0)
  for link, smallest in smallest_packets {
    if smallest is some(size) {
      packets += span / units.sending_time(size, scenario.links[link].rate)
    }
  }

  if packets >= 4 * enough {
    Division { flow_shards: 8, link_shards: 4 }
  } else {
    Division { flow_shards: 1, link_shards: 1 }
  }
}

// The least time from when a link starts to send a flow's packet until that affects anything.
fn lookahead(scenario: Scenario, flow: Size, hop: Size) -> Int {
  plan = scenario.flows[flow]
  way_back = if hop + 1 == plan.path.size { plan.return_delay } else { 0 }
  scenario.crossing_time(flow, plan.path[hop]) + way_back
}

pub data Layout {
  channels: List<Channel>,
  flow_shards: List<FlowShard>,
  link_shards: List<LinkShard>,
}

// Cuts so many items into at most so many parts, and returns the size of all but the last.
pub fn part_size(items: Size, parts: Int) -> Size { max(items.ceil_div(parts), 1) }

// A flow's use of a link. Of packets that come at the same time, those with the lower source go
// first: those from other links, and then those from senders, each in the scenario's order.
data Use { source: Size, flow: Size, hop: Size }

pub fn Layout.new(scenario: Scenario, division: Division) -> Layout {
  (link_count, flow_count) = (scenario.links.size, scenario.flows.size)
  var uses = List.filled(link_count, List<Use>())
  for flow, plan in scenario.flows {
    for hop, link in plan.path {
      source = if hop == 0 { link_count + flow } else { plan.path[hop - 1] }
      uses[link].push(Use { source, flow, hop })
    }
  }

  flows_each = part_size(flow_count, division.flow_shards)
  links_each = part_size(link_count, division.link_shards)
  var channels = List<Channel>(), legs = List.filled(flow_count.ceil_div(flows_each), List<Leg>())
  for link, edit link_uses in uses {
    link_uses.sort_by_int(use => use.source)
    var last_shard = -1
    for use in link_uses {
      shard = use.flow / flows_each
      if shard != last_shard {
        channels.push(Channel { link, link_shard: link / links_each })
      }

      last_shard = shard
      legs[shard].push(Leg {
        flow: use.flow % flows_each,
        hop: use.hop,
        channel: channels.size - 1,
      })
    }
  }

  flow_shards = List.filled_by(legs.size, shard => {
    first = shard * flows_each
    flows = List.filled_by(min(flows_each, flow_count - first), at => Flow(scenario, first + at))
    FlowShard(first, flows, legs[shard].take())
  })

  link_shards = List.filled_by(link_count.ceil_div(links_each), shard => {
    first = shard * links_each
    stations = List.filled_by(min(links_each, link_count - first), at => {
      station(scenario, first + at, uses[first + at])
    })

    LinkShard(first, stations, channels)
  })

  Layout { channels, flow_shards, link_shards }
}

fn station(scenario: Scenario, link: Size, uses: [Use]) -> Station {
  var least = max_time, sole_size = uses.first().map(use => scenario.flows[use.flow].packet)
  for use in uses {
    least = min(least, lookahead(scenario, use.flow, use.hop))
    if sole_size != scenario.flows[use.flow].packet { sole_size = none }
  }

  Station { link: Link(scenario.links[link], scenario.link_rng(link), sole_size), lookahead: least }
}
