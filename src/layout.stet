// Builds a scenario's shards, and numbers the channels between them.
import ./assignment { Assignment, Use }
import ./division { Division, part_of }
import ./flow { Flow }
import ./flow_shard { FlowShard, Leg }
import ./link { Link }
import ./link_shard { LinkShard, Station, Visit }
import ./lookahead { Lookahead }
import ./mail { Channel }
import ./scenario { Scenario }

pub data Layout {
  channels: List<Channel>,
  flow_shards: List<FlowShard>,
  link_shards: List<LinkShard>,
}

pub fn Layout.new(scenario: Scenario, assignment: Assignment, division: Division) -> Layout {
  claim every shard in result.flow_shards { shard.is_at_rest() }

  first_flows = division.first_flows(scenario)
  stations = division.stations(scenario, assignment)
  var wiring = Wiring(assignment, first_flows, stations)
  flow_shards = List.filled_by(first_flows.size, shard => {
    (first, end) = (first_flows[shard], first_flows.get(shard + 1) else scenario.flows.size)
    flows = List.filled_by(end - first, at => Flow(scenario, first + at, assignment.local_to))
    FlowShard(first, flows, wiring.legs[shard].take())
  })

  link_shards = List.filled_by(stations.size, shard => {
    links = stations[shard]
    LinkShard(
      shard,
      links.map(link => station_for(scenario, link, assignment.uses[link])),
      visits_to(scenario, links, assignment),
      wiring.channels,
    )
  })

  Layout { channels: wiring.channels, flow_shards, link_shards }
}

// The channels, and each flow shard's legs, which lead into them.
data Wiring { channels: List<Channel>, legs: List<List<Leg>> }

// Uses of a station that follow each other, and are from the same flow shard, share a channel.
fn Wiring.new(assignment: Assignment, first_flows: [Size], stations: [List<Size>]) -> Wiring {
  var channels = List<Channel>(), legs = List.filled(first_flows.size, List<Leg>())
  for link_shard, links in stations {
    for station, link in links {
      var last_shard = -1
      for use in assignment.uses[link] {
        shard = part_of(use.flow, first_flows)
        if shard != last_shard { channels.push(Channel { link_shard, station }) }
        last_shard = shard
        flow = use.flow - first_flows[shard]
        legs[shard].push(Leg { flow, hop: use.hop, channel: channels.size - 1 })
      }
    }
  }

  Wiring { channels, legs }
}

fn station_for(scenario: Scenario, link: Size, uses: [Use]) -> Station {
  var sole_size = uses.first().map(use => scenario.flows[use.flow].packet)
  for use in uses {
    if sole_size != scenario.flows[use.flow].packet { sole_size = none }
  }

  Station { number: link, link: Link(scenario.links[link], scenario.link_rng(link), sole_size) }
}

// Lists the uses of one link shard's links as visits to its stations.
fn visits_to(scenario: Scenario, links: [Size], assignment: Assignment) -> List<Visit> {
  var visits = List<Visit>()
  for station, link in links {
    for use in assignment.uses[link] {
      lookahead = Lookahead { flow: use.flow, time: use.lookahead }
      visits.push(Visit { station, start: scenario.flows[use.flow].start, lookahead })
    }
  }

  visits
}
