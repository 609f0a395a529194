// Decides who runs each link.
//
// A link is a flow's own if no other flow uses it. The flow usually runs such a link itself, which
// makes it local: its packets need no sorting there, and its delay doesn't limit the epochs. Any
// other link that's in use is a station, which a link shard runs.
import ./scenario { FlowSpec, Scenario }
import ./units { Time, max_time }

// With fewer flows than this, one of them may have most of the packets, and leave cores spare.
const fewest_flows_for_cores = 16

// A link that holds so many of a flow's packets leaves the epochs long enough for the cores.
const packets_on_a_long_link = 800

// Both lists have an item for each link.
pub data Assignment {
  local_to: List<Size?>,  // The flow that runs it, if one does.
  uses: List<List<Use>>,  // In order of source. Only a station has any.
}

// A flow's use of a station. Of packets that come at the same time, those with the lower source go
// first: those from other links, and then those from senders, each in the scenario's order.
pub data Use { source: Size, flow: Size, hop: Size, lookahead: Time }

pub fn Assignment.new(scenario: Scenario) -> Assignment {
  local_to = find_local_links(scenario)
  uses = find_uses(scenario, local_to)
  Assignment { local_to, uses }
}

fn find_local_links(scenario: Scenario) -> List<Size?> {
  flows = scenario.flows_that_start()
  var users = List.filled(scenario.links.size, 0)
  for flow in flows {
    for link in scenario.flows[flow].path { users[link] += 1 }
  }

  has_spare_cores = flows.size < fewest_flows_for_cores
  var local_to: List<Size?> = List.filled(scenario.links.size, none)
  for flow in flows {
    plan = scenario.flows[flow]
    shares_none = plan.path.all(link => users[link] == 1)
    long = long_delay(scenario, plan)
    for hop, link in plan.path {
      // Each flow needs a station, which keeps the epochs short enough for its acknowledgments.
      is_needed_as_station = shares_none and hop + 1 == plan.path.size

      // A spare core can help with a link if both that and the one before it are long.
      is_for_spare_cores = has_spare_cores
        and hop > 0
        and min(scenario.links[plan.path[hop - 1]].delay, scenario.links[link].delay) >= long
      if users[link] == 1 and not is_needed_as_station and not is_for_spare_cores {
        local_to[link] = flow
      }
    }
  }

  local_to
}

// The least delay of a link that's long for this flow.
fn long_delay(scenario: Scenario, flow: FlowSpec) -> Int {
  slowest = flow.path.map(link => scenario.links[link].rate).min() else panic("a path has a link")
  packets_on_a_long_link * units.sending_time(flow.packet, slowest)
}

fn find_uses(scenario: Scenario, local_to: [Size?]) -> List<List<Use>> {
  var uses = List.filled(scenario.links.size, List<Use>())
  for flow in scenario.flows_that_start() {
    plan = scenario.flows[flow]
    var lookahead: Time = plan.return_delay
    for hop, link in reverse plan.path {
      lookahead = min(lookahead + scenario.crossing_time(flow, link), max_time)
      if local_to[link] == flow { continue }
      source = if hop == 0 { scenario.links.size + flow } else { plan.path[hop - 1] }
      uses[link].push(Use { source, flow, hop, lookahead })
      lookahead = 0
    }
  }

  for edit link_uses in uses { link_uses.sort_by_int(use => use.source) }
  uses
}
