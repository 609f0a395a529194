// Fair shares change as flows start and stop. This averages them over a stretch of a run.
//
// Flows that have the same path have the same share. So each path keeps one running total, and a
// flow's is what that gained while the flow was on.
import ./scenario { LinkSpec, Route, Scenario, is_valid_path }
import ./subnet { Subnet }
import ./units { Time }

const fewest_in_a_batch = 8

// One flow's fair share, over the part of the stretch for which it was on.
pub data AverageShare {
  time_on: Time = 0,
  total: i128 = 0,  // The sum of each of its shares times how long that lasted.
}

// Returns none if the flow was never on.
pub fn AverageShare.rate(self) -> Int? {
  if @time_on == 0 { none } else { Int(@total / @time_on) }
}

// A flow's path, as a position among the different ones, and when the flow is on.
data Stay { path: Size, start: Time, stop: Time }

// All that the fair shares of some flows depend on, at times when no others are on.
pub type Demand { links: [LinkSpec], paths: List<Route>, stays: List<Stay> }
  claim every path in @paths { is_valid_path(path, @links.size) }

// From here on, a flow is known by its position in `flows`.
pub fn Demand.new(scenario: Scenario, flows: [Size]) -> Demand {
  proved require scenario.has_valid_paths()

  var positions = Map<Route, Size>()
  stays = flows.map(index => {
    flow = scenario.flows[index]
    unused = positions.size
    Stay { path: positions.get_or_insert(flow.path, unused), start: flow.start, stop: flow.stop }
  })

  Demand { links: scenario.links, paths: positions.keys(), stays }
}

// A link that became a path's bottleneck at some time.
data Limit { since: Time, link: Size }

type PathHistory { total: i128 = 0, limits: List<Limit> = [] }

pub type Averages { pub readonly flows: List<AverageShare>, histories: List<PathHistory> }

// A flow starts or stops.
data Change { at: Time, flow: Size }

pub fn Demand.between(self, start: Time, end: Time) -> Averages {
  var flows = List.filled(@stays.size, AverageShare {}), changes = List<Change>()
  var histories = List.filled(@paths.size, PathHistory {})
  var flows_on: List<Size> = List.filled(@paths.size, 0), paths_on = List<Size>()
  for flow, stay in @stays {
    if stay.stop <= start or stay.start >= end { continue }
    flows[flow].time_on = min(stay.stop, end) - max(stay.start, start)
    if stay.start > start {
      changes.push(Change { at: stay.start, flow })
    } else {
      flows_on[stay.path] += 1
      if flows_on[stay.path] == 1 { paths_on.push(stay.path) }
    }

    if stay.stop < end { changes.push(Change { at: stay.stop, flow }) }
  }

  changes.sort_by_int(change => change.at)
  var now = start, rest = changes[..]
  while now < end {
    // One subnet serves for several changes, but too few for it to have many paths that aren't on.
    batch = rest.first_items(paths_on.size / 4 + fewest_in_a_batch)
    rest = rest[batch.size..]
    subnet = Subnet(@links, @paths, paths_on + batch.map(change => @stays[change.flow].path))
    for change in batch {
      share_out(subnet, flows_on, now, change.at, edit histories)
      now = change.at
      stay = @stays[change.flow]
      (is_start, total) = (now == stay.start, histories[stay.path].total)
      flows_on[stay.path] += if is_start { 1 } else { -1 }
      flows[change.flow].total += if is_start { -total } else { total }
    }

    if rest.is_empty() {
      share_out(subnet, flows_on, now, end, edit histories)
      now = end
    }

    paths_on = subnet.paths.filter(path => flows_on[path] > 0)
  }

  for flow, stay in @stays {
    if stay.start < end <= stay.stop { flows[flow].total += histories[stay.path].total }
  }

  Averages { flows, histories }
}

// Adds a time in which no flow starts or stops. The subnet has to have every path that's on.
fn share_out(
  subnet: Subnet,
  flows_on: [Size],
  start: Time,
  end: Time,
  edit histories: [PathHistory],
) {
  if start == end { return }

  subnet.share_out(flows_on, (path, share) => {
    edit history = histories[path]
    history.total += i128(share.rate) * (end - start)
    if history.limits.last()?.link != share.bottleneck {
      history.limits.push(Limit { since: start, link: share.bottleneck })
    }
  })
}

// The links that set a flow's shares, in order of time.
pub fn Demand.bottlenecks(self, flow: Size, averages: Averages) -> List<Size> {
  var links = List<Size>()
  if averages.flows[flow].time_on == 0 { return links }

  stay = @stays[flow]
  limits = averages.histories[stay.path].limits
  first = max(limits.partition_point(limit => limit.since <= stay.start) - 1, 0)
  for limit in limits[first..] {
    if limit.since >= stay.stop { break }
    links.push_unique(limit.link)
  }

  links
}
