// Fair shares change as flows start and stop. This averages them over a stretch of a run.
//
// Flows that have the same path have the same share. So each path keeps one running total, and a
// flow's is what that gained while the flow was on.
import ./fair { Group }
import ./scenario { Route, Scenario, is_valid_path }
import ./units { Rate, Time }

// One flow's fair share, over the part of the stretch for which it was on.
pub data AverageShare {
  time_on: Time = 0,
  total: i128 = 0,  // The sum of each of its shares times how long that lasted.
}

// Returns none if the flow was never on.
pub fn AverageShare.rate(self) -> Int? {
  if @time_on == 0 { none } else { Int(@total / @time_on) }
}

// A flow's path, as a position among the different ones, and when the flow is on.
data Stay { path: Size, start: Time, stop: Time }

// All that a scenario's fair shares depend on.
pub type Demand { capacities: List<Rate>, paths: List<Route>, stays: List<Stay> }
  claim every path in @paths { is_valid_path(path, @capacities.size) }

pub fn Demand.new(scenario: Scenario) -> Demand {
  proved require scenario.has_valid_paths()

  var positions = Map<Route, Size>()
  stays = scenario.flows.map(flow => {
    unused = positions.size
    Stay { path: positions.get_or_insert(flow.path, unused), start: flow.start, stop: flow.stop }
  })

  Demand { capacities: scenario.links.map(link => link.rate), paths: positions.keys(), stays }
}

// A link that became a path's bottleneck at some time.
data Limit { since: Time, link: Size }

type PathHistory { flows_on: Size = 0, total: i128 = 0, limits: List<Limit> = [] }

pub type Averages { pub readonly flows: List<AverageShare>, histories: List<PathHistory> }

// A flow starts or stops.
data Change { at: Time, flow: Size }

pub fn Demand.between(self, start: Time, end: Time) -> Averages {
  var flows = List.filled(@stays.size, AverageShare {}), changes = List<Change>()
  var histories = List.filled(@paths.size, PathHistory {})
  for flow, stay in @stays {
    if stay.stop <= start or stay.start >= end { continue }
    flows[flow].time_on = min(stay.stop, end) - max(stay.start, start)
    if stay.start > start {
      changes.push(Change { at: stay.start, flow })
    } else {
      histories[stay.path].flows_on += 1
    }

    if stay.stop < end { changes.push(Change { at: stay.stop, flow }) }
  }

  changes.sort_by_int(change => change.at)
  var now = start
  for change in changes {
    @share_out(now, change.at, edit histories)
    now = change.at
    stay = @stays[change.flow]
    edit history = histories[stay.path]
    is_start = now == stay.start
    history.flows_on += if is_start { 1 } else { -1 }
    flows[change.flow].total += if is_start { -history.total } else { history.total }
  }

  @share_out(now, end, edit histories)
  for flow, stay in @stays {
    if stay.start < end <= stay.stop { flows[flow].total += histories[stay.path].total }
  }

  Averages { flows, histories }
}

// Adds a time in which no flow starts or stops.
fn Demand.share_out(self, start: Time, end: Time, edit histories: [PathHistory]) {
  if start == end { return }

  var groups = List<Group>()
  for path, history in histories {
    if history.flows_on > 0 {
      groups.push(Group { path: @paths[path], flows: history.flows_on })
    }
  }

  shares = fair.max_min(@capacities, groups)
  var position = 0
  for edit history in histories {
    if history.flows_on == 0 { continue }
    share = shares[position]
    position += 1
    history.total += i128(share.rate) * (end - start)
    if history.limits.last()?.link != share.bottleneck {
      history.limits.push(Limit { since: start, link: share.bottleneck })
    }
  }
}

// The links that set a flow's shares, in order of time.
pub fn Demand.bottlenecks(self, flow: Size, averages: Averages) -> List<Size> {
  var links = List<Size>()
  if averages.flows[flow].time_on == 0 { return links }

  stay = @stays[flow]
  limits = averages.histories[stay.path].limits
  first = max(limits.partition_point(limit => limit.since <= stay.start) - 1, 0)
  for limit in limits[first..] {
    if limit.since >= stay.stop { break }
    links.push_unique(limit.link)
  }

  links
}
