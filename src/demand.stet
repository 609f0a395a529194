// Fair shares and bottlenecks change as flows start and stop. This follows them over a stretch of a
// run, to give each flow's average share and the bottlenecks that it had.
//
// Flows that have the same path have the same share and bottleneck, so both are found by path.
import parallel
import ./scenario { LinkSpec, Route, Scenario, is_valid_path }
import ./subnet { Subnet }
import ./units { Time }

const fewest_in_a_batch = 8

// Bottlenecks take longer to find than shares, so a stretch is cut in so many parts for the cores.
const parts_at_once = 3

// One flow's fair share, over the part of the stretch for which it was on.
pub data AverageShare {
  time_on: Time = 0,
  total: i128 = 0,  // The sum of each of its shares times how long that lasted.
}

// Returns none if the flow was never on.
pub fn AverageShare.rate(self) -> Int? {
  if @time_on == 0 { none } else { Int(@total / @time_on) }
}

// A flow's path, as a position among the different ones, and when the flow is on.
data Stay { path: Size, start: Time, stop: Time }

// All that the fair shares of some flows depend on, at times when no others are on.
pub type Demand { links: [LinkSpec], paths: List<Route>, stays: List<Stay> }
  claim every path in @paths { is_valid_path(path, @links.size) }

// From here on, a flow is known by its position in `flows`.
pub fn Demand.new(scenario: Scenario, flows: [Size]) -> Demand {
  proved require scenario.has_valid_paths()

  var positions = Map<Route, Size>()
  stays = flows.map(index => {
    flow = scenario.flows[index]
    unused = positions.size
    Stay { path: positions.get_or_insert(flow.path, unused), start: flow.start, stop: flow.stop }
  })

  Demand { links: scenario.links, paths: positions.keys(), stays }
}

fn Stay.time_between(self, start: Time, end: Time) -> Time {
  max(min(@stop, end) - max(@start, start), 0)
}

// A flow starts or stops.
data Change { at: Time, flow: Size }

// A time in which no flow starts or stops, which may be empty, and the flow that then does.
data Period { start: Time, end: Time, subnet: read Subnet, flows_on: [Size], ended_by: Size? }

// Cuts a stretch into periods. Each one's subnet has every path that's on.
inline fn Demand.each_period(self, start: Time, end: Time, visit: fn(Period)) {
  var flows_on: List<Size> = List.filled(@paths.size, 0), paths_on = List<Size>()
  var changes = List<Change>()
  for flow, stay in @stays {
    if stay.stop <= start or stay.start >= end { continue }
    if stay.start > start {
      changes.push(Change { at: stay.start, flow })
    } else {
      flows_on[stay.path] += 1
      if flows_on[stay.path] == 1 { paths_on.push(stay.path) }
    }

    if stay.stop < end { changes.push(Change { at: stay.stop, flow }) }
  }

  changes.sort_by_int(change => change.at)
  var now = start, rest = changes[..]
  while now < end {
    // One subnet serves for several changes, but too few for it to have many paths that aren't on.
    batch = rest.first_items(paths_on.size / 4 + fewest_in_a_batch)
    rest = rest[batch.size..]
    subnet = Subnet(@links, @paths, paths_on + batch.map(change => @stays[change.flow].path))
    for change in batch {
      visit(Period { start: now, end: change.at, subnet, flows_on, ended_by: change.flow })
      now = change.at
      stay = @stays[change.flow]
      flows_on[stay.path] += if now == stay.start { 1 } else { -1 }
    }

    if rest.is_empty() {
      visit(Period { start: now, end, subnet, flows_on, ended_by: none })
      now = end
    }

    paths_on = subnet.paths.filter(path => flows_on[path] > 0)
  }
}

// Returns each flow's share in a stretch. Each path keeps one running total, and a flow's is what
// that gained while the flow was on.
pub fn Demand.average_shares(self, start: Time, end: Time) -> List<AverageShare> {
  var flows = @stays.map(stay => AverageShare { time_on: stay.time_between(start, end) })
  var totals = List.filled(@paths.size, i128(0))
  @each_period(start, end, period => {
    if period.start < period.end {
      period.subnet.share_out(period.flows_on, (path, rate) => {
        totals[path] += i128(rate) * (period.end - period.start)
      })
    }

    if period.ended_by is some(flow) {
      stay = @stays[flow]
      flows[flow].total += if period.end == stay.start {
        -totals[stay.path]
      } else {
        totals[stay.path]
      }
    }
  })

  for flow, stay in @stays {
    if stay.start < end <= stay.stop { flows[flow].total += totals[stay.path] }
  }

  flows
}

// A link that became a path's bottleneck at some time.
data BottleneckChange { since: Time, link: Size }

// Each path's bottlenecks in a stretch, in order of time.
fn Demand.bottleneck_histories(self, start: Time, end: Time) -> List<List<BottleneckChange>> {
  var histories = List.filled(@paths.size, List<BottleneckChange>())
  @each_period(start, end, period => {
    if period.start == period.end { return }
    period.subnet.find_bottlenecks(period.flows_on, (path, link) => {
      edit history = histories[path]
      if history.last()?.link != link {
        history.push(BottleneckChange { since: period.start, link })
      }
    })
  })

  histories
}

// The links that set each flow's shares in a stretch, in order of time.
pub fn Demand.bottlenecks(self, start: Time, end: Time) -> List<List<Size>> {
  cuts = List.filled_by(parts_at_once + 1, part => start + (end - start) * part / parts_at_once)
  parts =
    parallel.filled_by(parts_at_once, part => @bottleneck_histories(cuts[part], cuts[part + 1]))
  histories = List.filled_by(@paths.size, path => parts.flat_map(part => part[path]))
  @stays.map(stay => {
    var links = List<Size>()
    if stay.time_between(start, end) == 0 { return links }

    history = histories[stay.path]
    first = max(history.partition_point(change => change.since <= stay.start) - 1, 0)
    for change in history[first..] {
      if change.since >= stay.stop { break }
      links.push_unique(change.link)
    }

    links
  })
}
