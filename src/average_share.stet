// Fair shares change as flows start and stop. This averages them over a stretch of a run.
import ./fair
import ./scenario { Scenario }
import ./units { Time }

// One flow's fair share, over the part of the stretch for which it was on.
pub data AverageShare {
  time_on: Time = 0,
  total: i128 = 0,               // The sum of each of its shares times how long that lasted.
  bottlenecks: List<Size> = [],  // The links that set those shares, in order of time.
}

// Returns none if the flow was never on.
pub fn AverageShare.rate(self) -> Int? {
  if @time_on == 0 { none } else { Int(@total / @time_on) }
}

pub fn between(scenario: Scenario, start: Time, end: Time) -> List<AverageShare> {
  capacities = scenario.links.map(link => link.rate)
  var averages = List.filled(scenario.flows.size, AverageShare {})
  var now = start, flows_on = List<Size>()
  while now < end {
    var next_change = end
    flows_on.clear()
    for index, flow in scenario.flows {
      if now < flow.start {
        next_change = min(next_change, flow.start)
      } else if now < flow.stop {
        next_change = min(next_change, flow.stop)
        flows_on.push(index)
      }
    }

    shares = fair.max_min(capacities, flows_on.map(index => scenario.flows[index].path[..]))
    for position, share in shares {
      edit average = averages[flows_on[position]]
      average.time_on += next_change - now
      average.total += i128(share.rate) * (next_change - now)
      average.bottlenecks.push_unique(share.bottleneck)
    }

    now = next_change
  }

  averages
}
