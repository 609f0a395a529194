// Says which flows are on in each of a series of stretches, without looking at the others.
import ./scenario { FlowSpec }
import ./units { Time }

pub type Roster {
  flows: [FlowSpec],
  waiting: List<Size>,       // Those that have yet to start, with the next one last.
  started: List<Size> = [],  // Those that hadn't stopped when the last stretch began.
}

pub fn Roster.new(flows: [FlowSpec]) -> Roster {
  var waiting: List<Size> = List.filled_by(flows.size, flow => flow)
  waiting.sort_by_int(flow => -flows[flow].start)
  Roster { flows, waiting }
}

// Returns the flows that are on at some time from `start` up to `end`, in the scenario's order.
// Each stretch has to come after the one before.
pub fn Roster.on_between(edit self, start: Time, end: Time) -> List<Size> {
  while @waiting.last() is some(flow) and @flows[flow].start < end {
    @started.push(flow)
    @waiting.pop()
  }

  @started.retain(flow => @flows[flow].stop > start)
  @started.sort()
  @started
}

// When the next flow starts, after the last stretch.
pub fn Roster.next_start(self) -> Time? { @flows[try @waiting.last()].start }
