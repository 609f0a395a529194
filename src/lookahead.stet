// A lookahead is the least time from when a link starts to send a flow's packet until that affects
// anything. It only limits the epochs from when the flow starts until it has cleared, which
// flow_ending.stet explains.
import ./units { Time, max_time }

pub data Lookahead { flow: Size, time: Time }

// The lookaheads of flows that have started.
pub type Lookaheads { heap: Heap<Lookahead> = Heap() }

pub fn Lookaheads.new() -> Lookaheads { Lookaheads {} }

pub fn Lookaheads.add(edit self, lookahead: Lookahead) { @heap.push(lookahead, is_shorter) }

pub inline fn Lookaheads.least(self) -> Time { @heap.peek()?.time else max_time }

// Removes the least for as long as its flow has cleared. Others can wait until they're the least.
pub inline fn Lookaheads.forget(edit self, has_cleared: [Bool]) {
  while @heap.peek() is some(shortest) and has_cleared[shortest.flow] { @heap.pop(is_shorter) }
}

fn is_shorter(a: Lookahead, b: Lookahead) -> Bool { a.time < b.time }
