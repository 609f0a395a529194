// A lookahead is the least time from when a link starts to send a flow's packet until that affects
// anything. It only limits the epochs from when the flow starts until it's over, which is when it
// has stopped, and none of its packets has more than one link shard's link to come to.
import ./units { Time, max_time }

pub data Lookahead { flow: Size, time: Time }

// The lookaheads of flows that have started.
pub type Lookaheads { heap: Heap<Lookahead> = Heap() }

pub fn Lookaheads.new() -> Lookaheads { Lookaheads {} }

pub fn Lookaheads.add(edit self, lookahead: Lookahead) { @heap.push(lookahead, is_shorter) }

// The least of those whose flows aren't over.
pub inline fn Lookaheads.least(edit self, is_over: [Bool]) -> Time {
  while @heap.peek() is some(shortest) {
    if not is_over[shortest.flow] { return shortest.time }
    @heap.pop(is_shorter)
  }

  max_time
}

fn is_shorter(a: Lookahead, b: Lookahead) -> Bool { a.time < b.time }
