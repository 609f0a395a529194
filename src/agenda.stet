// Finds which of a fixed set of sources has the earliest event. A tie goes to the lower number.
//
// A link or a flow produces its events in order, so only the next one of each needs ranking. The
// cost of an event thus depends on how many links and flows there are, and not on how many packets.

// The time of a source that has nothing to do.
pub const idle = Int.max_value()

pub data Event { at: Int, source: Size }

// A tournament tree. Node n holds the earlier of nodes 2n and 2n + 1, and the sources' own events
// fill the second half.
pub type Agenda { nodes: List<Event> }

pub fn Agenda.new(source_count: Size) -> Agenda {
  var leaves = 1
  while leaves < source_count { leaves *= 2 }
  Agenda { nodes: List.filled(2 * leaves, Event { at: idle, source: 0 }) }
}

// The source means nothing if the time is `idle`.
pub fn Agenda.first(self) -> Event { @nodes[1] }

// Replaces the time of a source's next event.
pub fn Agenda.set(edit self, source: Size, at: Int) {
  require at >= 0

  var node = @nodes.size / 2 + source, winner = Event { at, source }
  @nodes[node] = winner
  while node > 1 {
    // The rival of an odd node is on its left, and so wins a tie.
    rival = @nodes[node ^ 1]
    winner = if rival.at - (node & 1) < winner.at { rival } else { winner }
    node /= 2
    @nodes[node] = winner
  }
}

// Sets a source's time only if that makes it earlier.
pub fn Agenda.bring_forward(edit self, source: Size, at: Int) {
  if at < @nodes[@nodes.size / 2 + source].at { @set(source, at) }
}
