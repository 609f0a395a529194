// Keeps a time for each of a fixed set of sources, and finds those whose time has come. The cost
// depends on how many are due, and hardly on how many aren't.

// The time of a source that has nothing to do.
pub const idle = Int.max_value()

const fan_out = 8

// A tree, in which node n holds the earliest of nodes 8n + 1 to 8n + 8. The sources' own times are
// its last level.
pub type Agenda { nodes: List<Int>, first_leaf: Size, due: List<Size> = [] }

pub fn Agenda.new(source_count: Size) -> Agenda {
  var first_leaf = 1, leaves = fan_out
  while leaves < source_count {
    (first_leaf, leaves) = (first_leaf + leaves, leaves * fan_out)
  }

  Agenda { nodes: List.filled(first_leaf + source_count.round_up(fan_out), idle), first_leaf }
}

pub fn Agenda.earliest(self) -> Int { @nodes[0] }

// Sets a source's time only if that makes it earlier.
pub fn Agenda.bring_forward(edit self, source: Size, at: Int) {
  var node = @first_leaf + source
  while node > 0 {
    @nodes[node] = min(@nodes[node], at)
    node = (node - 1) / fan_out
  }

  @nodes[0] = min(@nodes[0], at)
}

// Runs each source whose time is before `end`, in order of number. `run` returns its next time.
pub inline fn Agenda.run_due(edit self, end: Int, run: fn(Size) -> Int) {
  if @earliest() >= end { return }

  // Nodes that are due are listed a level at a time, so the leaves come last and in order.
  var parents = 0, count = 1
  while parents == 0 or (parents < count and @due[parents] < @first_leaf) {
    @due.grow_to(count + fan_out, 0)
    first_child = fan_out * @due[parents] + 1
    for child in first_child..first_child + fan_out {
      @due[count] = child
      count += Int(@nodes[child] < end)
    }

    parents += 1
  }

  for leaf in @due[parents..count] { @nodes[leaf] = run(leaf - @first_leaf) }

  for position in reverse 0..parents {
    node = @due[position]
    var earliest = idle
    for at in @nodes[fan_out * node + 1..fan_out * node + 1 + fan_out] {
      earliest = min(earliest, at)
    }

    @nodes[node] = earliest
  }
}
