// Keeps a time for each of a fixed set of sources, and finds those whose time has come. The cost
// depends on how many are due, and hardly on how many aren't.

// The time of a source that has nothing to do.
pub const idle = Int.max_value()

const fan_out = 8

// A tree, in which node n holds the earliest of nodes 8n + 1 to 8n + 8. The sources' own times are
// its last level.
pub type Agenda { nodes: List<Int>, first_leaf: Size, due: List<Size> = [] }

pub fn Agenda.new(source_count: Size) -> Agenda {
  var first_leaf = 1, leaves = fan_out
  while leaves < source_count {
    (first_leaf, leaves) = (first_leaf + leaves, leaves * fan_out)
  }

  Agenda { nodes: List.filled(first_leaf + source_count.round_up(fan_out), idle), first_leaf }
}

pub fn Agenda.earliest(self) -> Int { @nodes[0] }

// Sets a source's time only if that makes it earlier.
pub fn Agenda.bring_forward(edit self, source: Size, at: Int) {
  var node: Size = @first_leaf + source
  while at < @nodes[node] {
    @nodes[node] = at
    if node == 0 { return }
    node = (node - 1) / fan_out
  }
}

// Runs each source whose time is before `end`, in order of number. `run` returns its next time.
pub inline fn Agenda.run_due(edit self, end: Int, run: fn(Size) -> Int) {
  if @earliest() >= end { return }

  // Nodes that are due are listed a level at a time, so the leaves come last and in order.
  @due.clear()
  @due.push(0)
  var parents = 0
  while parents < @due.size and @due[parents] < @first_leaf {
    first_child = fan_out * @due[parents] + 1
    children = @nodes[first_child..first_child + fan_out]
    var are_due: u64 = 0
    for child in 0..fan_out { are_due |= u64(Int(children[child] < end)) << child }
    while are_due != 0 {
      @due.push(first_child + are_due.trailing_zeros())
      are_due &= are_due - 1
    }

    parents += 1
  }

  for leaf in @due[parents..] { @nodes[leaf] = run(leaf - @first_leaf) }

  for node in reverse @due[..parents] {
    first_child = fan_out * node + 1
    @nodes[node] = least_of_eight(@nodes[first_child..first_child + fan_out])
  }
}

// Pairs don't wait for each other, as the steps of a loop would.
inline fn least_of_eight(times: [Int]) -> Int {
  require times.size == 8

  min(
    min(min(times[0], times[1]), min(times[2], times[3])),
    min(min(times[4], times[5]), min(times[6], times[7])),
  )
}
