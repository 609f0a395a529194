fn one_flow_each(paths: [List<Size>]) -> List<Group> {
  paths.map(path => Group { path: path[..], flows: 1 })
}

// Tests what `is_max_min` says, in one pass over the paths.
fn passes_check(capacities: [Capacity], groups: [Group], shares: [Share]) -> Bool {
  if shares.size != groups.size { return false }
  var loads = List.filled(capacities.size, 0), fastest = List.filled(capacities.size, 0)
  for index, group in groups {
    for link in group.path {
      loads[link] += group.flows * shares[index].rate
      fastest[link] = max(fastest[link], shares[index].rate)
    }
  }

  rounding = groups.sum(group => group.flows)
  every link, capacity in capacities { loads[link] <= capacity } and every own, share in shares {
    share.bottleneck < capacities.size
      and groups[own].path.has(share.bottleneck)
      and capacities[share.bottleneck] - loads[share.bottleneck] < rounding
      and fastest[share.bottleneck] <= share.rate
  }
}

fn shares_of(capacities: [Capacity], paths: [List<Size>]) -> List<(Int, Int)> {
  groups = one_flow_each(paths)
  shares = max_min(capacities, groups)
  expect passes_check(capacities, groups, shares)
  shares.map(share => (share.rate, share.bottleneck))
}

test "flows on one link split it evenly, rounded down" {
  expect shares_of([1000], [[0], [0], [0]]) == [(333, 0), (333, 0), (333, 0)]
  expect shares_of([1000], []) == []
}

test "what a flow can't use of a link goes to the others" {
  expect shares_of([10_000, 4000, 7000], [[0, 1], [0], [1]]) == [(2000, 1), (8000, 0), (2000, 1)]
}

test "a link's split rises past another's once its slow flows are fixed" {
  // The splits start as 1000, 3000 and 4000, but link 1 has 5000 left for the second flow.
  expect shares_of([1000, 6000, 4000], [[0, 1], [1, 2]]) == [(1000, 0), (4000, 2)]
}

test "a link with more flows than bits per second gives each nothing" {
  expect shares_of([1000], List.filled(1001, [0])).all(share => share == (0, 0))
}

test "each flow of a group counts" {
  paths: List<List<Size>> = [[0, 1], [0]]
  groups = [Group { path: paths[0], flows: 3 }, Group { path: paths[1], flows: 2 }]
  expect max_min([10_000, 3000], groups).map(share => share.rate) == [1000, 3500]
  expect not passes_check([10_000, 3000], groups, max_min([10_000, 3000], one_flow_each(paths)))
}

test "the check for max-min fairness refuses each kind of wrong answer" {
  paths: List<List<Size>> = [[0], [0]]
  (first, second, bottleneck) = each((501, 501, 0), (499, 499, 0), (600, 400, 0), (500, 500, 1))
  shares = [Share { rate: first, bottleneck }, Share { rate: second, bottleneck }]
  expect not passes_check([1000, 1000], one_flow_each(paths), shares)
}

type LinkNumber = Int where 0 <= it < 4
type SmallRate = Int where 1000 <= it <= 3000

// Each flow crosses one link, and any of the others.
fn paths_from(choices: [(LinkNumber, [Bool; 4])]) -> List<List<Size>> {
  choices.map(((first, others)) => {
    var path = List<Size>()
    for link in 0..4 {
      if link == first or others[link] { path.push(link) }
    }

    path
  })
}

// Raises all the rates together, one bit per second at a time, and stops a link's flows when they
// can't all be raised again.
fn raise_slowly(capacities: [Capacity], paths: [List<Size>]) -> List<Int> {
  var rates = List.filled(paths.size, 0), is_rising = List.filled(paths.size, true)
  while is_rising.has(true) {
    for link, capacity in capacities {
      var needed = 0
      for flow, path in paths {
        if path.has(link) { needed += rates[flow] + Int(is_rising[flow]) }
      }

      for flow, path in paths {
        if needed > capacity and path.has(link) { is_rising[flow] = false }
      }
    }

    for flow in 0..paths.size { rates[flow] += Int(is_rising[flow]) }
  }

  rates
}

test "the shares match a plain version" (
  rates: [SmallRate; 4],
  choices: List<(LinkNumber, [Bool; 4])>,
) {
  capacities: List<Capacity> = rates.map(rate => rate)
  paths = paths_from(choices)
  expect shares_of(capacities, paths).map(share => share.0) == raise_slowly(capacities, paths)
}

test "the shares are max-min fair at any capacity" (
  capacities: [Capacity; 4],
  choices: List<(LinkNumber, [Bool; 4])>,
) {
  expect shares_of(capacities, paths_from(choices)).size == choices.size
}
