// Max-min fair shares, in whole bits per second.
import ./units { Rate }

// A flow's fair rate, and the link that holds it to that rate.
pub data Share { rate: Size, bottleneck: Size }

// Returns a share for each path. A path is a list of positions in `capacities`.
pub fn max_min(capacities: [Rate], paths: [[Size]]) -> List<Share> {
  claim is_max_min(capacities, paths, result)

  shares = fill(capacities, paths)
  if not passes_check(capacities, paths, shares) { panic("the shares aren't max-min fair") }
  shares
}

// No link is overloaded, and each flow has a bottleneck: a full link on which no flow is faster.
// Rounding can leave a full link with less than one bit per second to spare for each flow.
pub spec fn is_max_min(capacities: [Rate], paths: [[Size]], shares: [Share]) -> Bool {
  shares.size == paths.size and fits(capacities, paths, shares) and every flow, share in shares {
    share.bottleneck < capacities.size
      and paths[flow].has(share.bottleneck)
      and capacities[share.bottleneck] - load(share.bottleneck, paths, shares) < paths.size
      and every other, path in paths {
        if path.has(share.bottleneck) { shares[other].rate <= share.rate }
      }
  }
}

pub spec fn fits(capacities: [Rate], paths: [[Size]], shares: [Share]) -> Bool {
  every link, capacity in capacities { load(link, paths, shares) <= capacity }
}

spec fn load(link: Int, paths: [[Size]], shares: [Share]) -> Int {
  claim result >= 0

  last = min(paths.size, shares.size) - 1
  if last < 0 { return 0 }
  load(link, paths[..last], shares[..last]) + load_of_one(link, paths[last], shares[last].rate)
}

spec fn load_of_one(link: Int, path: [Size], rate: Int) -> Int {
  path.count(step => step == link) * rate
}

// What's left of a link, and how many of its flows have no share yet.
type Room { spare: Size, waiting: Size }

fn Room.even_split(self) -> Size { @spare / @waiting }

// Progressive filling: the link whose even split is smallest fixes its flows' shares, and what they
// don't use of their other links is left for the rest.
fn fill(capacities: [Rate], paths: [[Size]]) -> List<Share> {
  var users = List.filled(capacities.size, List<Size>())
  for flow, path in paths {
    for link in path { users[link].push(flow) }
  }

  var rooms = List<Room>(), offers = Heap<Share>()
  for link, capacity in capacities {
    room = Room { spare: capacity, waiting: users[link].size }
    if room.waiting > 0 {
      offers.push(Share { rate: room.even_split(), bottleneck: link }, is_lower)
    }

    rooms.push(room)
  }

  var shares: List<Share?> = List.filled(paths.size, none)
  while offers.pop(is_lower) is some(offer) {
    room = rooms[offer.bottleneck]
    if room.waiting == 0 { continue }

    // A link's split only ever rises, so an outdated offer can wait until now to be renewed.
    if room.even_split() > offer.rate {
      offers.push(Share { ..offer, rate: room.even_split() }, is_lower)
      continue
    }

    for flow in users[offer.bottleneck] {
      if shares[flow] is not none { continue }
      shares[flow] = offer
      for link in paths[flow] {
        rooms[link].spare -= offer.rate
        rooms[link].waiting -= 1
      }
    }
  }

  shares.map(share => share else panic("every path has a link"))
}

fn is_lower(a: Share, b: Share) -> Bool { (a.rate, a.bottleneck) < (b.rate, b.bottleneck) }

// Tests `is_max_min` in one pass over the paths.
fn passes_check(capacities: [Rate], paths: [[Size]], shares: [Share]) -> Bool {
  claim if result { is_max_min(capacities, paths, shares) }

  if shares.size != paths.size { return false }
  var loads = List.filled(capacities.size, 0), fastest = List.filled(capacities.size, 0)
  for flow, path in paths {
    invariant every link, used in loads { used == load(link, paths[..flow], shares[..flow]) }
    invariant every other in 0..flow {
      every link in paths[other] { link < fastest.size and shares[other].rate <= fastest[link] }
    }

    add_flow(path, shares[flow].rate, edit loads, edit fastest)
  }

  every link, capacity in capacities { loads[link] <= capacity } and every flow, share in shares {
    share.bottleneck < capacities.size
      and paths[flow].has(share.bottleneck)
      and capacities[share.bottleneck] - loads[share.bottleneck] < paths.size
      and fastest[share.bottleneck] <= share.rate
  }
}

fn add_flow(path: [Size], rate: Size, edit loads: [Int], edit fastest: [Int]) {
  claim every link, used in loads { used == (old loads)[link] + load_of_one(link, path, rate) }
  claim every link, highest in fastest { highest >= (old fastest)[link] }
  claim every link in path { link < fastest.size and rate <= fastest[link] }

  for link in path {
    loads[link] += rate
    fastest[link] = max(fastest[link], rate)
  }
}

// The spec's own words: no flow can gain, by more than rounding, except from one that's no faster.
pub proof fn no_gain_except_from_a_slower_flow(
  capacities: [Rate],
  paths: [[Size]],
  fair: [Share],
  rival: [Share],
  winner: Size,
) {
  require is_max_min(capacities, paths, fair)
  require rival.size == fair.size, fits(capacities, paths, rival)
  require winner < fair.size, rival[winner].rate >= fair[winner].rate + paths.size
  claim any loser, share in fair {
    share.rate <= fair[winner].rate and rival[loser].rate < share.rate
  }

  link = fair[winner].bottleneck
  if every flow, path in paths {
    if path.has(link) { rival[flow].rate >= fair[flow].rate }
  } {
    gain_adds_load(link, paths, fair, rival, winner)
  }
}

// If no flow on a link loses, the link's load grows by at least what any one of them gains.
proof fn gain_adds_load(link: Size, paths: [[Size]], from: [Share], to: [Share], winner: Size) {
  require from.size == paths.size, to.size == paths.size
  require every flow, path in paths {
    if path.has(link) { to[flow].rate >= from[flow].rate }
  }

  claim load(link, paths, to) >= load(link, paths, from)
  claim if winner < paths.size and paths[winner].has(link) {
    load(link, paths, to) - load(link, paths, from) >= to[winner].rate - from[winner].rate
  }

  last = paths.size - 1
  if last >= 0 {
    gain_adds_load(link, paths[..last], from[..last], to[..last], winner)
  }
}
