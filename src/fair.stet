// Max-min fair shares, in whole bits per second.
import ./units { Rate }

// The flows that have one path, and so get the same share. A path is a list of positions in
// `capacities`.
pub data Group { path: [Size], flows: Int where it > 0 }

// The fair rate of each flow in a group, and the link that holds it to that rate.
pub data Share { rate: Size, bottleneck: Size }

// Returns a share for each group.
pub fn max_min(capacities: [Rate], groups: [Group]) -> List<Share> {
  claim is_max_min(capacities, groups, result)

  shares = fill(capacities, groups)
  if not passes_check(capacities, groups, shares) { panic("the shares aren't max-min fair") }
  shares
}

// No link is overloaded, and each flow has a bottleneck: a full link on which no flow is faster.
// Rounding can leave a full link with less than one bit per second to spare for each flow.
pub spec fn is_max_min(capacities: [Rate], groups: [Group], shares: [Share]) -> Bool {
  shares.size == groups.size and fits(capacities, groups, shares) and every own, share in shares {
    share.bottleneck < capacities.size
      and groups[own].path.has(share.bottleneck)
      and capacities[share.bottleneck] - load(share.bottleneck, groups, shares) < flow_count(groups)
      and every other, group in groups {
        if group.path.has(share.bottleneck) { shares[other].rate <= share.rate }
      }
  }
}

pub spec fn fits(capacities: [Rate], groups: [Group], shares: [Share]) -> Bool {
  every link, capacity in capacities { load(link, groups, shares) <= capacity }
}

pub fn flow_count(groups: [Group]) -> Int { groups.sum(group => group.flows) }

spec fn load(link: Int, groups: [Group], shares: [Share]) -> Int {
  claim result >= 0

  last = min(groups.size, shares.size) - 1
  if last < 0 { return 0 }
  load(link, groups[..last], shares[..last]) + load_of_one(link, groups[last], shares[last].rate)
}

spec fn load_of_one(link: Int, group: Group, rate: Int) -> Int {
  group.path.count(step => step == link) * (group.flows * rate)
}

// What's left of a link, and how many of its flows have no share yet.
type Room { spare: Size, waiting: Size = 0, last_user: Size? = none }

fn Room.even_split(self) -> Size { @spare / @waiting }

// A group that crosses a link. Each link's users are chained, so that it needs no list of its own.
type User { group: Size, previous: Size? }

// Progressive filling: the link whose even split is smallest fixes its flows' shares, and what they
// don't use of their other links is left for the rest.
fn fill(capacities: [Rate], groups: [Group]) -> List<Share> {
  var rooms = capacities.map(capacity => Room { spare: capacity }), users = List<User>()
  for index, group in groups {
    for link in group.path {
      edit room = rooms[link]
      users.push(User { group: index, previous: room.last_user })
      room.last_user = users.size - 1
      room.waiting += group.flows
    }
  }

  var offers = Heap<Share>()
  for link, room in rooms {
    if room.waiting > 0 {
      offers.push(Share { rate: room.even_split(), bottleneck: link }, is_lower)
    }
  }

  var shares: List<Share?> = List.filled(groups.size, none), unshared = groups.size
  while unshared > 0 and offers.pop(is_lower) is some(offer) {
    room = rooms[offer.bottleneck]
    if room.waiting == 0 { continue }

    // A link's split only ever rises, so an outdated offer can wait until now to be renewed.
    if room.even_split() > offer.rate {
      offers.push(Share { ..offer, rate: room.even_split() }, is_lower)
      continue
    }

    var next_user = room.last_user
    while next_user is some(position) {
      user = users[position]
      next_user = user.previous
      if shares[user.group] is not none { continue }
      shares[user.group] = offer
      unshared -= 1
      group = groups[user.group]
      for link in group.path {
        rooms[link].spare -= group.flows * offer.rate
        rooms[link].waiting -= group.flows
      }
    }
  }

  shares.map(share => share else panic("every path has a link"))
}

fn is_lower(a: Share, b: Share) -> Bool { (a.rate, a.bottleneck) < (b.rate, b.bottleneck) }

// Tests `is_max_min` in one pass over the paths.
fn passes_check(capacities: [Rate], groups: [Group], shares: [Share]) -> Bool {
  claim if result { is_max_min(capacities, groups, shares) }

  if shares.size != groups.size { return false }
  var loads = List.filled(capacities.size, 0), fastest = List.filled(capacities.size, 0)
  for index, group in groups {
    invariant every link, used in loads { used == load(link, groups[..index], shares[..index]) }
    invariant every other in 0..index {
      every link in groups[other].path {
        link < fastest.size and shares[other].rate <= fastest[link]
      }
    }

    add_group(group, shares[index].rate, edit loads, edit fastest)
  }

  rounding = flow_count(groups)
  every link, capacity in capacities { loads[link] <= capacity } and every own, share in shares {
    share.bottleneck < capacities.size
      and groups[own].path.has(share.bottleneck)
      and capacities[share.bottleneck] - loads[share.bottleneck] < rounding
      and fastest[share.bottleneck] <= share.rate
  }
}

fn add_group(group: Group, rate: Size, edit loads: [Int], edit fastest: [Int]) {
  claim every link, used in loads { used == (old loads)[link] + load_of_one(link, group, rate) }
  claim every link, highest in fastest { highest >= (old fastest)[link] }
  claim every link in group.path { link < fastest.size and rate <= fastest[link] }

  for link in group.path {
    loads[link] += group.flows * rate
    fastest[link] = max(fastest[link], rate)
  }
}

// The spec's own words: no flow can gain, by more than rounding, except from one that's no faster.
pub proof fn no_gain_except_from_a_slower_flow(
  capacities: [Rate],
  groups: [Group],
  fair: [Share],
  rival: [Share],
  winner: Size,
) {
  require is_max_min(capacities, groups, fair)
  require rival.size == fair.size, fits(capacities, groups, rival)
  require winner < fair.size, rival[winner].rate >= fair[winner].rate + flow_count(groups)
  claim any loser, share in fair {
    share.rate <= fair[winner].rate and rival[loser].rate < share.rate
  }

  link = fair[winner].bottleneck
  if every index, group in groups {
    if group.path.has(link) { rival[index].rate >= fair[index].rate }
  } {
    gain_adds_load(link, groups, fair, rival, winner)
  }
}

// If no flow on a link loses, the link's load grows by at least what any one of them gains.
proof fn gain_adds_load(link: Size, groups: [Group], from: [Share], to: [Share], winner: Size) {
  require from.size == groups.size, to.size == groups.size
  require every index, group in groups {
    if group.path.has(link) { to[index].rate >= from[index].rate }
  }

  claim load(link, groups, to) >= load(link, groups, from)
  claim if winner < groups.size and groups[winner].path.has(link) {
    load(link, groups, to) - load(link, groups, from) >= to[winner].rate - from[winner].rate
  }

  last = groups.size - 1
  if last >= 0 {
    gain_adds_load(link, groups[..last], from[..last], to[..last], winner)
  }
}
