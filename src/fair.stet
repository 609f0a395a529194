// Max-min fair shares, in whole units of a rate, such as bits per second.
part fair_proofs

import ./scenario { is_valid_path }

pub type Capacity = Int where 0 <= it <= Int.max_value()

// The flows that have one path, and so get the same share. A path is a list of positions in
// `capacities`.
pub data Group { path: [Size], flows: Int where it > 0 }

// The fair rate of each flow in a group, and a link that holds it to that rate. Of links that tie,
// rounding decides which.
pub data Share { rate: Capacity, bottleneck: Size }

pub spec fn has_valid_paths(groups: [Group], link_count: Int) -> Bool {
  every group in groups { is_valid_path(group.path, link_count) }
}

// No link is overloaded, and each flow has a bottleneck: a full link on which no flow is faster.
// Rounding can leave a full link with less than one unit to spare for each flow.
pub spec fn is_max_min(capacities: [Capacity], groups: [Group], shares: [Share]) -> Bool {
  shares.size == groups.size and fits(capacities, groups, shares) and every own, share in shares {
    share.bottleneck < capacities.size
      and groups[own].path.has(share.bottleneck)
      and capacities[share.bottleneck] - load(share.bottleneck, groups, shares) < flow_count(groups)
      and every other, group in groups {
        if group.path.has(share.bottleneck) { shares[other].rate <= share.rate }
      }
  }
}

pub spec fn fits(capacities: [Capacity], groups: [Group], shares: [Share]) -> Bool {
  every link, capacity in capacities { load(link, groups, shares) <= capacity }
}

pub spec fn flow_count(groups: [Group]) -> Int { groups.sum(group => group.flows) }

pub spec fn load(link: Int, groups: [Group], shares: [Share]) -> Int {
  claim result >= 0

  last = min(groups.size, shares.size) - 1
  if last < 0 { return 0 }
  load(link, groups[..last], shares[..last]) + load_of_one(link, groups[last], shares[last].rate)
}

spec fn load_of_one(link: Int, group: Group, rate: Int) -> Int {
  group.path.count(step => step == link) * (group.flows * rate)
}

// What's left of a link, and how many of its flows have no share yet.
type Room { spare: Capacity, waiting: Size = 0, last_user: Size? = none }

fn Room.even_split(self) -> Capacity { @spare / @waiting }

// A group that crosses a link. Each link's users are chained, so that it needs no list of its own.
type User { group: Size, previous: Size? }

// Returns a share for each group, by progressive filling: the link whose even split is smallest
// fixes its flows' shares, and what they don't use of their other links is left for the rest.
pub fn max_min(capacities: [Capacity], groups: [Group]) -> List<Share> {
  require groups.sum(group => group.flows) <= 1 << 56
  proved require has_valid_paths(groups, capacities.size)
  claim is_max_min(capacities, groups, result)
  claim never panics

  var rooms = capacities.map(capacity => Room { spare: capacity })
  users = list_users(groups, edit rooms)
  var bids = first_bids(rooms)
  var shares: List<Share?> = List.filled(groups.size, none), unshared = groups.size
  proof nothing_is_used_at_first(groups, shares)
  spec var level = 0
  while unshared > 0 {
    invariant are_accounted(rooms, capacities, groups, shares)
    invariant are_chained(rooms, users, groups)
    invariant unshared == shares.count(share => share is none)
    invariant is_heap(bids.items(), is_lower) and are_affordable(bids.items(), rooms, level)
    invariant has_every_link(bids.items(), rooms, none)
    invariant are_bottlenecked(shares, groups, rooms, level)

    proof some_link_waits(rooms, capacities, groups, shares)
    bid = bids.pop(is_lower) else panic("a link with waiting flows has a bid")
    room = rooms[bid.bottleneck]
    prove has_every_link(bids.items(), rooms, bid.bottleneck)
    prove are_affordable(bids.items(), rooms, bid.rate)
    prove level <= bid.rate and bid.rate * room.waiting <= room.spare
    spec level = bid.rate
    if room.waiting == 0 { continue }

    // A link's split only ever rises, so an outdated bid can wait until now to be renewed.
    if room.even_split() > bid.rate {
      bids.push(Share { ..bid, rate: room.even_split() }, is_lower)
      continue
    }

    spec (rooms_before, shares_before) = (rooms, shares)
    proof lowest_is_affordable_everywhere(bids.items(), rooms, bid)
    proof waiting_is_within_the_flows(bid.bottleneck, groups, shares, groups.size)
    unshared -= fill_link(bid, capacities, groups, users, edit rooms, edit shares)
    proof bids_stay_affordable(bids.items(), rooms_before, rooms, bid.rate)
    proof new_shares_are_bottlenecked(bid, groups, shares_before, shares, rooms_before, rooms)
  }

  fair = shares.map(share => share else panic("every group has a share"))
  proof ends_max_min(capacities, groups, rooms, shares, fair, level)
  fair
}

// Counts each link's flows as waiting, and chains its users.
fn list_users(groups: [Group], edit rooms: [Room]) -> List<User> {
  proved require has_valid_paths(groups, rooms.size) and flow_count(groups) <= 1 << 56
  proved require every room in rooms { room.waiting == 0 and room.last_user is none }
  claim are_chained(rooms, result, groups)
  claim every link, room in rooms {
    room.spare == (old rooms)[link].spare and room.waiting == flows_on(link, groups)
  }

  claim never panics

  var users = List<User>()
  for index, group in groups {
    invariant every link, room in rooms {
      room.spare == (old rooms)[link].spare and room.waiting == flows_on(link, groups[..index])
    }

    add_users(index, group, edit users, edit rooms)
  }

  users
}

inline fn add_users(index: Size, group: Group, edit users: List<User>, edit rooms: [Room]) {
  proved require is_valid_path(group.path, rooms.size) and are_linked(rooms, users)
  proved require every room in rooms { room.waiting + group.flows <= 1 << 56 }
  claim has_added(rooms, users, old rooms, old users, index, group.flows, group.path)
  claim never panics

  for step, link in group.path {
    invariant has_added(rooms, users, old rooms, old users, index, group.flows, group.path[..step])

    user = User { group: index, previous: rooms[link].last_user }
    proof chains_survive(users, user)
    users.push(user)
    edit room = rooms[link]
    room.last_user = users.size - 1
    room.waiting += group.flows
  }
}

// A bid is the share that a link could give each of its waiting flows. The lowest is taken first.
fn first_bids(rooms: [Room]) -> Heap<Share> {
  claim is_heap(result.items(), is_lower) and are_affordable(result.items(), rooms, 0)
  claim has_every_link(result.items(), rooms, none)
  claim never panics

  var bids = Heap<Share>()
  for link, room in rooms {
    if room.waiting > 0 {
      bids.push(Share { rate: room.even_split(), bottleneck: link }, is_lower)
    }
  }

  bids
}

// Gives the bid to each group on its link that has no share yet, and returns how many those are.
fn fill_link(
  bid: Share,
  capacities: [Capacity],
  groups: [Group],
  users: [User],
  edit rooms: [Room],
  edit shares: [Share?],
) -> Int {
  proved require has_valid_paths(groups, rooms.size) and bid.bottleneck < rooms.size
  proved require are_accounted(rooms, capacities, groups, shares)
    and are_chained(rooms, users, groups)
  proved require every room in rooms { bid.rate * room.waiting <= room.spare }
  claim are_accounted(rooms, capacities, groups, shares) and have_paid(rooms, old rooms, bid.rate)
  claim have_taken(shares, old shares, groups, bid) and rooms[bid.bottleneck].waiting == 0
  claim result == (old shares).count(share => share is none) - shares.count(share => share is none)
  claim never panics

  var next_user = rooms[bid.bottleneck].last_user, count = 0
  while next_user is some(position) {
    invariant are_accounted(rooms, capacities, groups, shares)
      and have_paid(rooms, old rooms, bid.rate)
    invariant count
      == (old shares).count(share => share is none) - shares.count(share => share is none)
    invariant every index: Int {
      if leads_to(users, next_user, index) {
        0 <= index < groups.size and groups[index].path.has(bid.bottleneck)
      }
    }

    invariant every index, share in shares {
      if (old shares)[index] is none and groups[index].path.has(bid.bottleneck) {
        share == bid or (share is none and leads_to(users, next_user, index))
      } else {
        share == (old shares)[index]
      }
    }

    user = users[position]
    prove leads_to(users, next_user, user.group)
    next_user = user.previous
    if shares[user.group] is not none { continue }
    proof one_more_share(groups, shares, user.group, bid)
    take_room(groups[user.group], bid.rate, edit rooms)
    shares[user.group] = bid
    count += 1
  }

  proof waiting_is_within_the_flows(bid.bottleneck, groups, shares, groups.size)
  count
}

inline fn take_room(group: Group, rate: Capacity, edit rooms: [Room]) {
  proved require is_valid_path(group.path, rooms.size)
  proved require every link in group.path {
    group.flows <= rooms[link].waiting and rate * rooms[link].waiting <= rooms[link].spare
  }

  claim have_given(rooms, old rooms, group.path, group.flows, rate)
  claim never panics

  for link in group.path {
    rooms[link].spare -= group.flows * rate
    rooms[link].waiting -= group.flows
  }
}

fn is_lower(a: Share, b: Share) -> Bool { (a.rate, a.bottleneck) < (b.rate, b.bottleneck) }

// The spec's own words: no flow can gain, by more than rounding, except from one that's no faster.
pub proof fn no_gain_except_from_a_slower_flow(
  capacities: [Capacity],
  groups: [Group],
  fair: [Share],
  rival: [Share],
  winner: Size,
) {
  require is_max_min(capacities, groups, fair)
  require rival.size == fair.size, fits(capacities, groups, rival)
  require winner < fair.size, rival[winner].rate >= fair[winner].rate + flow_count(groups)
  claim any loser, share in fair {
    share.rate <= fair[winner].rate and rival[loser].rate < share.rate
  }

  link = fair[winner].bottleneck
  if every index, group in groups {
    if group.path.has(link) { rival[index].rate >= fair[index].rate }
  } {
    gain_adds_load(link, groups, fair, rival, winner)
  }
}

// If no flow on a link loses, the link's load grows by at least what any one of them gains.
proof fn gain_adds_load(link: Size, groups: [Group], from: [Share], to: [Share], winner: Size) {
  require from.size == groups.size, to.size == groups.size
  require every index, group in groups {
    if group.path.has(link) { to[index].rate >= from[index].rate }
  }

  claim load(link, groups, to) >= load(link, groups, from)
  claim if winner < groups.size and groups[winner].path.has(link) {
    load(link, groups, to) - load(link, groups, from) >= to[winner].rate - from[winner].rate
  }

  last = groups.size - 1
  if last >= 0 {
    gain_adds_load(link, groups[..last], from[..last], to[..last], winner)
  }
}
