// What stays true as the links are filled, and why the shares end up max-min fair.
part of fair

spec fn flows_on(link: Int, groups: [Group]) -> Int {
  claim 0 <= result <= flow_count(groups)

  last = groups.last() else return 0
  flows_on(link, groups[..groups.size - 1]) + if crosses(last, link) { last.flows } else { 0 }
}

spec fn crosses(group: Group, link: Int) -> Bool {
  any step in group.path { step == link }
}

// How many flows of the first `count` groups cross a link, and have no share yet.
spec fn waiting_on(link: Int, groups: [Group], shares: [Share?], count: Int) -> Int {
  claim result >= 0

  if not (0 < count <= min(groups.size, shares.size)) { return 0 }
  group = groups[count - 1]
  is_waiting = shares[count - 1] is none and crosses(group, link)
  waiting_on(link, groups, shares, count - 1) + if is_waiting { group.flows } else { 0 }
}

// How much of a link the others use.
spec fn used_of(link: Int, groups: [Group], shares: [Share?], count: Int) -> Int {
  if not (0 < count <= min(groups.size, shares.size)) { return 0 }
  group = groups[count - 1]
  used = if shares[count - 1] is some(share) and crosses(group, link) {
    group.flows * share.rate
  } else {
    0
  }

  used_of(link, groups, shares, count - 1) + used
}

spec fn are_accounted(
  rooms: [Room],
  capacities: [Capacity],
  groups: [Group],
  shares: [Share?],
) -> Bool {
  rooms.size == capacities.size and shares.size == groups.size and every link, room in rooms {
    room.waiting == waiting_on(link, groups, shares, groups.size)
      and room.spare == capacities[link] - used_of(link, groups, shares, groups.size)
  }
}

// Whether a group is in the chain that starts at this user.
spec fn leads_to(users: [User], from: Size?, group: Int) -> Bool {
  decreases if from is some(position) { position + 1 } else { 0 }

  position = from else return false
  if position >= users.size { return false }
  if users[position].group == group { return true }
  users[position].previous is some(previous)
    and previous < position
    and leads_to(users, previous, group)
}

spec fn are_linked(rooms: [Room], users: [User]) -> Bool {
  (every position, user in users {
    if user.previous is some(previous) { previous < position }
  })
    and every room in rooms {
      if room.last_user is some(last) { last < users.size }
    }
}

// Whether each link's chain has just the groups that cross it.
spec fn are_chained(rooms: [Room], users: [User], groups: [Group]) -> Bool {
  are_linked(rooms, users) and every link, room in rooms {
    every index: Int {
      leads_to(users, room.last_user, index)
        == (0 <= index < groups.size and crosses(groups[index], link))
    }
  }
}

// Whether a group has been added to the links of `path`, and nothing else has changed.
spec fn has_added(
  rooms: [Room],
  users: [User],
  before: [Room],
  users_before: [User],
  group: Int,
  flows: Int,
  path: [Size],
) -> Bool {
  are_linked(rooms, users) and rooms.size == before.size and every link, room in rooms {
    is_crossed = any step in path { step == link }
    room.spare == before[link].spare
      and room.waiting == before[link].waiting + (if is_crossed { flows } else { 0 })
      and every index: Int {
        leads_to(users, room.last_user, index)
          == (leads_to(users_before, before[link].last_user, index)
            or (is_crossed and index == group))
      }
  }
}

// Whether each bid is at least `level`, and its link could give it to all that are waiting there.
spec fn are_affordable(bids: [Share], rooms: [Room], level: Int) -> Bool {
  every bid in bids {
    bid.bottleneck < rooms.size
      and level <= bid.rate
      and bid.rate * rooms[bid.bottleneck].waiting <= rooms[bid.bottleneck].spare
  }
}

spec fn has_every_link(bids: [Share], rooms: [Room], except_for: Size?) -> Bool {
  every link, room in rooms {
    room.waiting == 0 or except_for == link or any bid in bids { bid.bottleneck == link }
  }
}

// Whether each share so far is at most `level`, and is the highest on a link that's full.
spec fn are_bottlenecked(shares: [Share?], groups: [Group], rooms: [Room], level: Int) -> Bool {
  shares.size == groups.size and every own, given in shares {
    if given is some(share) {
      share.rate <= level
        and share.bottleneck < rooms.size
        and crosses(groups[own], share.bottleneck)
        and rooms[share.bottleneck].spare < flow_count(groups)
        and every other, group in groups {
          if crosses(group, share.bottleneck) {
            shares[other] is some(rival) and rival.rate <= share.rate
          }
        }
    }
  }
}

// Whether each flow that has stopped waiting has taken `rate` from its links.
spec fn have_paid(rooms: [Room], before: [Room], rate: Int) -> Bool {
  rooms.size == before.size and every link, room in rooms {
    room.last_user == before[link].last_user
      and room.waiting <= before[link].waiting
      and room.spare - rate * room.waiting == before[link].spare - rate * before[link].waiting
      and room.spare <= before[link].spare
  }
}

spec fn have_given(rooms: [Room], before: [Room], path: [Size], flows: Int, rate: Int) -> Bool {
  rooms.size == before.size and every link, room in rooms {
    is_crossed = any step in path { step == link }
    room.last_user == before[link].last_user
      and room.waiting == before[link].waiting - (if is_crossed { flows } else { 0 })
      and room.spare == before[link].spare - (if is_crossed { flows * rate } else { 0 })
  }
}

// Whether the groups that were waiting on the bid's link have taken it, and no others.
spec fn have_taken(shares: [Share?], before: [Share?], groups: [Group], bid: Share) -> Bool {
  shares.size == before.size == groups.size and every index, share in shares {
    if before[index] is none and crosses(groups[index], bid.bottleneck) {
      share == bid
    } else {
      share == before[index]
    }
  }
}

proof fn chains_survive(users: [User], added: User) {
  claim every from: Size? {
    every group: Int {
      if from is none or (from else 0) < users.size {
        leads_to(users + [added], from, group) == leads_to(users, from, group)
      }
    }
  }
}

proof fn nothing_is_used_at_first(groups: [Group], shares: [Share?]) {
  require shares.size == groups.size, every share in shares { share is none }
  claim every link: Int {
    waiting_on(link, groups, shares, groups.size) == flows_on(link, groups)
      and used_of(link, groups, shares, groups.size) == 0
  }
}

proof fn waiting_is_within_the_flows(link: Int, groups: [Group], shares: [Share?], count: Int) {
  require 0 <= count <= shares.size == groups.size
  claim waiting_on(link, groups, shares, count) <= flow_count(groups[..count])
  claim waiting_on(link, groups, shares, count) == 0
    or any index in 0..count { shares[index] is none and crosses(groups[index], link) }

  claim every index in 0..count {
    if shares[index] is none and crosses(groups[index], link) {
      groups[index].flows <= waiting_on(link, groups, shares, count)
    }
  }

  if count > 0 { waiting_is_within_the_flows(link, groups, shares, count - 1) }
}

proof fn some_link_waits(rooms: [Room], capacities: [Capacity], groups: [Group], shares: [Share?]) {
  require are_accounted(rooms, capacities, groups, shares), has_valid_paths(groups, rooms.size)
  require shares.count(share => share is none) > 0
  claim any room in rooms { room.waiting > 0 }

  if shares.find_where(share => share is none) is some(index) {
    link = groups[index].path[0]
    waiting_is_within_the_flows(link, groups, shares, groups.size)
  }
}

proof fn one_more_share(groups: [Group], shares: [Share?], index: Int, share: Share) {
  require 0 <= index < shares.size == groups.size, shares[index] is none

  spec after = shares.with_item_at(index, share)
  claim every link: Int {
    flows = if crosses(groups[index], link) { groups[index].flows } else { 0 }
    waiting_on(link, groups, after, groups.size)
        == waiting_on(link, groups, shares, groups.size) - flows
      and used_of(link, groups, after, groups.size)
        == used_of(link, groups, shares, groups.size) + flows * share.rate
  } by {
    one_more_share_on(link, groups, shares, index, share, groups.size)
  }
}

proof fn one_more_share_on(
  link: Int,
  groups: [Group],
  shares: [Share?],
  index: Int,
  share: Share,
  count: Int,
) {
  require 0 <= index < shares.size == groups.size, shares[index] is none, 0 <= count <= groups.size

  spec after = shares.with_item_at(index, share)
  spec flows = if index < count and crosses(groups[index], link) { groups[index].flows } else { 0 }
  claim waiting_on(link, groups, after, count) == waiting_on(link, groups, shares, count) - flows
  claim used_of(link, groups, after, count)
    == used_of(link, groups, shares, count) + flows * share.rate

  if count > 0 {
    one_more_share_on(link, groups, shares, index, share, count - 1)
  }
}

proof fn lowest_is_affordable_everywhere(bids: [Share], rooms: [Room], lowest: Share) {
  require are_affordable(bids, rooms, lowest.rate), has_every_link(bids, rooms, lowest.bottleneck)
  require are_affordable([lowest], rooms, 0)
  claim every room in rooms { lowest.rate * room.waiting <= room.spare }
}

proof fn bids_stay_affordable(bids: [Share], before: [Room], rooms: [Room], rate: Int) {
  require are_affordable(bids, before, rate), have_paid(rooms, before, rate)
  claim are_affordable(bids, rooms, rate)
}

proof fn new_shares_are_bottlenecked(
  bid: Share,
  groups: [Group],
  before: [Share?],
  shares: [Share?],
  rooms_before: [Room],
  rooms: [Room],
) {
  require are_bottlenecked(before, groups, rooms_before, bid.rate)
  require have_taken(shares, before, groups, bid), have_paid(rooms, rooms_before, bid.rate)
  require bid.bottleneck < rooms.size, rooms[bid.bottleneck].spare < flow_count(groups)
  claim are_bottlenecked(shares, groups, rooms, bid.rate)
}

proof fn ends_max_min(
  capacities: [Capacity],
  groups: [Group],
  rooms: [Room],
  shares: [Share?],
  fair: [Share],
  level: Int,
) {
  require are_accounted(rooms, capacities, groups, shares), has_valid_paths(groups, rooms.size)
  require are_bottlenecked(shares, groups, rooms, level)
  require fair.size == shares.size, every index, share in fair { shares[index] == share }
  claim is_max_min(capacities, groups, fair)

  prove every link in 0..rooms.size {
    load(link, groups, fair) == used_of(link, groups, shares, groups.size)
  } by {
    load_is_what_is_used(link, groups, shares, fair, rooms.size, groups.size)
  }
}

proof fn load_is_what_is_used(
  link: Int,
  groups: [Group],
  shares: [Share?],
  fair: [Share],
  link_count: Int,
  count: Int,
) {
  require 0 <= count <= groups.size == shares.size,
    fair.size == shares.size,
    has_valid_paths(groups, link_count)
  require every index, share in fair { shares[index] == share }
  claim load(link, groups[..count], fair[..count]) == used_of(link, groups, shares, count)

  if count > 0 {
    load_is_what_is_used(link, groups, shares, fair, link_count, count - 1)
  }
}
