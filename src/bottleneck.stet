// Says which link holds each flow to its fair share.
//
// Shares in whole bits per second can't say which links tie. What one flow loses by rounding goes
// to others, and can add up from link to link. So this finds them again, in a far smaller unit.
import ./fair { Capacity, Group, Share, has_valid_paths }
import ./scenario { is_valid_path }

// The unit is chosen to give the fastest link about so many.
const most_units = 9_000_000_000_000_000_000

// Amounts that differ by less than this count as equal. It's a trillionth of that link's rate.
const margin = 9_000_000

// Returns a link for each group: the first of those on its path that the fair shares fill, and on
// which no share is larger.
pub fn find_bottlenecks(rates: [Capacity], groups: [Group]) -> List<Size> {
  proved require has_valid_paths(groups, rates.size)

  scale = most_units / (rates.max() else return [])
  capacities: List<Capacity> = rates.map(rate => rate * scale)
  first_that_tie(capacities, groups, fair.max_min(capacities, groups))
}

// Whether the shares fill a link, and none on it is larger than `rate`, within the margin.
spec fn holds_to(
  link: Int,
  rate: Int,
  capacities: [Capacity],
  groups: [Group],
  shares: [Share],
) -> Bool {
  0 <= link < capacities.size
    and capacities[link] - fair.load(link, groups, shares) < margin
    and every other in 0..min(groups.size, shares.size) {
      if groups[other].path.has(link) { shares[other].rate - rate < margin }
    }
}

// Each share comes with one bottleneck, which an earlier link may tie with.
fn first_that_tie(capacities: [Capacity], groups: [Group], shares: [Share]) -> List<Size> {
  proved require has_valid_paths(groups, capacities.size)
  proved require fair.is_max_min(capacities, groups, shares)

  // Each link that it lists is on the group's path and is a bottleneck, and no earlier one is.
  claim result.size == groups.size and every own, first in result {
    groups[own].path.has(first)
      and (holds_to(first, shares[own].rate, capacities, groups, shares)
        or fair.flow_count(groups) > margin)
      and every link in groups[own].path {
        link >= first or not holds_to(link, shares[own].rate, capacities, groups, shares)
      }
  }

  occupancies = add_up(capacities, groups, shares)
  List.filled_by(groups.size, own => first_on(groups[own].path, shares[own], occupancies))
}

// What's left of a link, and the largest share on it.
type Occupancy { spare: Int, largest: Capacity = 0 }

fn Occupancy.holds_to(self, rate: Capacity) -> Bool { @spare < margin and @largest - rate < margin }

fn first_on(path: [Size], share: Share, occupancies: [Occupancy]) -> Size {
  claim result == share.bottleneck
    or (path.has(result) and occupancies[result].holds_to(share.rate))
  claim every link in path { link >= result or not occupancies[link].holds_to(share.rate) }

  var first = share.bottleneck
  for link in path {
    if link < first and occupancies[link].holds_to(share.rate) { first = link }
  }

  first
}

fn add_up(capacities: [Capacity], groups: [Group], shares: [Share]) -> List<Occupancy> {
  proved require has_valid_paths(groups, capacities.size) and shares.size == groups.size
  claim result.size == capacities.size and every link, occupancy in result {
    occupancy.sums_up(link, capacities[link], groups, shares)
  }

  var occupancies = capacities.map(capacity => Occupancy { spare: capacity })
  for index, group in groups {
    invariant occupancies.size == capacities.size and every link, occupancy in occupancies {
      occupancy.sums_up(link, capacities[link], groups[..index], shares[..index])
    }

    add_group(group, shares[index].rate, edit occupancies)
  }

  occupancies
}

inline fn add_group(group: Group, rate: Capacity, edit occupancies: [Occupancy]) {
  proved require is_valid_path(group.path, occupancies.size)
  claim every link, occupancy in occupancies {
    before = (old occupancies)[link]
    occupancy.spare == before.spare - group.path.count(step => step == link) * (group.flows * rate)
      and occupancy.largest
        == if group.path.has(link) { max(before.largest, rate) } else { before.largest }
  }

  for link in group.path {
    occupancies[link].spare -= group.flows * rate
    occupancies[link].largest = max(occupancies[link].largest, rate)
  }
}

spec fn Occupancy.sums_up(
  self,
  link: Int,
  capacity: Int,
  groups: [Group],
  shares: [Share],
) -> Bool {
  shares.size == groups.size
    and @spare == capacity - fair.load(link, groups, shares)
    and (every other, group in groups {
      if group.path.has(link) { shares[other].rate <= @largest }
    })
    and (@largest == 0
      or any other, group in groups { group.path.has(link) and shares[other].rate == @largest })
}
