// Says which link holds each flow to its fair share.
//
// Shares in whole bits per second can't say which links tie. What one flow loses by rounding goes
// to others, and can add up from link to link. So this finds them again, in a far smaller unit.
import ./fair { Capacity, Group, Share, has_valid_paths }

// The unit is chosen to give the fastest link about so many.
const most_units = 9_000_000_000_000_000_000

// Amounts that differ by less than this count as equal. It's a trillionth of that link's rate.
const margin = 9_000_000

// Returns a link for each group: the first of those on its path that the fair shares fill, and on
// which no share is larger.
pub fn find_bottlenecks(rates: [Capacity], groups: [Group]) -> List<Size> {
  proved require has_valid_paths(groups, rates.size)

  scale = most_units / (rates.max() else return [])
  capacities: List<Capacity> = rates.map(rate => rate * scale)
  first_that_tie(capacities, groups, fair.max_min(capacities, groups))
}

// What's left of a link, and the largest share on it.
type Use { spare: Int, largest: Int = 0 }

// Each share comes with one bottleneck, which an earlier link may tie with.
fn first_that_tie(capacities: [Capacity], groups: [Group], shares: [Share]) -> List<Size> {
  var uses = capacities.map(capacity => Use { spare: capacity })
  for index, group in groups {
    for link in group.path {
      uses[link].spare -= group.flows * shares[index].rate
      uses[link].largest = max(uses[link].largest, shares[index].rate)
    }
  }

  List.filled_by(groups.size, index => {
    var first = shares[index].bottleneck
    for link in groups[index].path {
      is_tied = uses[link].spare < margin and uses[link].largest - shares[index].rate < margin
      if is_tied and link < first { first = link }
    }

    first
  })
}
