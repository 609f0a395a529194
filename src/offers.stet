// Packets that come to a link in one window of time, and how they're put in order.

// A packet's size is in the low bits, under the time from the window's start at which it comes.
pub type Offer = Int

const low_part = 1 << 24

// The longest that a window can be, which is about half a second.
pub const max_span = 1 << 39

pub fn pack(after_start: Int, size: Int) -> Offer { after_start * low_part + size }
pub fn time_of(offer: Offer) -> Int { offer >> 24 }
pub fn size_of(offer: Offer) -> Int { offer & (low_part - 1) }

// Sorts offers by time, and keeps its lists from one use to the next. A key is an offer with its
// position in place of its size, so that ties stay in the order that they were given in.
pub type Sorter { keys: List<Int> = [], counts: List<u32> = [] }

pub fn Sorter.new() -> Sorter { Sorter {} }

// The position of the offer that a key stands for, out of so many offers.
pub fn position_of(key: Int, count: Size) -> Int {
  key & if count < low_part { low_part - 1 } else { -1 }
}

// The positions that these keys stand for.
pub spec fn order_of(keys: [Int]) -> [Int] { keys.map(key => position_of(key, keys.size)) }

// Whether this has each position below `count` once.
pub spec fn is_shuffle(order: [Int], count: Int) -> Bool {
  order.size == count and every turn, at in order {
    0 <= at < count and every earlier in 0..turn { order[earlier] != at }
  }
}

// Returns a key for each offer, from first to last. Their times are all below `span`.
pub fn Sorter.sort(edit self, offers: [Offer], span: Int) -> edit [Int] {
  require 0 < span <= max_span

  count = offers.size
  if count >= low_part {
    @keys = List.filled_by(count, position => position)
    @keys.sort_by_int(position => time_of(offers[position]))
    return @keys[..]
  }

  @keys.grow_to(count, 0)
  edit keys = @keys[..count]
  if count < 8 {
    for position, offer in offers { keys[position] = key_of(offer, position) }
  } else {
    parts = count - count / 4
    @counts.grow_to(parts, 0)
    spread(offers, span, edit @counts[..parts], edit keys)
  }

  if not finish(edit keys) { keys.sort() }
  @keys[..count]
}

fn key_of(offer: Offer, position: Int) -> Int { (offer & -low_part) | position }

// Cuts the window into equal parts, and puts the keys in order of their parts. Packets tend to
// come evenly, so that leaves few of them out of place.
simd fn spread(offers: [Offer], span: Int, edit counts: [u32], edit keys: [Int]) {
  // Multiplying by this, and keeping the high half, takes an offer's time to its part.
  scale = (u64(counts.size) << 39) / u64(span) * 2
  counts.fill(0)
  for offer in offers { counts[Int(u64(offer & -low_part).mul_high(scale))] += 1 }

  var total: u32 = 0
  for edit count in counts { (count, total) = (total, total + count) }

  for position, offer in offers {
    edit next = counts[Int(u64(offer & -low_part).mul_high(scale))]
    keys[next] = key_of(offer, position)
    next += 1
  }
}

// An insertion sort, which gives up if the keys turn out to be far from their places. The three
// highest so far are held back, which puts most keys right without a branch.
simd fn finish(edit keys: [Int]) -> Bool {
  if keys.size < 4 {
    for end in 1..keys.size { _ = sink(edit keys[..end + 1]) }
    return true
  }

  _ = sink(edit keys[..2])
  _ = sink(edit keys[..3])
  var third = keys[0], second = keys[1], first = keys[2], last_put = 0, moves_left = 8 * keys.size
  for at in 0..keys.size - 3 {
    key = keys[at + 3]
    lowest = min(third, key)
    third = min(max(third, key), second)
    second = min(max(second, key), first)
    first = max(first, key)
    keys[at] = lowest
    if lowest < last_put {
      moves_left -= sink(edit keys[..at + 1])
      if moves_left < 0 {
        keys[at + 1..at + 4].copy_from([third, second, first])
        return false
      }
    } else {
      last_put = lowest
    }
  }

  keys[keys.size - 3..].copy_from([third, second, first])
  true
}

// Moves the last key down to its place, and returns how far it went.
inline fn sink(edit keys: [Int]) -> Int {
  var at = keys.size - 1
  key = keys[at]
  while at > 0 and keys[at - 1] > key {
    keys[at] = keys[at - 1]
    at -= 1
  }

  keys[at] = key
  keys.size - 1 - at
}
