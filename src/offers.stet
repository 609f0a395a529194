// Packets that come to a link in one epoch, and how they're put in order.
part offers_proofs

// A packet's size is in the low bits, under the time from the epoch's start at which it comes.
pub type Offer = Int

const low_part = 1 << 24

// The longest that an epoch can be, which is about half a second.
pub const max_span = 1 << 39

pub fn pack(after_start: Int, size: Int) -> Offer { after_start * low_part + size }
pub fn time_of(offer: Offer) -> Int { offer >> 24 }
pub fn size_of(offer: Offer) -> Int { offer & (low_part - 1) }

// Sorts offers by time, and keeps its lists from one use to the next. A key is an offer with its
// position in place of its size, so that ties stay in the order that they were given in.
pub type Sorter { keys: List<Int> = [], counts: List<u32> = [] }

pub fn Sorter.new() -> Sorter { Sorter {} }

// The position of the offer that a key stands for, out of so many offers.
pub fn position_of(key: Int, count: Size) -> Int {
  key & if count < low_part { low_part - 1 } else { -1 }
}

// The positions that these keys stand for.
pub spec fn order_of(keys: [Int]) -> [Int] { keys.map(key => position_of(key, keys.size)) }

// Whether this has each position below `count` once.
pub spec fn is_shuffle(order: [Int], count: Int) -> Bool {
  order.size == count and every turn, at in order {
    0 <= at < count and every earlier in 0..turn { order[earlier] != at }
  }
}

// Whether it goes by the offers' times, and then by their positions.
pub spec fn is_by_time(order: [Int], offers: [Offer]) -> Bool {
  is_shuffle(order, offers.size) and every turn in 1..order.size {
    (first, second) = (order[turn - 1], order[turn])
    time_of(offers[first]) < time_of(offers[second])
      or (time_of(offers[first]) == time_of(offers[second]) and first < second)
  }
}

// Returns a key for each offer, from first to last. Their times are all below `span`.
pub fn Sorter.sort(edit self, offers: [Offer], span: Int) -> edit [Int] {
  @make_keys(offers, span)
  @keys[..offers.size]
}

fn Sorter.make_keys(edit self, offers: [Offer], span: Int) {
  require 0 < span <= max_span
  claim @keys.size >= offers.size and is_by_time(order_of(@keys[..offers.size]), offers)

  count = offers.size
  if count >= low_part {
    @keys = List.filled_by(count, position => position)
    @keys.sort_by_int(position => time_of(offers[position]))
    return
  }

  @keys.grow_to(count, 0)
  edit keys = @keys[..count]
  if count < 8 {
    for position, offer in offers { keys[position] = key_of(offer, position) }

    proof plain_keys_will_do(offers, keys)
  } else {
    parts = count - count / 4
    @counts.grow_to(parts, 0)
    spread(offers, span, edit @counts[..parts], edit keys)
  }

  spec unsorted = keys
  is_finished = finish(edit keys)
  spec finished = keys
  if not is_finished { keys.sort() }
  proof permutation_transitive(keys, finished, unsorted)
  proof sorted_keys_are_in_order(offers, unsorted, keys)
}

fn key_of(offer: Offer, position: Int) -> Int { (offer & -low_part) | position }

// Cuts the epoch into equal parts, and puts the keys in order of their parts. Packets tend to
// come evenly, so that leaves few of them out of place.
simd fn spread(offers: [Offer], span: Int, edit counts: [u32], edit keys: [Int]) {
  proved require keys.size == offers.size < low_part
  claim are_keys(keys, offers)

  // Multiplying by this, and keeping the high half, takes an offer's time to its part.
  scale = (u64(counts.size) << 39) / u64(span) * 2
  counts.fill(0)
  spec parts = offers.map(offer => part_at(offer, scale))
  for offer in offers { counts[part_of(offer, scale)] += 1 }

  var total: u32 = 0
  for part, edit count in counts {
    invariant total == count_below(parts, part, parts.size)
    invariant every other, held in counts {
      held
        == if other < part {
          count_below(parts, other, parts.size)
        } else {
          count_in(parts, other, parts.size)
        }
    }

    (count, total) = (total, total + count)
  }

  spec var placed = offers.map(_ => -1)
  for position, offer in offers {
    invariant every part, next in counts { next == slot_for(parts, part, position) }
    invariant are_placed(placed, keys, offers, parts, position)

    spec slot = slot_for(parts, parts[position], position)
    prove every done in 0..position { slot_for(parts, parts[done], done) != slot } by {
      slots_differ(parts, done, position)
    }

    edit next = counts[part_of(offer, scale)]
    keys[next] = key_of(offer, position)
    spec placed = placed.with_item_at(slot, position)
    next += 1
  }

  proof placed_keys_will_do(placed, keys, offers, parts)
}

inline fn part_of(offer: Offer, scale: u64) -> Int {
  claim result == part_at(offer, scale) >= 0

  Int(u64(offer & -low_part).mul_high(scale))
}

// An insertion sort, which gives up if the keys turn out to be far from their places. The three
// highest so far are held back, which puts most keys right without a branch.
simd fn finish(edit keys: [Int]) -> Bool {
  claim is_permutation(keys, old keys)
  claim if result { ascends(keys) }

  if keys.size < 4 {
    for end in 1..keys.size { _ = sink(edit keys[..end + 1]) }

    return true
  }

  _ = sink(edit keys[..2])
  _ = sink(edit keys[..3])
  prove keys[..0] + [keys[0], keys[1], keys[2]] + keys[3..] == keys
  var third = keys[0], second = keys[1], first = keys[2], last_put = 0, moves_left = 8 * keys.size
  for at in 0..keys.size - 3 {
    invariant third <= second <= first and ascends(keys[..at])
    invariant every done in keys[..at] { done <= last_put and done <= third }
    invariant is_permutation(keys[..at] + [third, second, first] + keys[at + 3..], old keys)

    spec before = keys[..at] + [third, second, first] + keys[at + 3..]
    key = keys[at + 3]
    lowest = min(third, key)
    third = min(max(third, key), second)
    second = min(max(second, key), first)
    first = max(first, key)
    keys[at] = lowest
    prove is_permutation([lowest, third, second, first], before[at..at + 4])
    proof reordered_part(
      before,
      keys[..at + 1] + [third, second, first] + keys[at + 4..],
      at,
      at + 4,
    )
    if lowest < last_put {
      spec unsunk = keys[..at + 1] + [third, second, first] + keys[at + 4..]
      moves_left -= sink(edit keys[..at + 1])
      spec whole = keys[..at + 1] + [third, second, first] + keys[at + 4..]
      proof reordered_part(unsunk, whole, 0, at + 1)
      if moves_left < 0 {
        keys[at + 1..at + 4].copy_from([third, second, first])
        prove keys == whole
        return false
      }
    } else {
      last_put = lowest
    }
  }

  keys[keys.size - 3..].copy_from([third, second, first])
  true
}

// Moves the last key down to its place, and returns how far it went.
inline fn sink(edit keys: [Int]) -> Int {
  proved require keys.size > 0 and ascends(keys[..keys.size - 1])
  claim is_permutation(keys, old keys) and ascends(keys)

  var at = keys.size - 1
  key = keys[at]
  while at > 0 and keys[at - 1] > key {
    // The key belongs in the gap at `at`, so nothing is lost.
    invariant 0 <= at < keys.size and is_permutation(keys.with_item_at(at, key), old keys)

    keys[at] = keys[at - 1]
    at -= 1
  }

  keys[at] = key
  keys.size - 1 - at
}
