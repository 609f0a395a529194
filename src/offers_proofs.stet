// Why the sort loses no offer, and leaves them in order.
part of offers

spec fn ascends(keys: [Int]) -> Bool {
  every index, key in keys {
    every earlier in 0..index { keys[earlier] <= key }
  }
}

// Whether these are the offers' keys, each once.
spec fn are_keys(keys: [Int], offers: [Offer]) -> Bool {
  keys.size == offers.size < low_part and every index, key in keys {
    is_key(key, offers) and every earlier in 0..index { keys[earlier] != key }
  }
}

spec fn is_key(key: Int, offers: [Offer]) -> Bool {
  position = key & (low_part - 1)
  0 <= position < offers.size and key == time_of(offers[position]) * low_part + position
}

spec fn part_at(offer: Offer, scale: u64) -> Int {
  opaque

  if offer < 0 { 0 } else { (offer & -low_part) * Int(scale) / (1 << 64) }
}

// How many of the first `count` offers are in this part, or in an earlier one.
spec fn count_in(parts: [Int], part: Int, count: Int) -> Int {
  claim result >= 0

  if 0 < count <= parts.size {
    count_in(parts, part, count - 1) + Int(parts[count - 1] == part)
  } else {
    0
  }
}

spec fn count_below(parts: [Int], part: Int, count: Int) -> Int {
  if 0 < count <= parts.size {
    count_below(parts, part, count - 1) + Int(parts[count - 1] < part)
  } else {
    0
  }
}

// Where a part's next key goes, once so many offers have been placed.
spec fn slot_for(parts: [Int], part: Int, count: Int) -> Int {
  count_below(parts, part, parts.size) + count_in(parts, part, count)
}

// Whether the first `count` offers have their keys in their slots. `placed` has the position of
// each slot's offer, or -1.
spec fn are_placed(placed: [Int], keys: [Int], offers: [Offer], parts: [Int], count: Int) -> Bool {
  placed.size == keys.size == offers.size == parts.size
    and placed.count(position => position >= 0) == count <= offers.size
    and every slot, position in placed {
      position < 0
        or (position < count
          and slot == slot_for(parts, parts[position], position)
          and keys[slot] == key_of(offers[position], position))
    }
}

proof fn nothing_is_below_zero(parts: [Int], count: Int) {
  require every part in parts { part >= 0 }
  claim count_below(parts, 0, count) == 0

  if count > 0 { nothing_is_below_zero(parts, count - 1) }
}

proof fn parts_adjoin(parts: [Int], part: Int, later: Int, count: Int) {
  require part < later

  spec through = count_below(parts, part, count) + count_in(parts, part, count)
  claim through <= count_below(parts, later, count)
  claim if later == part + 1 { through == count_below(parts, later, count) }

  if count > 0 { parts_adjoin(parts, part, later, count - 1) }
}

proof fn counts_grow(parts: [Int], position: Int, count: Int) {
  require 0 <= position < count <= parts.size
  claim count_in(parts, parts[position], position) < count_in(parts, parts[position], count)

  if position < count - 1 { counts_grow(parts, position, count - 1) }
}

proof fn slots_differ(parts: [Int], first: Int, second: Int) {
  require 0 <= first < second < parts.size
  claim slot_for(parts, parts[first], first) != slot_for(parts, parts[second], second)

  counts_grow(parts, first, second)
  counts_grow(parts, first, parts.size)
  counts_grow(parts, second, parts.size)
  if parts[first] != parts[second] {
    parts_adjoin(
      parts,
      min(parts[first], parts[second]),
      max(parts[first], parts[second]),
      parts.size,
    )
  }
}

proof fn key_has_both(offer: Offer, position: Int) {
  require 0 <= position < low_part
  claim (key_of(offer, position) & (low_part - 1)) == position
  claim key_of(offer, position) == time_of(offer) * low_part + position
}

proof fn plain_keys_will_do(offers: [Offer], keys: [Int]) {
  require keys.size == offers.size < low_part
  require every position, key in keys { key == key_of(offers[position], position) }
  claim are_keys(keys, offers)

  prove every position, key in keys {
    (key & (low_part - 1)) == position and is_key(key, offers)
  } by {
    key_has_both(offers[position], position)
  }
}

proof fn placed_keys_will_do(placed: [Int], keys: [Int], offers: [Offer], parts: [Int]) {
  require are_placed(placed, keys, offers, parts, offers.size), offers.size < low_part
  claim are_keys(keys, offers)

  prove every position in placed { position >= 0 }
  prove every slot, key in keys {
    (key & (low_part - 1)) == placed[slot] and is_key(key, offers)
  } by {
    key_has_both(offers[placed[slot]], placed[slot])
  }
}

proof fn sorted_keys_are_in_order(offers: [Offer], unsorted: [Int], keys: [Int]) {
  require are_keys(unsorted, offers), is_permutation(keys, unsorted), ascends(keys)
  claim is_by_time(order_of(keys), offers)

  permutation_distinct(keys, unsorted, key => key)
  prove are_keys(keys, offers)
  prove every turn, key in keys { order_of(keys)[turn] == (key & (low_part - 1)) }
}

proof fn reordered_part(before: [Int], after: [Int], start: Int, end: Int) {
  require 0 <= start <= end <= before.size == after.size
  require after[..start] == before[..start], after[end..] == before[end..]
  require is_permutation(after[start..end], before[start..end])
  claim is_permutation(after, before)

  prove before == before[..start] + before[start..end] + before[end..]
  prove after == before[..start] + after[start..end] + before[end..]
}
