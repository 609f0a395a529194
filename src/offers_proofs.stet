// Why the sort loses no offer, and leaves them in order.
part of offers

spec fn ascends(keys: [Int]) -> Bool {
  every index, key in keys {
    every earlier in 0..index { keys[earlier] <= key }
  }
}

// Whether these are the offers' keys, each once.
spec fn are_keys(keys: [Int], offers: [Offer]) -> Bool {
  keys.size == offers.size < low_part and every index, key in keys {
    is_key(key, offers) and every earlier in 0..index { keys[earlier] != key }
  }
}

spec fn is_key(key: Int, offers: [Offer]) -> Bool {
  position = key & (low_part - 1)
  0 <= position < offers.size and key == time_of(offers[position]) * low_part + position
}

spec fn part_at(offer: Offer, scale: u64) -> Int {
  opaque

  if offer < 0 { 0 } else { (offer & -low_part) * Int(scale) / (1 << 64) }
}

// How many of the first `count` offers are in this part, or in an earlier one.
spec fn count_in(parts: [Int], part: Int, count: Int) -> Int {
  claim result >= 0

  if 0 < count <= parts.size {
    count_in(parts, part, count - 1) + Int(parts[count - 1] == part)
  } else {
    0
  }
}

spec fn count_below(parts: [Int], part: Int, count: Int) -> Int {
  if 0 < count <= parts.size {
    count_below(parts, part, count - 1) + Int(parts[count - 1] < part)
  } else {
    0
  }
}

// Where a part's next key goes, once so many offers have been placed.
spec fn slot_for(parts: [Int], part: Int, count: Int) -> Int {
  count_below(parts, part, parts.size) + count_in(parts, part, count)
}

// Whether the first `count` offers have their keys in their slots. `placed` has the position of
// each slot's offer, or -1.
spec fn are_placed(placed: [Int], keys: [Int], offers: [Offer], parts: [Int], count: Int) -> Bool {
  placed.size == keys.size == offers.size == parts.size
    and placed.count(position => position >= 0) == count <= offers.size
    and every slot, position in placed {
      position < 0
        or (position < count
          and slot == slot_for(parts, parts[position], position)
          and keys[slot] == key_of(offers[position], position))
    }
}

proof fn slots_differ(parts: [Int], first: Int, second: Int) {
  require 0 <= first < second < parts.size
  claim slot_for(parts, parts[first], first) != slot_for(parts, parts[second], second)
}

proof fn plain_keys_will_do(offers: [Offer], keys: [Int]) {
  require keys.size == offers.size < low_part
  require every position, key in keys { key == key_of(offers[position], position) }
  claim are_keys(keys, offers)
}

proof fn placed_keys_will_do(placed: [Int], keys: [Int], offers: [Offer], parts: [Int]) {
  require are_placed(placed, keys, offers, parts, offers.size), offers.size < low_part
  claim are_keys(keys, offers)

  prove every slot, key in keys {
    (key & (low_part - 1)) == placed[slot] and is_key(key, offers)
  }
}

proof fn sorted_keys_are_in_order(offers: [Offer], unsorted: [Int], keys: [Int]) {
  require are_keys(unsorted, offers), is_permutation(keys, unsorted), ascends(keys)
  claim is_by_time(order_of(keys), offers)
}

proof fn reordered_part(before: [Int], after: [Int], start: Int, end: Int) {
  require 0 <= start <= end <= before.size == after.size
  require after[..start] == before[..start], after[end..] == before[end..]
  require is_permutation(after[start..end], before[start..end])
  claim is_permutation(after, before)
}
