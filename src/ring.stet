// A queue whose items keep their positions: the first one ever added is at 0, the next at 1, and so
// on. Unlike a Deque, it can add an item or not without a branch.

const fewest_slots = 4

// The number of slots is zero or a power of two, and an item's slot is its position's low bits.
pub type Ring<T: Plain> {
  slots: List<T> = [],
  pub readonly start: Size = 0,
  pub readonly end: Size = 0,
}
  claim is_zero_or_power_of_two(@slots.size)
  claim @start <= @end <= @start + @slots.size

spec fn is_zero_or_power_of_two(count: Size) -> Bool { (count & (count - 1)) == 0 }

// Whether each of its items is at the position that it has in `other`.
pub spec fn Ring.is_part_of(self, other: Ring<T>) -> Bool {
  other.start <= @start
    and @end <= other.end
    and every position in @start..@end { identical(@at(position), other.at(position)) }
}

pub spec fn Ring.has_bounds_of(self, other: Ring<T>) -> Bool {
  @start == other.start and @end == other.end and @slots.size == other.slots.size
}

pub fn Ring.new<T: Plain>() -> Ring<T> { Ring<T> {} }

pub inline fn Ring.size(self) -> Int { @end - @start }

pub inline fn Ring.at(self, position: Int) -> T {
  proved require @start <= position < @end
  claim never panics

  @slots[position & (@slots.size - 1)]
}

pub inline fn Ring.push(edit self, item: T) {
  claim @start == old @start and @end == old @end + 1
  claim (old self).is_part_of(self) and identical(@at(old @end), item)

  @make_room(1, item)
  @push_if(true, item)
}

// There has to be room, even if the item isn't wanted.
pub inline fn Ring.push_if(edit self, is_wanted: Bool, item: T) {
  proved require @size() < @capacity()
  claim @start == old @start and @end == old @end + Int(is_wanted)
  claim @capacity() == (old self).capacity() and (old self).is_part_of(self)
  claim if is_wanted { identical(@at(old @end), item) }

  @put(@end, item)
  @end += Int(is_wanted)
}

pub inline fn Ring.prefetch(self, position: Int) { @slots.prefetch(position & (@slots.size - 1)) }

// A loop can keep the bounds in its own variables, `put` items at positions up to `start` plus the
// capacity, and then say what the ring has come to `cover`.
pub inline fn Ring.capacity(self) -> Size { @slots.size }

pub inline fn Ring.put(edit self, position: Int, item: T) {
  proved require @end <= position < @start + @capacity()
  claim @has_bounds_of(old self) and (old self).is_part_of(self)

  prove every other in @start..@end {
    (other & (@slots.size - 1)) != (position & (@slots.size - 1))
  } by {
    slots_differ(other, position, @slots.size)
  }

  @slots[position & (@slots.size - 1)] = item
}

pub inline fn Ring.cover(edit self, start: Size, end: Size) {
  proved require @start <= start <= end <= @start + @capacity()

  (@start, @end) = (start, end)
}

pub inline fn Ring.remove_before(edit self, position: Int) {
  proved require @start <= position <= @end
  claim @start == position and @end == old @end and @is_part_of(old self)

  @start = position
}

pub inline fn Ring.make_room(edit self, more: Size, filler: T) {
  claim @start == old @start and @end == old @end and @is_part_of(old self)
  claim @size() + more <= @capacity()

  if @size() + more > @slots.size { @slots = moved(@slots, @start, @end, @size() + more, filler) }
}

// Gives back memory if it would have far more than it needs, even with so many more items.
pub inline fn Ring.trim(edit self, more: Size) {
  claim @start == old @start and @end == old @end and @is_part_of(old self)

  if 3 * (@size() + more) < @slots.size and @slots.size > 4 * fewest_slots {
    @slots = moved(@slots, @start, @end, @size() + more, @slots[0])
  }
}

// Removes every item, and gives back all of its memory.
pub fn Ring.release(edit self) {
  claim @start == old @end and @end == old @end

  (@slots, @start) = ([], @end)
}

fn moved<T: Plain>(slots: [T], start: Int, end: Int, needed: Int, filler: T) -> List<T> {
  proved require 0 <= start <= end <= start + min(slots.size, needed)
  claim result.size >= needed and is_zero_or_power_of_two(result.size)
  claim every position in start..end {
    identical(result[position & (result.size - 1)], slots[position & (slots.size - 1)])
  }

  var count = fewest_slots
  while count < needed { count *= 2 }

  var fresh = List.filled(count, filler)
  for position in start..end {
    prove every done in start..position { (done & (count - 1)) != (position & (count - 1)) } by {
      slots_differ(done, position, count)
    }

    fresh[position & (count - 1)] = slots[position & (slots.size - 1)]
  }

  fresh
}

proof fn slots_differ(first: Int, second: Int, count: Size) {
  require is_zero_or_power_of_two(count), 0 <= first < second < first + count
  require second <= Int.max_value()
  claim (first & (count - 1)) != (second & (count - 1)) by bits
}
