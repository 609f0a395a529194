// A queue whose items keep their positions: the first one ever added is at 0, the next at 1, and so
// on. Unlike a Deque, it can add an item or not without a branch.

const fewest_slots = 4

// The number of slots is zero or a power of two, and an item's slot is its position's low bits.
pub type Ring<T: Plain> {
  slots: List<T> = [],
  pub readonly start: Size = 0,
  pub readonly end: Size = 0,
}

pub fn Ring.new<T: Plain>() -> Ring<T> { Ring<T> {} }

pub inline fn Ring.size(self) -> Int { @end - @start }

// The position has to be from `start` up to `end`.
pub inline fn Ring.at(self, position: Int) -> T { @slots[position & (@slots.size - 1)] }

pub inline fn Ring.push(edit self, item: T) {
  @make_room(1, item)
  @push_if(true, item)
}

// There has to be room, even if the item isn't wanted.
pub inline fn Ring.push_if(edit self, is_wanted: Bool, item: T) {
  @put(@end, item)
  @end += Int(is_wanted)
}

pub inline fn Ring.prefetch(self, position: Int) { @slots.prefetch(position & (@slots.size - 1)) }

// A loop can keep the bounds in its own variables, `put` items at positions up to `start` plus the
// capacity, and then say what the ring has come to `cover`.
pub inline fn Ring.capacity(self) -> Size { @slots.size }

pub inline fn Ring.put(edit self, position: Int, item: T) {
  @slots[position & (@slots.size - 1)] = item
}

pub inline fn Ring.cover(edit self, start: Size, end: Size) { (@start, @end) = (start, end) }

pub inline fn Ring.remove_before(edit self, position: Int) { @start = position }

pub inline fn Ring.make_room(edit self, more: Int, filler: T) {
  if @size() + more > @slots.size { @slots = moved(@slots, @start, @end, @size() + more, filler) }
}

// Gives back memory if it would have far more than it needs, even with so many more items.
pub inline fn Ring.trim(edit self, more: Int) {
  if 3 * (@size() + more) < @slots.size and @slots.size > 4 * fewest_slots {
    @slots = moved(@slots, @start, @end, @size() + more, @slots[0])
  }
}

// Removes every item, and gives back all of its memory.
pub fn Ring.release(edit self) { (@slots, @start) = ([], @end) }

fn moved<T: Plain>(slots: [T], start: Int, end: Int, needed: Int, filler: T) -> List<T> {
  var count = fewest_slots
  while count < needed { count *= 2 }
  var fresh = List.filled(count, filler)
  for position in start..end {
    fresh[position & (count - 1)] = slots[position & (slots.size - 1)]
  }

  fresh
}
