import random

fn Sorter.positions(edit self, times: [Int], span: Int) -> List<Int> {
  // Sizes fall as positions rise, so that a sort which looked at them would get ties wrong.
  offers = List.filled_by(times.size, position => pack(times[position], 65_535 - position % 1000))
  @sort(offers, span).map(key => position_of(key, times.size))
}

fn plain_positions(times: [Int]) -> List<Int> { times.sorted_indexes((a, b) => a < b) }

test "an offer keeps its time and its size" {
  (time, size) = (each(0, 1, max_span - 1), each(40, 65_535))
  expect (time_of(pack(time, size)), size_of(pack(time, size))) == (time, size)
}

test "offers are sorted by time, and ties keep their order" (batches: [List<u64>; 2]) {
  span = each(1, 3, 1000, max_span)
  var sorter = Sorter()
  for draws in batches {
    times = draws.map(draw => Int(draw % u64(span)))
    expect sorter.positions(times, span) == plain_positions(times)
  }
}

test "offers are sorted whether they're evenly spread, or crowd into the epoch's last moments" {
  used = each(max_span, max_span / 10, 50)
  var rng = random.new(1), sorter = Sorter()
  times = List.filled_by(3000, _ => max_span - 1 - rng.below(used))
  expect sorter.positions(times, max_span) == plain_positions(times)
}

// From this many on, a position no longer fits in a key beside its time.
test "2^24 offers and more are sorted" {
  set_time_limit(120s)
  count = low_part + 2
  var sorter = Sorter(), offers = List.filled(count, pack(1, 40))
  (offers[0], offers[count - 1]) = (pack(2, 40), pack(0, 40))
  keys = sorter.sort(offers, 3)
  expect [0, 1, 2, count - 2, count - 1].map(turn => position_of(keys[turn], count))
    == [count - 1, 1, 2, count - 2, 0]
}
