import ./units { millisecond }

// A packet of 1000 bytes takes a millisecond to send, and ten more to cross.
fn sample_link(queue: QueueSize, sole_size: PacketSize?, loss: Chance = 0) -> Link {
  plan = LinkSpec { name: "l", rate: 8_000_000, delay: 10 * millisecond, queue, loss }
  Link(plan, random.new(1), sole_size)
}

// Each kind of queue has to treat packets of one size alike.
const either_kind: List<PacketSize?> = [1000, none]

// Returns how long the packet will wait in the queue, or none if it's dropped.
fn Link.offer(edit self, now: Int, size: PacketSize = 1000) -> Int? {
  var batch = [offers.pack(0, size)]
  @answer(now, [0], edit batch)
  if batch[0] == dropped { none } else { batch[0] - @delay - units.sending_time(size, @rate) - now }
}

test "packets wait their turn, and arrive in order" {
  var link = sample_link(5000, each(either_kind)), batch = [offers.pack(0, 1000); 3]
  link.answer(0, [2, 0, 1], edit batch)
  expect batch == [12 * millisecond, 13 * millisecond, 11 * millisecond]

  var meter = LinkMeter {}
  link.read_meter(edit meter)
  expect meter == LinkMeter { accepted: 3, total_wait: 3 * millisecond, max_wait: 2 * millisecond }
}

test "a full queue drops, until its first packet starts to be sent" {
  var link = sample_link(each(2000, 2999), each(either_kind))
  for _ in 0..3 { expect link.offer(0) is not none }
  expect link.offer(millisecond - 1) is none
  expect link.offer(millisecond) == 2 * millisecond
}

test "a small packet fits where a large one doesn't" {
  var link = sample_link(500, none)
  expect link.offer(0) == 0
  expect link.offer(0, size: 501) is none
  expect link.offer(0, size: 500) == millisecond
}

test "a link with no queue carries what finds it idle" {
  var link = sample_link(0, each(either_kind))
  expect link.offer(0) == 0
  expect link.offer(millisecond - 1) is none
  expect link.offer(millisecond) == 0
}

test "an idle link saves up no credit" {
  var link = sample_link(5000, each(either_kind))
  expect link.offer(100 * millisecond) == 0
  expect link.offer(100 * millisecond) == millisecond
}

test "a lossy link drops its part of the packets, though it has room" {
  (percent, fewest, most) = each((0, 0, 0), (10, 900, 1100), (100, 10_000, 10_000))
  var link = sample_link(10_000_000, each(either_kind), loss: percent * units.certain / 100)
  var lost = 0
  for _ in 0..10_000 { lost += Int(link.offer(0) is none) }
  expect fewest <= lost <= most
}
