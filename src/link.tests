import ./units { millisecond }

// A packet of 1000 bytes takes a millisecond to send, and ten more to cross.
fn sample_link(queue: QueueSize, loss: Chance = 0) -> Link {
  Link(LinkSpec { name: "l", rate: 8_000_000, delay: 10 * millisecond, queue, loss }, random.new(1))
}

fn packet(number: Size, size: PacketSize = 1000) -> Packet { Packet { flow: 0, number, size } }

test "packets wait their turn, and arrive in order" {
  var link = sample_link(5000)
  expect link.next_arrival() is none
  for number in 0..3 { expect link.offer(0, packet(number)) == number * millisecond }
  for number in 0..3 {
    now = (11 + number) * millisecond
    expect link.next_arrival() == now
    expect link.take_arrival(now)
      == Packet { ..packet(number), links_crossed: 1, waited: number * millisecond }
  }

  expect link.next_arrival() is none
}

test "a full queue drops, until its first packet starts to be sent" {
  var link = sample_link(2000)
  for number in 0..3 { expect link.offer(0, packet(number)) is not none }
  expect (link.queued_bytes, link.wire_bytes) == (2000, 1000)
  expect link.offer(millisecond - 1, packet(3)) is none
  expect link.offer(millisecond, packet(4)) == 2 * millisecond
}

test "a small packet fits where a large one doesn't" {
  var link = sample_link(500)
  expect link.offer(0, packet(0)) == 0
  expect link.offer(0, packet(1, size: 501)) is none
  expect link.offer(0, packet(2, size: 500)) == millisecond
}

test "a link with no queue carries what finds it idle" {
  var link = sample_link(0)
  expect link.offer(0, packet(0)) == 0
  expect link.offer(millisecond - 1, packet(1)) is none
  expect link.offer(millisecond, packet(2)) == 0
}

test "an idle link saves up no credit" {
  var link = sample_link(5000)
  expect link.offer(100 * millisecond, packet(0)) == 0
  expect link.offer(100 * millisecond, packet(1)) == millisecond
}

test "a lossy link drops its part of the packets, though it has room" {
  (percent, fewest, most) = each((0, 0, 0), (10, 900, 1100), (100, 10_000, 10_000))
  var link = sample_link(10_000_000, loss: percent * units.certain / 100), dropped = 0
  for number in 0..10_000 { dropped += Int(link.offer(0, packet(number)) is none) }
  expect fewest <= dropped <= most
}
