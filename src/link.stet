// A one-way link, behind a first-in, first-out queue that drops what it has no room for.
//
// Nothing can overtake in such a queue, so a packet's whole timetable is known as it joins. Leaving
// the queue therefore needs no event, and the link catches up whenever it's next used.
import random { Rng }
import ./scenario { LinkSpec }
import ./units { Chance, PacketSize, QueueSize, Rate, Time }

pub data Packet {
  flow: Size,
  number: Size,
  size: PacketSize,
  links_crossed: Size = 0,
  waited: Int = 0,  // The time that it has spent in queues.
}

// When a packet starts to be sent, and when its last bit reaches the far end.
data Passage { packet: Packet, starts_at: Int, arrives_at: Int }

pub type Link {
  rate: Rate,
  delay: Time,
  pub readonly capacity: QueueSize,
  loss: Chance,  // Of losing a packet as it comes to the link, whatever the queue holds.
  rng: Rng,
  queue: Deque<Passage> = Deque(),
  wire: Deque<Passage> = Deque(),  // A packet is here from when its first bit is sent.
  pub readonly queued_bytes: Int = 0,
  pub readonly wire_bytes: Int = 0,
  free_at: Int = 0,  // When the last packet that was accepted will have been sent.
}
  claim @queued_bytes == bytes_in(@queue) and @wire_bytes == bytes_in(@wire)
  claim @queued_bytes <= @capacity

spec fn bytes_in(passages: Deque<Passage>) -> Int {
  passages.stand_in().sum(passage => passage.packet.size)
}

pub spec fn Link.held_bytes(self) -> Int { @queued_bytes + @wire_bytes }

pub fn Link.new(plan: LinkSpec, rng: Rng) -> Link {
  claim result.held_bytes() == 0

  Link { rate: plan.rate, delay: plan.delay, capacity: plan.queue, loss: plan.loss, rng }
}

// Returns how long the packet will wait in the queue, or none if it's dropped.
pub fn Link.offer(edit self, now: Time, packet: Packet) -> Int? {
  claim @held_bytes() == (old self).held_bytes() + if result is none { 0 } else { packet.size }

  // Packets are sent one after another, and none of them faster than the link's rate.
  claim @free_at >= old @free_at
  claim if result is some(wait) {
    wait >= 0
      and now + wait >= old @free_at
      and (@free_at - (now + wait)) * @rate >= packet.size * 8 * units.second
  }

  if @loss > 0 and @rng.below(units.certain) < @loss { return none }

  @catch_up(now)
  wait = max(@free_at - now, 0)
  if wait > 0 and @queued_bytes + packet.size > @capacity { return none }

  starts_at = now + wait
  @free_at = starts_at + units.sending_time(packet.size, @rate)
  passage = Passage {
    packet: Packet { ..packet, waited: packet.waited + wait },
    starts_at,
    arrives_at: @free_at + @delay,
  }

  if wait == 0 {
    @wire.push_back(passage)
    @wire_bytes += packet.size
  } else {
    @queue.push_back(passage)
    @queued_bytes += packet.size
  }

  wait
}

// Moves the packets whose turn has come from the queue to the wire.
pub fn Link.catch_up(edit self, now: Time) {
  claim @held_bytes() == (old self).held_bytes()
  claim @free_at == old @free_at and @rate == old @rate

  while @queue.first() is some(first) and first.starts_at <= now {
    passage = first
    @queue.pop_front()
    @queued_bytes -= passage.packet.size
    @wire.push_back(passage)
    @wire_bytes += passage.packet.size
  }
}

// When the next packet will reach the far end.
pub fn Link.next_arrival(self) -> Int? {
  if @wire.first() is some(first) { first.arrives_at } else { @queue.first()?.arrives_at }
}

// Removes the packet that's reaching the far end. `now` has to be `next_arrival`.
pub fn Link.take_arrival(edit self, now: Time) -> Packet {
  claim @held_bytes() == (old self).held_bytes() - result.size

  @catch_up(now)
  passage = @wire.pop_front() else panic("a packet is due")
  @wire_bytes -= passage.packet.size
  Packet { ..passage.packet, links_crossed: passage.packet.links_crossed + 1 }
}
