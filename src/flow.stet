// A flow's sender and receiver, and all of its packets that are in the network.
import random { Rng }
import ./agenda { idle }
import ./link { Link }
import ./meters { FlowMeter, Ledger, LinkMeter }
import ./offers { Offer }
import ./ring { Ring }
import ./scenario { Scenario }
import ./sender { Ack, Sender }
import ./units { Instant, PacketSize, Time }

// A packet that a link has accepted, and when it reaches the far end.
data Packet { number: Size, arrives_at: Instant }

// One link of the path. A packet stays here until the next link has answered it, or on the last
// link, until its acknowledgment is back.
type Hop {
  link: Size,
  crossing_time: Int,  // From when a packet starts to be sent until it arrives.
  packets: Ring<Packet> = Ring(),
  passed: Int = 0,   // How many are known to have arrived.
  metered: Int = 0,  // How many of those the link's meter has had.
}

// Acknowledgments are never queued or lost, and never overtake each other. So each one's time is
// only drawn when the one before it is back.
type Receiver { return_delay: Time, jitter: Time, rng: Rng, next_at: Int = idle, last_at: Int = 0 }

inline fn Receiver.arrival(self, delivered_at: Instant, last_at: Instant, edit rng: Rng) -> Int {
  max(delivered_at + @return_delay + rng.below(@jitter + 1), last_at)
}

// The first packets to be delivered, and the sum of their times from sender to receiver.
data Deliveries { count: Int = 0, total_time: i128 = 0 }

pub type Flow {
  sender: Sender,
  receiver: Receiver,
  hops: List<Hop>,
  own_link: Box<Link>?,  // The first link, if it's no link shard's.
  packet_size: PacketSize,
  start: Time,
  stop: Time,
  answered: Int = 0,  // How many packets the first link has answered.
  dropped: Int = 0,
  is_retired: Bool = false,
  deliveries: Deliveries = Deliveries {},  // As of the last reading.
  metered: FlowMeter = FlowMeter {},       // The sum of all readings.
}

pub fn Flow.new(scenario: Scenario, index: Size, take own_link: Link?) -> Flow {
  plan = scenario.flows[index]
  Flow {
    sender: Sender(plan.controller, plan.start),
    receiver: Receiver {
      return_delay: plan.return_delay,
      jitter: plan.jitter,
      rng: scenario.flow_rng(index),
    },
    hops: plan.path.map(step => Hop {
      link: step,
      crossing_time: scenario.crossing_time(index, step),
    }),
    own_link: if take own_link is some(first) { Box.of(first) } else { none },
    packet_size: plan.packet,
    start: plan.start,
    stop: plan.stop,
  }
}

// The first hop for which it makes offers. The sender runs as part of that one.
fn Flow.first_offered_hop(self) -> Size { Int(@own_link is not none) }

// Adds an offer for each packet that comes to one link of the path from `start` up to `end`. All
// that affects those has to have been answered. `acks` is scratch space.
pub fn Flow.offer(
  edit self,
  hop: Size,
  start: Int,
  end: Int,
  edit acks: [Ack],
  edit batch: List<Offer>,
) {
  size = @packet_size
  if hop == @first_offered_hop() {
    (first, known) = (@sender.sent_count(), batch.size)
    @run_sender(min(end, @stop), edit acks)
    match @sender.sent_count() - first {
      0 => {}
      1 => batch.push(offers.pack(@sender.sent_at(first) - start, size))
      else => add_sent(@sender, first, start, size, edit batch)
    }

    if edit @own_link is some(own) and batch.size > known {
      own.answer_in_order(start, edit batch[known..])
      _ = @take_answers(0, batch[known..])
      batch.truncate(known)
    }

    if end > @stop and end > @retirement() { @retire(end) }
  }

  if hop > 0 {
    edit from = @hops[hop - 1]
    var passed = from.passed
    while passed < from.packets.end and from.packets.at(passed).arrives_at < end {
      batch.push(offers.pack(from.packets.at(passed).arrives_at - start, size))
      passed += 1
    }

    from.passed = passed
  }
}

// When `offer` will next have something to do for this link, as far as is known.
pub fn Flow.next_event(self, hop: Size) -> Int {
  sender_event = if hop == @first_offered_hop() { @next_sender_event() } else { idle }
  if hop == 0 { return sender_event }
  from = @hops[hop - 1]
  if from.passed == from.packets.end { return sender_event }
  min(sender_event, from.packets.at(from.passed).arrives_at)
}

fn Flow.next_sender_event(self) -> Int {
  next = min(@receiver.next_at, @sender.ready_at())
  if @is_retired { idle } else if next < @stop { next } else { @retirement() }
}

// When it will have stopped and its last packet will have arrived, if it sends no more.
fn Flow.retirement(self) -> Int {
  if not @is_all_answered() { return idle }
  delivered = @hops[@hops.size - 1].packets
  if delivered.size() == 0 { @stop } else { max(@stop, delivered.at(delivered.end - 1).arrives_at) }
}

// Whether each of its packets has been dropped, or accepted by its last link.
fn Flow.is_all_answered(self) -> Bool {
  @sender.sent_count() == @dropped + @hops[@hops.size - 1].packets.end
}

fn Flow.run_sender(edit self, end: Time, edit acks: [Ack]) {
  while @receiver.next_at < end {
    count = @receiver.collect(end, edit @hops[@hops.size - 1].packets, edit acks)
    @sender.run(acks[..count], min(@receiver.next_at, end))
  }

  if @sender.ready_at() < end { @sender.run([], end) }
}

// Lists acknowledgments that get back before `end`, as many as fit, and returns how many.
simd fn Receiver.collect(
  edit self,
  end: Time,
  edit delivered: Ring<Packet>,
  edit acks: [Ack],
) -> Size {
  first = delivered.start
  most = min(acks.size, delivered.size())
  var rng = @rng, at = @next_at, count: Size = 0, packet = delivered.at(first)
  while count < most and at < end {
    acks[count] = Ack {
      number: packet.number,
      at,
      unhindered_at: packet.arrives_at + @return_delay,
    }

    count += 1
    if first + count == delivered.end { break }
    packet = delivered.at(first + count)
    at = @arrival(packet.arrives_at, at, edit rng)
  }

  delivered.remove_before(first + count)
  (@rng, @last_at, @next_at) = (rng, at, if delivered.size() == 0 { idle } else { at })
  count
}

simd fn add_sent(
  sender: Sender,
  first: Int,
  start: Time,
  size: PacketSize,
  edit batch: List<Offer>,
) {
  known = batch.size
  batch.grow_by(sender.sent_count() - first, 0)
  for index, edit offer in batch[known..] {
    offer = offers.pack(sender.sent_at(first + index) - start, size)
  }
}

// Takes a link's answers to the oldest offers that it hadn't answered. Returns the hop whose next
// event they may have brought forward.
pub fn Flow.take_answers(edit self, hop: Size, answers: [Int]) -> Size {
  if hop == 0 {
    first = @answered
    @dropped += keep_accepted(answers, edit @hops[0].packets, index => first + index)
    @answered += answers.size
  } else {
    @dropped += move_accepted(answers, edit @hops[hop - 1], edit @hops[hop])
  }

  if hop + 1 < @hops.size {
    return if @is_all_answered() { @first_offered_hop() } else { hop + 1 }
  }

  delivered = @hops[hop].packets
  if @receiver.next_at == idle and delivered.size() > 0 {
    var rng = @receiver.rng
    @receiver.next_at =
      @receiver.arrival(delivered.at(delivered.start).arrives_at, @receiver.last_at, edit rng)
    @receiver.rng = rng
  }

  @first_offered_hop()
}

fn move_accepted(answers: [Int], edit from: Hop, edit to: Hop) -> Int {
  first = from.packets.start
  lost = keep_accepted(answers, edit to.packets, index => from.packets.at(first + index).number)
  from.packets.remove_before(first + answers.size)
  lost
}

// Returns how many were dropped.
inline fn keep_accepted(answers: [Int], edit packets: Ring<Packet>, number: fn(Int) -> Int) -> Int {
  packets.trim(answers.size)
  packets.make_room(answers.size, Packet { number: 0, arrives_at: 0 })
  end_before = packets.end
  for index, answer in answers {
    packets.push_if(answer != link.dropped, Packet { number: number(index), arrives_at: answer })
  }

  answers.size - (packets.end - end_before)
}

// Counts the packets that were delivered before `now`, whether or not they've been acknowledged.
fn Flow.count_deliveries(edit self, now: Time) {
  edit last = @hops[@hops.size - 1]
  if @deliveries.count <= last.packets.start {
    @deliveries = Deliveries {
      count: last.packets.start,
      total_time: @sender.total_rtt - i128(@receiver.return_delay) * last.packets.start,
    }
  }

  last.passed = max(last.passed, last.packets.start)
  while last.passed < last.packets.end and last.packets.at(last.passed).arrives_at < now {
    packet = last.packets.at(last.passed)
    last.passed += 1
    if packet.arrives_at < @stop {
      @deliveries.count += 1
      @deliveries.total_time += packet.arrives_at - @sender.sent_at(packet.number)
    }
  }
}

// Gives back the memory of a flow that has stopped, and has nothing left in the network.
fn Flow.retire(edit self, now: Time) {
  @count_deliveries(now)
  @sender.release()
  for edit hop in @hops { hop.packets.release() }
  @is_retired = true
}

// Returns what was counted since the last call, and adds the bytes that its links carried to their
// meters. Every offer before `now` has to have been answered.
pub fn Flow.read_meter(edit self, now: Time, edit links: [LinkMeter]) -> FlowMeter {
  if now <= @start { return FlowMeter {} }

  if not @is_retired { @count_deliveries(now) }
  if edit @own_link is some(own) { own.read_meter(edit links[@hops[0].link]) }
  var crossing_time = i128(0)
  for edit hop in @hops {
    links[hop.link].carried_bytes += (hop.passed - hop.metered) * @packet_size
    hop.metered = hop.passed
    crossing_time += hop.crossing_time
  }

  total = FlowMeter {
    sent: @sender.sent_count(),
    dropped: @dropped,
    delivered: @deliveries.count,
    total_wait: @deliveries.total_time - crossing_time * @deliveries.count,
    window: @sender.window(),
  }

  total.since(replace(edit @metered, total))
}

// Adds where its bytes are, by looking at each packet. Its meter has to have been read at `now`.
pub fn Flow.add_to_ledger(self, now: Time, edit ledger: Ledger) {
  ledger.sent += @sender.sent_count() * @packet_size
  ledger.dropped += @dropped * @packet_size
  ledger.delivered += @hops[@hops.size - 1].passed * @packet_size
  for hop in @hops {
    for position in hop.passed..hop.packets.end {
      if hop.packets.at(position).arrives_at - hop.crossing_time > now {
        ledger.queued += @packet_size
      } else {
        ledger.in_transit += @packet_size
      }
    }
  }
}

pub fn Flow.hop_count(self) -> Size { @hops.size }
