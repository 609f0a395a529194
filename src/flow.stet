// A flow's sender and receiver, and all of its packets that are in the network.
import hint
import random { Rng }
import ./agenda { idle }
import ./link
import ./meters { FlowMeter, Ledger, LinkMeter }
import ./offers { Offer }
import ./ring { Ring }
import ./scenario { Scenario }
import ./sender { Sender }
import ./units { PacketSize, Time }

// A packet that a link has accepted, and when it reaches the far end.
data Packet { number: Int, arrives_at: Int }

// One link of the path. A packet stays here until the next link has answered it, or on the last
// link, until its acknowledgment is back.
type Hop {
  link: Size,
  crossing_time: Int,  // From when a packet starts to be sent until it arrives.
  packets: Ring<Packet> = Ring(),
  passed: Int = 0,   // How many are known to have arrived.
  metered: Int = 0,  // How many of those the link's meter has had.
}

// Acknowledgments are never queued or lost, and never overtake each other. So each one's time is
// only drawn when the one before it is back.
type Receiver { return_delay: Time, jitter: Time, rng: Rng, next_at: Int = idle, last_at: Int = 0 }

inline fn Receiver.acknowledge(edit self, delivered_at: Int) {
  @next_at = max(delivered_at + @return_delay + @rng.below(@jitter + 1), @last_at)
  @last_at = @next_at
}

// The first packets to be delivered, and the sum of their times from sender to receiver.
data Deliveries { count: Int = 0, total_time: i128 = 0 }

pub type Flow {
  sender: Sender,
  receiver: Receiver,
  hops: List<Hop>,
  packet_size: PacketSize,
  start: Time,
  stop: Time,
  answered: Int = 0,  // How many packets the first link has answered.
  dropped: Int = 0,
  acknowledged_time: i128 = 0,  // From sender to receiver, for those that were acknowledged.
  deliveries: Deliveries = Deliveries {},  // As of the last reading.
  metered: FlowMeter = FlowMeter {},  // The sum of all readings.
}

pub fn Flow.new(scenario: Scenario, index: Size) -> Flow {
  plan = scenario.flows[index]
  Flow {
    sender: Sender(plan.controller),
    receiver: Receiver {
      return_delay: plan.return_delay,
      jitter: plan.jitter,
      rng: scenario.flow_rng(index),
    },
    hops: plan.path.map(step => Hop {
      link: step,
      crossing_time: scenario.crossing_time(index, step),
    }),
    packet_size: plan.packet,
    start: plan.start,
    stop: plan.stop,
  }
}

// Adds an offer for each packet that comes to one link of the path from `start` up to `end`. All
// that affects those has to have been answered.
pub fn Flow.offer(edit self, hop: Size, start: Int, end: Int, edit batch: List<Offer>) {
  size = @packet_size
  if hop == 0 {
    first = @sender.sent_count()
    @run_sender(min(end, @stop))
    for number in first..@sender.sent_count() {
      batch.push(offers.pack(@sender.sent_at(number) - start, size))
    }
  } else {
    edit from = @hops[hop - 1]
    var passed = from.passed
    while passed < from.packets.end and from.packets.at(passed).arrives_at < end {
      batch.push(offers.pack(from.packets.at(passed).arrives_at - start, size))
      passed += 1
    }

    from.passed = passed
  }
}

// When `offer` will next have something to do for this link, as far as is known.
pub fn Flow.next_event(self, hop: Size) -> Int {
  if hop == 0 {
    next = min(@receiver.next_at, max(@sender.ready_at(), @start))
    return if next < @stop { next } else { idle }
  }

  from = @hops[hop - 1]
  if from.passed < from.packets.end { from.packets.at(from.passed).arrives_at } else { idle }
}

// An acknowledgment comes before a send at the same time, and is followed by all that it lets go.
fn Flow.run_sender(edit self, end: Int) {
  hint.no_inline()

  edit delivered = @hops[@hops.size - 1].packets
  loop {
    now = min(@receiver.next_at, max(@sender.ready_at(), @start))
    if now >= end { break }
    if now == @receiver.next_at {
      packet = delivered.at(delivered.start)
      delivered.remove_before(delivered.start + 1)
      @acknowledged_time += packet.arrives_at - @sender.sent_at(packet.number)
      @sender.on_ack(now, packet.number, now - (packet.arrives_at + @receiver.return_delay))
      @receiver.next_at = idle
      if delivered.size() > 0 {
        @receiver.acknowledge(delivered.at(delivered.start).arrives_at)
      }
    }

    while @sender.send(now) is not none {}
  }
}

// Takes a link's answers to the oldest offers that it hadn't answered. Returns the hop whose next
// event they may have brought forward.
pub fn Flow.take_answers(edit self, hop: Size, answers: [Int]) -> Size {
  if hop == 0 {
    first = @answered
    @dropped += keep_accepted(answers, edit @hops[0].packets, index => first + index)
    @answered += answers.size
  } else {
    @dropped += move_accepted(answers, edit @hops[hop - 1], edit @hops[hop])
  }

  if hop + 1 < @hops.size { return hop + 1 }
  delivered = @hops[hop].packets
  if @receiver.next_at == idle and delivered.size() > 0 {
    @receiver.acknowledge(delivered.at(delivered.start).arrives_at)
  }

  0
}

fn move_accepted(answers: [Int], edit from: Hop, edit to: Hop) -> Int {
  first = from.packets.start
  lost = keep_accepted(answers, edit to.packets, index => from.packets.at(first + index).number)
  from.packets.remove_before(first + answers.size)
  lost
}

// Returns how many were dropped.
inline fn keep_accepted(answers: [Int], edit packets: Ring<Packet>, number: fn(Int) -> Int) -> Int {
  packets.make_room(answers.size, Packet { number: 0, arrives_at: 0 })
  end_before = packets.end
  for index, answer in answers {
    packets.push_if(answer != link.dropped, Packet { number: number(index), arrives_at: answer })
  }

  answers.size - (packets.end - end_before)
}

// Returns what was counted since the last call, and adds the bytes that its links carried to their
// meters. Every offer before `now` has to have been answered.
pub fn Flow.read_meter(edit self, now: Time, edit links: [LinkMeter]) -> FlowMeter {
  if now <= @start { return FlowMeter {} }

  edit last = @hops[@hops.size - 1]
  if @deliveries.count <= last.packets.start {
    @deliveries = Deliveries { count: last.packets.start, total_time: @acknowledged_time }
  }

  last.passed = max(last.passed, last.packets.start)
  while last.passed < last.packets.end and last.packets.at(last.passed).arrives_at < now {
    packet = last.packets.at(last.passed)
    last.passed += 1
    if packet.arrives_at < @stop {
      @deliveries.count += 1
      @deliveries.total_time += packet.arrives_at - @sender.sent_at(packet.number)
    }
  }

  var crossing_time = i128(0)
  for edit hop in @hops {
    links[hop.link].carried_bytes += (hop.passed - hop.metered) * @packet_size
    hop.metered = hop.passed
    crossing_time += hop.crossing_time
  }

  total = FlowMeter {
    sent: @sender.sent_count(),
    dropped: @dropped,
    delivered: @deliveries.count,
    total_wait: @deliveries.total_time - crossing_time * @deliveries.count,
  }

  total.since(replace(edit @metered, total))
}

// Adds where its bytes are, by looking at each packet. Its meter has to have been read at `now`.
pub fn Flow.add_to_ledger(self, now: Time, edit ledger: Ledger) {
  ledger.sent += @sender.sent_count() * @packet_size
  ledger.dropped += @dropped * @packet_size
  ledger.delivered += @hops[@hops.size - 1].passed * @packet_size
  for hop in @hops {
    for position in hop.passed..hop.packets.end {
      if hop.packets.at(position).arrives_at - hop.crossing_time > now {
        ledger.queued += @packet_size
      } else {
        ledger.in_transit += @packet_size
      }
    }
  }
}

pub fn Flow.hop_count(self) -> Size { @hops.size }
pub fn Flow.window(self) -> Int { @sender.window() }
