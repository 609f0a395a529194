// A flow's sender and receiver, and all of its packets that are in the network.
//
// Each link of its path is a station, which a link shard runs, or is local, and the flow runs it
// itself. assignment.stet decides which.
part local_links, flow_ending

import random { Rng }
import ./agenda { idle }
import ./epoch { Epoch }
import ./hop { Hop, dropped_in }
import ./link { Link }
import ./meters { FlowMeter, Ledger, LinkMeter }
import ./offers { Offer, max_span }
import ./scenario { Scenario }
import ./sender { Ack, Sender, acks_at_once }
import ./units { Instant, PacketSize, Time }

// Acknowledgments are never queued or lost, and never overtake each other. So each one's time is
// only drawn when the one before it is back.
type Receiver { return_delay: Time, jitter: Time, rng: Rng, next_at: Int = idle, last_at: Int = 0 }

inline fn Receiver.arrival(self, delivered_at: Instant, last_at: Instant, edit rng: Rng) -> Int {
  max(delivered_at + @return_delay + rng.below(@jitter + 1), last_at)
}

// The first packets to be delivered, and the sum of their times from sender to receiver.
data Deliveries { count: Int = 0, total_time: i128 = 0 }

// Space that flows take turns to work in.
pub type Scratch {
  acks: List<Ack> = List.filled(acks_at_once, Ack { number: 0, at: 0, unhindered_at: 0 }),
  offers: List<Offer> = [],
}

pub fn Scratch.new() -> Scratch { Scratch {} }

pub type Flow {
  sender: Sender,
  receiver: Receiver,
  hops: List<Hop>,
  first_station: Size,  // The sender runs when this hop's offers are made.
  // When a packet that's held back comes to one of its local links.
  pub readonly paused_at: Int = idle,
  packet_size: PacketSize,
  start: Time,
  stop: Time,
  answered: Int = 0,  // How many packets the first link has answered.
  dropped: Int = 0,
  dropped_late: Int = 0,  // Of those, the ones with a reading between their send and their drop.
  is_retired: Bool = false,
  deliveries: Deliveries = Deliveries {},  // As of the last reading.
  metered: FlowMeter = FlowMeter {},       // The sum of all readings.
}
  claim @first_station < @hops.size
  claim @receiver.next_at == idle or @last_hop().packets.size() > 0

  // Each packet that the first link has answered was dropped, is at a link or was acknowledged.
  claim 0 <= @answered <= @sender.sent_count()
  claim @answered == @dropped + @hops.sum(hop => held_by(hop)) + @last_hop().packets.start

  // Packets stay in order, so none is in two places. Each is in flight, by the sender's count.
  claim every index, hop in @hops {
    @sender.oldest() <= hop.lowest()
      and hop.next_number <= @answered
      and every earlier in 0..index { hop.next_number <= @hops[earlier].lowest() }
  }

spec fn held_by(hop: Hop) -> Int { hop.packets.end - hop.packets.start }

spec fn Flow.last_hop(self) -> Hop {
  require @hops.size > 0

  @hops[@hops.size - 1]
}

// How many packets it has offered to one link of its path, and had no answer for.
pub spec fn Flow.unanswered(self, hop: Int) -> Int {
  if hop == 0 { return @sender.sent_count() - @answered }
  if 0 < hop < @hops.size { @hops[hop - 1].passed - @hops[hop - 1].packets.start } else { 0 }
}

// Whether it waits for so many more answers from one link than it did `before`, and for as many as
// it did from the others.
pub spec fn Flow.awaits_more(self, before: Flow, hop: Int, count: Int) -> Bool {
  @hops.size == before.hops.size and every index in 0..@hops.size {
    @unanswered(index) == before.unanswered(index) + if index == hop { count } else { 0 }
  }
}

// Whether it waits for as many answers from each link as it did `before`.
pub spec fn Flow.awaits_same(self, before: Flow) -> Bool { @awaits_more(before, hop: 0, count: 0) }

pub spec fn Flow.awaits_nothing(self) -> Bool {
  every hop in 0..@hops.size { @unanswered(hop) == 0 }
}

// `local_to` has the flow that runs each of the scenario's links, if one does.
pub fn Flow.new(scenario: Scenario, index: Size, local_to: [Size?]) -> Flow {
  claim result.awaits_nothing()

  plan = scenario.flows[index]
  Flow {
    sender: Sender(scenario.controllers[plan.controller].tuning, plan.start, plan.burst),
    receiver: Receiver {
      return_delay: plan.return_delay,
      jitter: plan.jitter,
      rng: scenario.flow_rng(index),
    },
    hops: plan.path.map(step => {
      local_link = if local_to[step] == index {
        Box.of(Link(scenario.links[step], scenario.link_rng(step), plan.packet))
      } else {
        none
      }

      Hop(step, local_link, scenario.crossing_time(index, step))
    }),
    first_station: plan.path.find_where(step => local_to[step] != index)
      else panic("each path has a station"),
    packet_size: plan.packet,
    start: plan.start,
    stop: plan.stop,
  }
}

pub fn Flow.is_local(self, hop: Size) -> Bool { @hops[hop].local_link is not none }

// Adds an offer for each packet that comes to one of its stations in the epoch.
pub inline fn Flow.offer(
  edit self,
  hop: Size,
  epoch: Epoch,
  edit scratch: Scratch,
  edit batch: List<Offer>,
) {
  require hop < @hops.size
  claim batch.size >= old batch.size and @awaits_more(old self, hop, batch.size - old batch.size)

  if 0 < hop == @first_station { @send_over_local_links(epoch, edit scratch) }
  @add_offers(hop, epoch.start, epoch.end, edit scratch.acks, edit batch)
}

// Adds an offer for each packet that comes to any link of the path from `start` up to `end`. All
// that affects those has to have been answered.
inline fn Flow.add_offers(
  edit self,
  hop: Size,
  start: Int,
  end: Int,
  edit acks: [Ack],
  edit batch: List<Offer>,
) {
  proved require hop < @hops.size

  // It makes one offer for each packet that its sender sends or that arrives from the link before.
  claim batch.size >= old batch.size and @awaits_more(old self, hop, batch.size - old batch.size)
  claim @dropped == old @dropped

  if hop > 0 {
    return @hops[hop - 1].offer(start, end, @packet_size, edit batch)
  }

  first = @sender.sent_count()
  @run_sender(min(end, @stop), edit acks)
  match @sender.sent_count() - first {
    0 => {}
    1 => batch.push(offers.pack(@sender.sent_at(first) - start, @packet_size))
    else => add_sent(@sender, first, start, @packet_size, edit batch)
  }
}

// When it will next have something to do for this station, as far as is known. For the first, that
// includes running the sender and retiring.
pub fn Flow.next_event(self, hop: Size) -> Int {
  sender_event = if hop == @first_station { @next_sender_event() } else { idle }
  if hop == 0 { return sender_event }
  packet = @hops[hop - 1].next() else return sender_event
  min(sender_event, packet.arrives_at)
}

fn Flow.next_sender_event(self) -> Int {
  next = min(@receiver.next_at, @sender.ready_at())
  if @is_retired { idle } else if next < @stop { next } else { @retirement() }
}

inline fn Flow.run_sender(edit self, end: Time, edit acks: [Ack]) {
  claim @has_only_sent(old self)

  while @receiver.next_at < end { @take_acks(end, edit acks) }

  if @sender.ready_at() < end { @sender.run([], end) }
}

inline fn Flow.take_acks(edit self, end: Time, edit acks: [Ack]) {
  proved require @receiver.next_at != idle
  claim @has_only_sent(old self)

  count = @receiver.collect(end, edit @hops[@hops.size - 1], edit acks)
  @sender.run(acks[..count], min(@receiver.next_at, end))
}

// Whether it has had no answer since `before`, and offered nothing but what its sender has sent.
spec fn Flow.has_only_sent(self, before: Flow) -> Bool {
  @sender.sent_count() >= before.sender.sent_count()
    and @answered == before.answered
    and @hops.size == before.hops.size
    and every index in 0..@hops.size - 1 { identical(@hops[index], before.hops[index]) }
}

// Lists acknowledgments that get back before `end`, as many as fit, and returns how many.
simd fn Receiver.collect(edit self, end: Time, edit last: Hop, edit acks: [Ack]) -> Size {
  proved require last.packets.size() > 0
  claim result <= acks.size and last.packets.start == old last.packets.start + result
  claim last.packets.end == old last.packets.end and last.next_number == old last.next_number
  claim last.lowest() >= (old last).lowest()
  claim @next_at == idle or last.packets.size() > 0
  claim every index in 0..result {
    (old last).lowest() <= acks[index].number < last.lowest()
      and every earlier in 0..index { acks[earlier].number < acks[index].number }
  }

  delivered = last.packets
  first = delivered.start
  most = min(acks.size, delivered.size())
  var rng = @rng, at = @next_at, count: Size = 0, packet = delivered.at(first)
  while count < most and at < end {
    invariant packet == delivered.at(first + count)
    invariant every index in 0..count { acks[index].number == delivered.at(first + index).number }

    acks[count] = Ack {
      number: packet.number,
      at,
      unhindered_at: packet.arrives_at + @return_delay,
    }

    count += 1
    if first + count == delivered.end { break }
    packet = delivered.at(first + count)
    at = @arrival(packet.arrives_at, at, edit rng)
  }

  last.remove_before(first + count)
  (@rng, @last_at, @next_at) = (rng, at, if last.packets.size() == 0 { idle } else { at })
  count
}

simd fn add_sent(
  sender: Sender,
  first: Int,
  start: Time,
  size: PacketSize,
  edit batch: List<Offer>,
) {
  proved require sender.oldest() <= first <= sender.sent_count()
  claim batch.size == old batch.size + sender.sent_count() - first

  known = batch.size
  batch.grow_by(sender.sent_count() - first, 0)
  for index, edit offer in batch[known..] {
    offer = offers.pack(sender.sent_at(first + index) - start, size)
  }
}

// Takes a link's answers to the oldest offers that it hadn't answered. Returns the hop whose next
// event they may have brought forward.
pub inline fn Flow.take_answers(
  edit self,
  hop: Size,
  answers: [Int],
  reading: Time,
  edit scratch: Scratch,
) -> Size {
  require hop < @hops.size
  proved require if hop < @hops.size { answers.size <= @unanswered(hop) }
  claim @awaits_more(old self, hop, -answers.size)

  // It counts these drops, and no others but those of its local links that follow.
  claim @dropped >= old @dropped + dropped_in(answers)
  claim if hop + 1 == @hops.size or not (old self).is_local(hop + 1) {
    @dropped == old @dropped + dropped_in(answers)
  }

  @note_answers(hop, answers)
  next = @cross_local_links(hop + 1, reading, edit scratch)
  if next == @hops.size or @is_all_answered() { @first_station } else { next }
}

fn Flow.note_answers(edit self, hop: Size, answers: [Int]) {
  require hop < @hops.size
  proved require if hop < @hops.size { answers.size <= @unanswered(hop) }
  claim @awaits_more(old self, hop, -answers.size)
  claim @dropped == old @dropped + dropped_in(answers)

  if hop == 0 {
    @dropped += @hops[0].take_sent(answers, @answered)
    @answered += answers.size
  } else {
    @dropped_late += @hops[hop - 1].dropped_below(@metered.sent, answers)
    @dropped += @hops[hop].take_from(answers, edit @hops[hop - 1])
  }

  if hop + 1 < @hops.size { return }

  delivered = @hops[hop].packets
  if @receiver.next_at == idle and delivered.size() > 0 {
    var rng = @receiver.rng
    @receiver.next_at =
      @receiver.arrival(delivered.at(delivered.start).arrives_at, @receiver.last_at, edit rng)
    @receiver.rng = rng
  }
}

// Counts the packets that were delivered before `now`, whether or not they've been acknowledged.
fn Flow.count_deliveries(edit self, now: Time) {
  claim @has_only_sent(old self) and @sender.sent_count() == old @sender.sent_count()
  claim @last_hop().holds_same_as((old self).last_hop())

  edit last = @hops[@hops.size - 1]
  if @deliveries.count <= last.packets.start {
    @deliveries = Deliveries {
      count: last.packets.start,
      total_time: @sender.total_rtt - i128(@receiver.return_delay) * last.packets.start,
    }
  }

  while last.pass(now) is some(packet) {
    if packet.arrives_at < @stop {
      @deliveries.count += 1
      @deliveries.total_time += packet.arrives_at - @sender.sent_at(packet.number)
    }
  }
}

// Returns what was counted since the last call. Every offer before `now` has to have been answered.
pub fn Flow.read_meter(edit self, now: Time) -> FlowMeter {
  claim @awaits_same(old self)

  if now <= @start { return FlowMeter {} }

  if not @is_retired { @count_deliveries(now) }
  crossing_time = @hops.sum(hop => i128(hop.crossing_time))
  total = FlowMeter {
    sent: @sender.sent_count(),
    dropped: @dropped,
    dropped_of_sent: @dropped - @dropped_late,
    delivered: @deliveries.count,
    total_wait: @deliveries.total_time - crossing_time * @deliveries.count,
    window: @sender.window(),
  }

  total.since(replace(edit @metered, total))
}

// Adds the bytes that its links carried since the last call to their meters, and reads its local
// links'. Its meter has to have just been read.
pub fn Flow.read_link_meters(edit self, edit links: [LinkMeter]) {
  claim @awaits_same(old self)

  for edit hop in @hops {
    if edit hop.local_link is some(local) { local.read_meter(edit links[hop.link]) }
    links[hop.link].carried_bytes += (hop.passed - hop.metered) * @packet_size
    hop.metered = hop.passed
  }
}

// Adds where its bytes are. Its meter has to have been read at `now`.
pub fn Flow.add_to_ledger(self, now: Time, edit ledger: Ledger) {
  proved require @awaits_nothing()
  claim ledger.sent == old ledger.sent + @sent_bytes()
  claim ledger.missing() == (old ledger).missing()

  ledger.sent += @sender.sent_count() * @packet_size
  ledger.dropped += @dropped * @packet_size
  ledger.delivered += @hops[@hops.size - 1].passed * @packet_size
  spec before = ledger
  for index, hop in @hops {
    invariant ledger.missing()
      == before.missing() - @hops[..index].sum(done => on_the_way(done)) * @packet_size

    hop.add_to_ledger(now, @packet_size, edit ledger)
  }

  proof adds_up(self)
}

pub spec fn Flow.sent_bytes(self) -> Int { @sender.sent_count() * @packet_size }

// Whether the packets that were sent equal those delivered, dropped, queued or in transit.
pub spec fn Flow.is_balanced(self) -> Bool {
  @sender.sent_count() == @last_hop().passed + @dropped + @hops.sum(hop => on_the_way(hop))
}

pub proof fn adds_up(flow: Flow) {
  require flow.awaits_nothing()
  claim flow.is_balanced()

  last = flow.hops.size - 1
  prove every index in 0..last { held_by(flow.hops[index]) == on_the_way(flow.hops[index]) } by {
    prove flow.unanswered(index + 1) == 0
  }

  sum_same(flow.hops[..last], hop => held_by(hop), hop => on_the_way(hop))
}

spec fn on_the_way(hop: Hop) -> Int { hop.packets.end - hop.passed }

pub fn Flow.hop_count(self) -> Size { @hops.size }
