// The packets that one flow has at one link of its path.
import ./link { Link, dropped }
import ./meters { Ledger }
import ./offers { Offer }
import ./ring { Ring }
import ./units { Instant, PacketSize }

// A packet that a link has accepted, and when it reaches the far end.
pub data Packet { number: Size, arrives_at: Instant }

// A packet stays here until the next link has answered it, or on the last link, until its
// acknowledgment is back.
pub type Hop {
  pub link: Size,
  pub local_link: Box<Link>?,  // The link itself, if the flow runs it.
  pub crossing_time: Int,      // From when a packet starts to be sent until it arrives.
  pub readonly packets: Ring<Packet> = Ring(),
  pub readonly passed: Int = 0,  // How many are known to have arrived.
  pub metered: Int = 0,          // How many of those the link's meter has had.

  // Every packet that's still to come has this number or a higher one.
  pub readonly next_number: ProofOnly<Int> = proof_only(0),
}
  claim @packets.start <= @passed <= @packets.end
  claim is_in_order(@packets, @next_number)

spec fn is_in_order(packets: Ring<Packet>, next_number: Int) -> Bool {
  every position in packets.start..packets.end {
    packets.at(position).number < next_number and every earlier in packets.start..position {
      packets.at(earlier).number < packets.at(position).number
    }
  }
}

// The lowest number of a packet that's here or still to come.
pub spec fn Hop.lowest(self) -> Int { @lowest_from(@packets.start) }

pub spec fn Hop.lowest_from(self, position: Int) -> Int {
  if @packets.start <= position < @packets.end {
    @packets.at(position).number
  } else {
    @next_number
  }
}

// Whether it has the same packets as `other`, though more may be known to have arrived.
pub spec fn Hop.holds_same_as(self, other: Hop) -> Bool {
  identical(@packets, other.packets) and @next_number == other.next_number
}

pub fn Hop.new(link: Size, take local_link: Box<Link>?, crossing_time: Int) -> Hop {
  claim result.packets.end == 0 and result.next_number == 0

  Hop { link, local_link, crossing_time }
}

// Returns the next packet that isn't yet known to have arrived.
pub inline fn Hop.next(self) -> Packet? {
  if @passed < @packets.end { @packets.at(@passed) } else { none }
}

// When the last packet that's here reaches the far end.
pub inline fn Hop.last_arrival(self) -> Int? {
  if @packets.size() > 0 { @packets.at(@packets.end - 1).arrives_at } else { none }
}

// Notes that the next packet has arrived, and returns it, if that's before `end`.
pub inline fn Hop.pass(edit self, end: Int) -> Packet? {
  claim @holds_same_as(old self) and @passed == old @passed + Int(result is not none)
  claim if result is some(packet) { @lowest() <= packet.number < @next_number }

  packet = try @next()
  if packet.arrives_at >= end { return none }
  @passed += 1
  packet
}

// Adds an offer to the next link for each packet that arrives from `start` up to `end`.
pub inline fn Hop.offer(
  edit self,
  start: Int,
  end: Int,
  size: PacketSize,
  edit batch: List<Offer>,
) {
  claim @holds_same_as(old self) and @passed >= old @passed
  claim batch.size - old batch.size == @passed - old @passed

  var passed = @passed
  while passed < @packets.end and @packets.at(passed).arrives_at < end {
    batch.push(offers.pack(@packets.at(passed).arrives_at - start, size))
    passed += 1
  }

  @passed = passed
}

pub inline fn Hop.remove_before(edit self, position: Int) {
  proved require @packets.start <= position <= @packets.end
  claim @packets.start == position and @packets.end == old @packets.end
  claim @passed == max(old @passed, position) and @next_number == old @next_number
  claim @lowest() == (old self).lowest_from(position) >= (old self).lowest()

  @packets.remove_before(position)
  @passed = max(@passed, position)
}

// For a flow that has stopped for good, and whose packets have all arrived or been dropped.
pub fn Hop.release(edit self, sent_count: Int) {
  claim @packets.start == @packets.end == old @packets.end and @next_number == sent_count

  @packets.release()
  (@passed, @next_number) = (@packets.end, proof_only(sent_count))
}

// Takes the link's answers to packets from the sender, which are numbered from `first`. Returns how
// many were dropped.
pub inline fn Hop.take_sent(edit self, answers: [Int], first: Size) -> Int {
  proved require @next_number <= first
  claim result == dropped_in(answers) and @has_gained(old self, answers.size - result)
  claim @next_number == first + answers.size

  @make_room(answers.size)
  end_before = @packets.end
  for index, answer in answers {
    invariant @has_gained(old self, index - dropped_in(answers[..index]))

    @take_answer(first + index, answer)
  }

  @next_number = proof_only(first + answers.size)
  answers.size - (@packets.end - end_before)
}

// The same, for the oldest packets that have arrived from the link before.
pub fn Hop.take_from(edit self, answers: [Int], edit from: Hop) -> Int {
  proved require @next_number <= from.lowest() and answers.size <= from.passed - from.packets.start
  claim result == dropped_in(answers) and @has_gained(old self, answers.size - result)
  claim from.packets.start == old from.packets.start + answers.size
  claim from.packets.end == old from.packets.end and from.passed == old from.passed
  claim @next_number == from.lowest() >= (old from).lowest()
  claim from.next_number == old from.next_number

  @make_room(answers.size)
  (first, end_before) = (from.packets.start, @packets.end)
  for index, answer in answers {
    invariant @next_number <= from.lowest_from(first + index)
      and @has_room_for(answers.size - index)
    invariant @has_gained(old self, index - dropped_in(answers[..index]))

    @take_answer(from.packets.at(first + index).number, answer)
  }

  from.remove_before(first + answers.size)
  @next_number = proof_only(from.lowest())
  answers.size - (@packets.end - end_before)
}

// How many packets below a certain number the next link dropped, by its answers to the oldest here.
pub fn Hop.dropped_below(self, number: Int, answers: [Int]) -> Int {
  proved require answers.size <= @packets.size()

  var count = 0
  for index, answer in answers {
    if @packets.at(@packets.start + index).number >= number { break }
    count += Int(answer == dropped)
  }

  count
}

inline fn Hop.make_room(edit self, more: Size) {
  claim @has_gained(old self, 0) and @next_number == old @next_number and @has_room_for(more)

  @packets.trim(more)
  @packets.make_room(more, Packet { number: 0, arrives_at: 0 })
}

spec fn Hop.has_room_for(self, more: Int) -> Bool { @packets.size() + more <= @packets.capacity() }

inline fn Hop.take_answer(edit self, number: Size, answer: Int) {
  proved require @next_number <= number and @has_room_for(1)
  claim @has_gained(old self, Int(answer != dropped)) and @next_number == number + 1
  claim @packets.capacity() == (old @packets).capacity()

  @packets.push_if(answer != dropped, Packet { number, arrives_at: answer })
  @next_number = proof_only(number + 1)
}

pub spec fn dropped_in(answers: [Int]) -> Int { answers.count(answer => answer == dropped) }

// Whether it has the packets that it had `before`, and so many more.
pub spec fn Hop.has_gained(self, before: Hop, count: Int) -> Bool {
  count >= 0
    and @packets.start == before.packets.start
    and @packets.end == before.packets.end + count
    and @passed == before.passed
    and @lowest() >= before.lowest()
}

// Adds the packets that have yet to arrive, by looking at each.
pub fn Hop.add_to_ledger(self, now: Int, size: PacketSize, edit ledger: Ledger) {
  claim ledger.sent == old ledger.sent
  claim ledger.missing() == (old ledger).missing() - (@packets.end - @passed) * size

  for position in @passed..@packets.end {
    if @packets.at(position).arrives_at - @crossing_time > now {
      ledger.queued += size
    } else {
      ledger.in_transit += size
    }
  }
}
