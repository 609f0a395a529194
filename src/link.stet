// A one-way link, behind a first-in, first-out queue that drops what it has no room for.
//
// Nothing can overtake in such a queue, so a packet's whole timetable is known as it joins. A link
// therefore answers each packet at once, with when it will reach the far end, and holds none
// itself.
part link_proofs

import random { Rng }
import ./meters { LinkMeter }
import ./offers { Offer }
import ./scenario { LinkSpec }
import ./timetable { Passage, Terms, is_lawful, is_sending_time, latest, waiting }
import ./units { Chance, PacketSize, QueueSize, Rate, Time }

// The answer for a packet that's dropped. Any other is a time, which is above zero.
pub const dropped = 0

// Gives packets their turns to be sent, and counts their waits.
type Turns {
  free_at: Int = 0,  // When the last packet that was accepted will have been sent.
  accepted: Int = 0,
  total_wait: i128 = 0,
  max_wait: Int = 0,
  terms: ProofOnly<Terms>,
  history: ProofOnly<List<Passage>> = proof_only([]),
}

// Returns whether the packet is accepted. A full queue's drops can't be predicted, so this is
// written without a branch.
inline fn Turns.give(edit self, now: Int, sending_time: Int, longest_wait: Int) -> Bool {
  // Packets are sent one after another, each in a turn of its own, and none waits too long.
  claim result == (max(old @free_at - now, 0) <= longest_wait)
  claim @free_at == if result { max(old @free_at, now) + sending_time } else { old @free_at }

  starts_at = max(@free_at, now)
  wait = starts_at - now
  is_accepted = wait <= longest_wait
  ends_at = starts_at + sending_time
  counted_wait = wait & -Int(is_accepted)
  @free_at = if is_accepted { ends_at } else { @free_at }
  @accepted += Int(is_accepted)
  @total_wait += u64(counted_wait)
  @max_wait = max(@max_wait, counted_wait)
  is_accepted
}

// If all of a link's packets have one size, then the wait alone says how many are queued.
data EvenQueue { size: PacketSize, sending_time: Time, longest_wait: Int }

fn EvenQueue.new(size: PacketSize, rate: Rate, capacity: QueueSize) -> EvenQueue {
  // A packet may wait only as long as it takes to send a queue that's within its size.
  claim result.sending_time == units.sending_time(size, rate)
  claim result.longest_wait / result.sending_time * size <= capacity
  claim result.longest_wait % result.sending_time == 0
  claim result.size == size and result.suits(Terms { rate, capacity, is_lossy: false })

  sending_time = units.sending_time(size, rate)
  EvenQueue { size, sending_time, longest_wait: capacity / size * sending_time }
}

data Waiting { starts_at: Int, size: PacketSize }

// With several sizes, the queue has to list them.
type MixedQueue { capacity: QueueSize, packets: Deque<Waiting> = Deque(), bytes: Int = 0 }
  claim @bytes == @packets.items().sum(packet => packet.size)
  claim @bytes <= @capacity
  claim every index, packet in @packets.items() {
    every earlier in 0..index { @packets.items()[earlier].starts_at <= packet.starts_at }
  }

// Returns false if there's no room for a packet that has to wait until `starts_at`.
fn MixedQueue.join(edit self, now: Int, starts_at: Int, size: PacketSize) -> Bool {
  proved require @starts_by(starts_at)
  claim @starts_by(starts_at) and @capacity == old @capacity
  claim result == (bytes_after((old @packets).items(), now) + size <= @capacity)
  claim every time: Int {
    if time >= now {
      bytes_after(@packets.items(), time)
        == bytes_after((old @packets).items(), time)
          + if result and time < starts_at { size } else { 0 }
    }
  }

  while @packets.first() is some(first) and first.starts_at <= now {
    invariant every time: Int {
      if time >= now {
        bytes_after(@packets.items(), time) == bytes_after((old @packets).items(), time)
      }
    }

    @bytes -= first.size
    @packets.pop_front()
  }

  if @bytes + size > @capacity { return false }
  @packets.push_back(Waiting { starts_at, size })
  @bytes += size
  true
}

type Queue = even(EvenQueue) | mixed(MixedQueue)

pub type Link {
  rate: Rate,
  delay: Time,
  loss: Chance,  // Of losing a packet as it comes to the link, whatever the queue holds.
  rng: Rng,
  queue: Queue,
  turns: Turns,
  offered: Int = 0,
}
  // It sends no faster than its rate, queues no more than its size, and drops only what it must.
  claim is_lawful(@history(), @terms())
  claim @terms().rate == @rate and @terms().is_lossy == (@loss > 0)
  claim match @queue {
    :even(queue) => queue.follows(@turns)
    :mixed(queue) => queue.follows(@turns)
  }

  claim every method {
    @terms() == (old self).terms() and (old self).history().is_prefix_of(@history())
  }

pub spec fn Link.terms(self) -> Terms { @turns.terms }
pub spec fn Link.history(self) -> [Passage] { @turns.history }

// A link that was made for one size takes every packet to have that size.
pub spec fn Link.size_of(self, offer: Offer) -> Int {
  if @queue is :even(queue) { queue.size } else { offers.size_of(offer) }
}

// Whether its history has gained these offers, each once and in this order, with these answers.
pub spec fn Link.has_answered(
  self,
  before: Link,
  start: Int,
  batch: [Offer],
  answers: [Int],
  order: [Int],
) -> Bool {
  Call { before, start, batch, order }.has_reached(batch.size, @turns, answers)
}

// `sole_size` is the size of all the packets that it will be offered, if they have just one.
pub fn Link.new(plan: LinkSpec, rng: Rng, sole_size: PacketSize?) -> Link {
  claim result.terms() == terms_of(plan) and result.history().size == 0
  claim every offer: Offer {
    result.size_of(offer) == (sole_size else offers.size_of(offer))
  }

  queue: Queue = match sole_size {
    some(size) => :even(EvenQueue(size, plan.rate, plan.queue))
    none => :mixed(MixedQueue { capacity: plan.queue })
  }

  turns = Turns { terms: proof_only(terms_of(plan)) }
  Link { rate: plan.rate, delay: plan.delay, loss: plan.loss, rng, queue, turns }
}

pub spec fn terms_of(plan: LinkSpec) -> Terms {
  Terms { rate: plan.rate, capacity: plan.queue, is_lossy: plan.loss > 0 }
}

// No packet that it's offered from now on will start to be sent before this.
pub fn Link.free_at(self) -> Int { @turns.free_at }

// Replaces each offer with its answer. `keys` gives their order, and `start` is their epoch's.
pub simd fn Link.answer(edit self, start: Time, keys: [Int], edit batch: [Offer]) {
  require keys.size == batch.size
  spec order = offers.order_of(keys)
  proved require offers.is_shuffle(order, batch.size) and every turn in 1..order.size {
    offers.time_of(batch[order[turn - 1]]) <= offers.time_of(batch[order[turn]])
  }

  claim @has_answered(old self, start, old batch, batch, order)

  count = batch.size
  @serve(start, edit batch, proof_only(order), turn => offers.position_of(keys[turn], count))
}

// The same, for offers that are in order already.
pub simd fn Link.answer_in_order(edit self, start: Time, edit batch: [Offer]) {
  claim @has_answered(old self, start, old batch, batch, range_list(0, batch.size))

  spec order = range_list(0, batch.size)
  @serve(start, edit batch, proof_only(order), turn => turn)
}

inline fn Link.serve(
  edit self,
  start: Time,
  edit batch: [Offer],
  order: ProofOnly<List<Int>>,
  position: fn(Int) -> Int,
) {
  proved require offers.is_shuffle(order, batch.size)
  proved require every turn, at in order { position(turn) == at }
  claim @has_answered(old self, start, old batch, batch, order)

  spec call = Call { before: self, start, batch, order }
  @offered += batch.size
  var turns = @turns
  (delay, loss) = (@delay, @loss)
  match edit @queue {
    :even(queue) => {
      even = copy queue

      // The usual case has a loop of its own, which needs no registers for random numbers.
      if loss == 0 {
        for turn in 0..batch.size {
          invariant even.follows(turns) and call.has_reached(turn, turns, batch)

          even.answer(start, false, delay, edit turns, edit batch[position(turn)])
        }
      } else {
        for turn in 0..batch.size {
          invariant even.follows(turns) and call.has_reached(turn, turns, batch)

          is_unlucky = is_lost(loss, edit @rng)
          even.answer(start, is_unlucky, delay, edit turns, edit batch[position(turn)])
        }
      }
    }
    :mixed(queue) => for turn in 0..batch.size {
      invariant queue.follows(turns) and call.has_reached(turn, turns, batch)

      is_unlucky = is_lost(loss, edit @rng)
      queue.answer(start, is_unlucky, delay, @rate, edit turns, edit batch[position(turn)])
    }
  }

  @turns = turns
}

inline fn EvenQueue.answer(
  self,
  start: Time,
  is_unlucky: Bool,
  delay: Time,
  edit turns: Turns,
  edit offer: Offer,
) {
  proved require @follows(turns) and (turns.terms.is_lossy or not is_unlucky)
  claim @follows(turns)
  claim turns.has_noted(old turns, start + offers.time_of(old offer), @size, offer, delay)

  limit = if is_unlucky { -1 } else { @longest_wait }
  offer = turns.answer(start + offers.time_of(offer), @size, @sending_time, limit, delay)
  proof even_queue_keeps_up(self, old turns, turns, turns.history[turns.history.size - 1])
}

inline fn MixedQueue.answer(
  edit self,
  start: Time,
  is_unlucky: Bool,
  delay: Time,
  rate: Rate,
  edit turns: Turns,
  edit offer: Offer,
) {
  proved require @follows(turns) and (turns.terms.is_lossy or not is_unlucky)
  proved require turns.terms.rate == rate
  claim @follows(turns)
  claim turns.has_noted(
    old turns,
    start + offers.time_of(old offer),
    offers.size_of(old offer),
    offer,
    delay,
  )

  (now, size) = (start + offers.time_of(offer), offers.size_of(offer))
  has_room = not is_unlucky and (turns.free_at <= now or @join(now, turns.free_at, size))
  limit = if has_room { Int.max_value() } else { -1 }
  offer = turns.answer(now, size, units.sending_time(size, rate), limit, delay)
  proof {
    (before, next) = (old turns.history, turns.history[turns.history.size - 1])
    since = max(latest(before), now)
    timetable.after_one_more(before, next, turns.terms)
    prove next.is_accepted == has_room

    prove waiting(before + [next], since) <= @capacity
    prove waiting(before, since) == bytes_after((old @packets).items(), since)
    prove timetable.may_follow(before, next, turns.terms)
  }
}

// Returns the answer to one offer.
inline fn Turns.answer(
  edit self,
  now: Int,
  size: Int,
  sending_time: Time,
  longest_wait: Int,
  delay: Time,
) -> Int {
  proved require @free_at >= 0 and sending_time > 0
  claim (result != dropped) == (max(old @free_at - now, 0) <= longest_wait)
  claim @free_at
    == if result == dropped { old @free_at } else { max(old @free_at, now) + sending_time }
  claim @has_noted(old self, now, size, result, delay)

  spec starts_at = max(@free_at, now)
  is_accepted = @give(now, sending_time, longest_wait)
  spec passage = Passage { came_at: now, size, is_accepted, starts_at, ends_at: @free_at }
  @history = proof_only(@history + [passage])
  (@free_at + delay) & -Int(is_accepted)
}

inline fn is_lost(loss: Chance, edit rng: Rng) -> Bool {
  loss > 0 and rng.below(units.certain) < loss
}

// Moves what it has counted since the last call to a meter. The bytes carried are the flows' to
// count.
pub fn Link.read_meter(edit self, edit meter: LinkMeter) {
  meter.accepted = @turns.accepted
  meter.dropped = @offered - @turns.accepted
  meter.total_wait = @turns.total_wait
  meter.max_wait = @turns.max_wait
  (@turns, @offered) = (Turns { ..@turns, accepted: 0, total_wait: 0, max_wait: 0 }, 0)
}
