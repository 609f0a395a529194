// A one-way link, behind a first-in, first-out queue that drops what it has no room for.
//
// Nothing can overtake in such a queue, so a packet's whole timetable is known as it joins. A link
// therefore answers each packet at once, with when it will reach the far end, and holds none
// itself.
import random { Rng }
import ./meters { LinkMeter }
import ./offers { Offer }
import ./scenario { LinkSpec }
import ./units { Chance, PacketSize, QueueSize, Rate, Time }

// The answer for a packet that's dropped. Any other is a time, which is above zero.
pub const dropped = 0

// Gives packets their turns to be sent, and counts their waits.
type Turns {
  free_at: Int = 0,  // When the last packet that was accepted will have been sent.
  accepted: Int = 0,
  total_wait: i128 = 0,
  max_wait: Int = 0,
}

// Returns whether the packet is accepted. A full queue's drops can't be predicted, so this is
// written without a branch.
inline fn Turns.give(edit self, now: Int, sending_time: Int, longest_wait: Int) -> Bool {
  // Packets are sent one after another, each in a turn of its own, and none waits too long.
  claim result == (max(old @free_at - now, 0) <= longest_wait)
  claim @free_at == if result { max(old @free_at, now) + sending_time } else { old @free_at }

  starts_at = max(@free_at, now)
  wait = starts_at - now
  is_accepted = wait <= longest_wait
  ends_at = starts_at + sending_time
  counted_wait = wait & -Int(is_accepted)
  @free_at = if is_accepted { ends_at } else { @free_at }
  @accepted += Int(is_accepted)
  @total_wait += u64(counted_wait)
  @max_wait = max(@max_wait, counted_wait)
  is_accepted
}

// If all of a link's packets have one size, then the wait alone says how many are queued.
data EvenQueue { sending_time: Time, longest_wait: Int }

fn EvenQueue.new(size: PacketSize, rate: Rate, capacity: QueueSize) -> EvenQueue {
  // A packet may wait only as long as it takes to send a queue that's within its size.
  claim result.sending_time == units.sending_time(size, rate)
  claim result.longest_wait / result.sending_time * size <= capacity
  claim result.longest_wait % result.sending_time == 0

  sending_time = units.sending_time(size, rate)
  EvenQueue { sending_time, longest_wait: capacity / size * sending_time }
}

data Waiting { starts_at: Int, size: PacketSize }

// With several sizes, the queue has to list them.
type MixedQueue { capacity: QueueSize, packets: Deque<Waiting> = Deque(), bytes: Int = 0 }
  claim @bytes == @packets.stand_in().sum(packet => packet.size)
  claim @bytes <= @capacity

// Returns false if there's no room for a packet that has to wait until `starts_at`.
fn MixedQueue.join(edit self, now: Int, starts_at: Int, size: PacketSize) -> Bool {
  while @packets.first() is some(first) and first.starts_at <= now {
    @bytes -= first.size
    @packets.pop_front()
  }

  if @bytes + size > @capacity { return false }
  @packets.push_back(Waiting { starts_at, size })
  @bytes += size
  true
}

type Queue = even(EvenQueue) | mixed(MixedQueue)

pub type Link {
  rate: Rate,
  delay: Time,
  loss: Chance,  // Of losing a packet as it comes to the link, whatever the queue holds.
  rng: Rng,
  queue: Queue,
  turns: Turns = Turns {},
  offered: Int = 0,
}

// `sole_size` is the size of all the packets that it will be offered, if they have just one.
pub fn Link.new(plan: LinkSpec, rng: Rng, sole_size: PacketSize?) -> Link {
  queue: Queue = match sole_size {
    some(size) => :even(EvenQueue(size, plan.rate, plan.queue))
    none => :mixed(MixedQueue { capacity: plan.queue })
  }

  Link { rate: plan.rate, delay: plan.delay, loss: plan.loss, rng, queue }
}

// No packet that it's offered from now on will start to be sent before this.
pub fn Link.free_at(self) -> Int { @turns.free_at }

// Replaces each offer with its answer. `keys` gives their order, and `start` is their window's.
pub simd fn Link.answer(edit self, start: Time, keys: [Int], edit batch: [Offer]) {
  require keys.size == batch.size

  count = batch.size
  @serve(start, edit batch, turn => offers.position_of(keys[turn], count))
}

// The same, for offers that are in order already.
pub simd fn Link.answer_in_order(edit self, start: Time, edit batch: [Offer]) {
  @serve(start, edit batch, turn => turn)
}

inline fn Link.serve(edit self, start: Time, edit batch: [Offer], position: fn(Int) -> Int) {
  @offered += batch.size
  var turns = @turns
  (delay, loss) = (@delay, @loss)
  match edit @queue {
    :even(queue) => {
      (sending_time, longest_wait) = (queue.sending_time, queue.longest_wait)

      // The usual case has a loop of its own, which needs no registers for random numbers.
      if loss == 0 {
        for turn in 0..batch.size {
          turns.answer(start, sending_time, longest_wait, delay, edit batch[position(turn)])
        }
      } else {
        for turn in 0..batch.size {
          limit = if is_lost(loss, edit @rng) { -1 } else { longest_wait }
          turns.answer(start, sending_time, limit, delay, edit batch[position(turn)])
        }
      }
    }
    :mixed(queue) => for turn in 0..batch.size {
      edit offer = batch[position(turn)]
      (now, size) = (start + offers.time_of(offer), offers.size_of(offer))
      has_room = not is_lost(loss, edit @rng)
        and (turns.free_at <= now or queue.join(now, turns.free_at, size))
      limit = if has_room { Int.max_value() } else { -1 }
      turns.answer(start, units.sending_time(size, @rate), limit, delay, edit offer)
    }
  }

  @turns = turns
}

inline fn Turns.answer(
  edit self,
  start: Time,
  sending_time: Time,
  longest_wait: Int,
  delay: Time,
  edit offer: Offer,
) {
  is_accepted = @give(start + offers.time_of(offer), sending_time, longest_wait)
  offer = (@free_at + delay) & -Int(is_accepted)
}

inline fn is_lost(loss: Chance, edit rng: Rng) -> Bool {
  loss > 0 and rng.below(units.certain) < loss
}

// Moves what it has counted since the last call to a meter. The bytes carried are the flows' to
// count.
pub fn Link.read_meter(edit self, edit meter: LinkMeter) {
  meter.accepted = @turns.accepted
  meter.dropped = @offered - @turns.accepted
  meter.total_wait = @turns.total_wait
  meter.max_wait = @turns.max_wait
  (@turns, @offered) = (Turns { free_at: @turns.free_at }, 0)
}
