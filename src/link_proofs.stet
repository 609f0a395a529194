// What ties a link's queue and its answers to its history, and the lemmas for that.
part of link

// One call's offers, and the order in which they're to be answered.
spec data Call { before: Link, start: Int, batch: List<Int>, order: List<Int> }

// Whether so many of the offers have been answered, and added to the history with their answers.
spec fn Call.has_reached(self, count: Int, turns: Turns, answers: [Int]) -> Bool {
  known = @before.history().size
  if not (0 <= count == turns.history.size - known and answers.size == @batch.size) { return false }
  turns.terms == @before.terms()
    and @before.history().is_prefix_of(turns.history)
    and offers.is_shuffle(@order, answers.size)
    and every turn, at in @order {
      (now, size) = (@start + offers.time_of(@batch[at]), @before.size_of(@batch[at]))
      if turn < count {
        records(turns.history[known + turn], now, size, answers[at], @before.delay)
      } else {
        answers[at] == @batch[at]
      }
    }
}

spec fn records(passage: Passage, now: Int, size: Int, answer: Int, delay: Int) -> Bool {
  passage.came_at == now
    and passage.size == size
    and passage.is_accepted == (answer != dropped)
    and (answer == dropped or answer == passage.ends_at + delay)
}

// Whether the history has gained just this one packet.
spec fn Turns.has_noted(self, before: Turns, now: Int, size: Int, answer: Int, delay: Int) -> Bool {
  last = @history.last() else return false
  @terms == before.terms
    and @history == before.history + [last]
    and records(last, now, size, answer, delay)
    and last.starts_at == max(now, before.free_at)
    and last.ends_at == @free_at
}

// Whether the history keeps the rules, and the queue knows how many bytes it has waiting from now
// on.
spec fn EvenQueue.follows(self, turns: Turns) -> Bool {
  (free_at, history, terms) = (turns.free_at, turns.history, turns.terms)
  is_lawful(history, terms)
    and 0 <= free_at == timetable.free_at(history)
    and @suits(terms)
    and every time: Int {
      if time >= latest(history) {
        waiting(history, time) == count_waiting(free_at - time, @sending_time) * @size
      }
    }
}

spec fn MixedQueue.follows(self, turns: Turns) -> Bool {
  (free_at, history, terms) = (turns.free_at, turns.history, turns.terms)
  is_lawful(history, terms)
    and 0 <= free_at == timetable.free_at(history)
    and @capacity == terms.capacity
    and @starts_by(free_at)
    and every time: Int {
      if time >= latest(history) {
        waiting(history, time) == bytes_after(@packets.items(), time)
      }
    }
}

spec fn EvenQueue.suits(self, terms: Terms) -> Bool {
  terms.capacity >= 0
    and is_sending_time(@sending_time, @size, terms.rate)
    and @longest_wait == terms.capacity / @size * @sending_time
}

// How many packets are waiting, when the link will be busy for so much longer.
spec fn count_waiting(backlog: Int, sending_time: Int) -> Int {
  if backlog > 0 and sending_time > 0 { (backlog - 1) / sending_time } else { 0 }
}

spec fn bytes_after(packets: [Waiting], time: Int) -> Int {
  claim 0 <= result <= packets.sum(packet => packet.size)

  packets.sum(packet => if time < packet.starts_at { packet.size } else { 0 })
}

spec fn MixedQueue.starts_by(self, time: Int) -> Bool {
  every packet in @packets.items() { packet.starts_at <= time }
}

proof fn even_queue_keeps_up(queue: EvenQueue, before: Turns, after: Turns, next: Passage) {
  require queue.follows(before), after.terms == before.terms
  require after.history == before.history + [next], after.free_at == next.ends_at
  require next.size == queue.size, next.starts_at == max(next.came_at, before.free_at)
  require if next.is_accepted {
    before.free_at - next.came_at <= queue.longest_wait
      and next.ends_at == next.starts_at + queue.sending_time
  } else {
    (before.terms.is_lossy or before.free_at - next.came_at > queue.longest_wait)
      and next.ends_at == before.free_at
  }

  claim queue.follows(after)

  timetable.after_one_more(before.history, next, before.terms)
  (now, each_takes) = (max(latest(before.history), next.came_at), queue.sending_time)
  fits_if_the_wait_is_short(before.free_at - now, each_takes, queue.size, before.terms.capacity)
  prove every time: Int {
    if time >= now {
      waiting(after.history, time) == count_waiting(next.ends_at - time, each_takes) * queue.size
    }
  } by {
    one_more_waits(before.free_at - time, each_takes)
  }
}

proof fn one_more_waits(backlog: Int, sending_time: Int) {
  require sending_time > 0
  claim count_waiting(backlog + sending_time, sending_time)
    == count_waiting(backlog, sending_time) + Int(backlog > 0)
}

proof fn fits_if_the_wait_is_short(wait: Int, sending_time: Int, size: Int, capacity: Int) {
  require sending_time > 0, size > 0, capacity >= 0
  claim if wait > 0 {
    (wait <= capacity / size * sending_time)
      == (count_waiting(wait, sending_time) * size + size <= capacity)
  }
}
