// The rules of a link, for proofs. They're about the list of all the packets that it was offered.
import ./units { second }

type Picoseconds = Int where Int.min_value() <= it <= Int.max_value()

pub spec data Terms { rate: Int, capacity: Int, is_lossy: Bool }

// A packet that's accepted waits from `came_at`, and is sent from `starts_at` up to `ends_at`.
pub spec data Passage {
  came_at: Picoseconds,
  size: Int,
  is_accepted: Bool,
  starts_at: Int,
  ends_at: Int,
}

pub spec fn is_lawful(history: [Passage], terms: Terms) -> Bool {
  last = history.last() else return true
  before = history[..history.size - 1]
  is_lawful(before, terms) and may_follow(before, last, terms)
}

// A packet is sent as soon as the link is free, at its rate, and only waits if it fits in the
// queue. One that comes in order is only dropped for lack of room, or at random.
pub spec fn may_follow(before: [Passage], next: Passage, terms: Terms) -> Bool {
  queued = waiting(before, max(latest(before), next.came_at))
  must_wait = free_at(before) > next.came_at
  if not next.is_accepted {
    is_full = must_wait and queued + next.size > terms.capacity
    return is_full or terms.is_lossy or next.came_at < latest(before)
  }

  next.size > 0
    and next.starts_at == max(next.came_at, free_at(before))
    and is_sending_time(next.ends_at - next.starts_at, next.size, terms.rate)
    and waiting(before + [next], max(latest(before), next.came_at)) <= terms.capacity
}

pub spec fn is_sending_time(time: Int, size: Int, rate: Int) -> Bool {
  time > 0 and (time - 1) * rate < size * 8 * second <= time * rate
}

// When the last packet that was accepted will have been sent.
pub spec fn free_at(history: [Passage]) -> Int {
  last = history.last() else return 0
  if last.is_accepted { last.ends_at } else { free_at(history[..history.size - 1]) }
}

// The latest time at which a packet has come.
pub spec fn latest(history: [Passage]) -> Int {
  claim every packet in history { packet.came_at <= result }
  claim result == 0 or any packet in history { packet.came_at == result }
  claim 0 <= result <= Int.max_value()

  last = history.last() else return 0
  max(last.came_at, latest(history[..history.size - 1]))
}

// The bytes that have yet to start being sent at a certain time.
pub spec fn waiting(history: [Passage], time: Int) -> Int {
  history.sum(packet => if packet.is_accepted and time < packet.starts_at {
    packet.size
  } else {
    0
  })
}

pub proof fn after_one_more(history: [Passage], next: Passage, terms: Terms) {
  claim is_lawful(history + [next], terms)
    == (is_lawful(history, terms) and may_follow(history, next, terms))
  claim free_at(history + [next]) == if next.is_accepted { next.ends_at } else { free_at(history) }
  claim latest(history + [next]) == max(latest(history), next.came_at)
  claim every time: Int {
    waiting(history + [next], time)
      == waiting(history, time)
        + if next.is_accepted and time < next.starts_at { next.size } else { 0 }
  }
}

// In no stretch of time does a link send more than its rate allows.
pub proof fn never_beats_its_rate(history: [Passage], terms: Terms, start: Int, end: Int) {
  require is_lawful(history, terms), terms.rate > 0, start <= end
  claim sent_between(history, start, end) * 8 * second <= (end - start) * terms.rate
  claim sent_between(history, start, end) * 8 * second
    <= max(free_at(history) - start, 0) * terms.rate

  if history.size > 0 {
    never_beats_its_rate(history[..history.size - 1], terms, start, end)
  }
}

spec fn sent_between(history: [Passage], start: Int, end: Int) -> Int {
  history.sum(packet => {
    if packet.is_accepted and start <= packet.starts_at and packet.ends_at <= end {
      packet.size
    } else {
      0
    }
  })
}

// If packets come in order of time, then at no moment does the queue hold more than its size.
pub proof fn never_overfills(history: [Passage], terms: Terms, time: Int) {
  require is_lawful(history, terms), terms.capacity >= 0
  require every index, packet in history {
    packet.came_at >= 0 and every earlier in 0..index { history[earlier].came_at <= packet.came_at }
  }

  claim queued_at(history, time) <= terms.capacity

  if history.last() is some(last) {
    never_overfills(history[..history.size - 1], terms, time)
    if last.is_accepted and last.came_at <= time {
      holds_no_more_later(history, terms, last.came_at, time)
    }
  }
}

spec fn queued_at(history: [Passage], time: Int) -> Int {
  history.sum(packet => {
    if packet.is_accepted and packet.came_at <= time < packet.starts_at { packet.size } else { 0 }
  })
}

proof fn holds_no_more_later(history: [Passage], terms: Terms, earlier: Int, time: Int) {
  require is_lawful(history, terms), earlier <= time
  claim queued_at(history, time) <= waiting(history, earlier)

  if history.size > 0 {
    holds_no_more_later(history[..history.size - 1], terms, earlier, time)
  }
}
