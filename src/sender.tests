import random
import ./draws { pick, random_tuning }
import ./plain_sender { PlainSender }
import ./tuning { ControllerKind }
import ./units { millisecond, second }

fn sender_for(tuning: Tuning, burst: Burst = 1) -> Sender { Sender(tuning, start: 0, burst: burst) }

// Sends all that may be sent, and returns the packets' numbers.
fn Sender.send_all(edit self, now: Time) -> List<Size> {
  var numbers = List<Size>()
  while @send(now) is some(sent) {
    expect not sent.is_probe
    for number in sent.number..sent.number + sent.count { numbers.push(number) }
  }

  numbers
}

test "a sender fills its window, and then waits for acknowledgments" {
  var sender = sender_for(Tuning(:loss))
  expect sender.send_all(0).size == 10
  expect sender.send_all(50 * millisecond) == []
  sender.on_ack(100 * millisecond, 0)
  expect sender.send_all(100 * millisecond) == [10, 11]
}

test "a gap in the acknowledgments is a loss, and nothing is sent until the flight fits again" {
  var sender = sender_for(Tuning(:loss))
  _ = sender.send_all(0)
  sender.on_ack(100 * millisecond, 2)
  expect (sender.in_flight(), sender.window()) == (7, 5)
  for number in 3..5 {
    sender.on_ack(100 * millisecond, number)
    expect sender.send_all(100 * millisecond) == []
  }

  sender.on_ack(100 * millisecond, 5)
  expect sender.send_all(100 * millisecond) == [10]
}

test "silence brings probes, ever further apart, and the answer to one makes one cut" {
  var sender = sender_for(Tuning(:loss))
  _ = sender.send_all(0)
  for index, seconds in [1, 3, 7] {
    expect sender.send(seconds * second - 1) is none
    expect sender.send(seconds * second) == Transmission { number: 10 + index, is_probe: true }
  }

  answered_at = 7 * second + 100 * millisecond
  sender.on_ack(answered_at, 12)
  expect sender.send_all(answered_at) == [13, 14, 15, 16, 17]
  expect sender.ready_at() == answered_at + 200 * millisecond
}

test "a probe that wasn't needed cuts nothing" {
  var sender = sender_for(Tuning(:loss))
  _ = sender.send_all(0)
  expect sender.send(second) is not none
  for number in 0..=10 { sender.on_ack(2 * second, number) }
  expect sender.window() == 21
}

type Step = send | wait(Pause) | acknowledge(skipped: Gap)
type Pause = Int where 0 <= it <= 3 * second
type Gap = Int where 0 <= it <= 3

test "in any history, new data fits in the window" (kind: ControllerKind, steps: List<Step>) {
  var sender = sender_for(Tuning(kind)), unanswered = List<Size>(), now = 0
  for step in steps {
    match step {
      :wait(pause) => now += pause
      :send => while sender.send(now) is some(packet) {
        unanswered.push(packet.number)
        expect packet.is_probe == (unanswered.size > sender.window())
      }
      :acknowledge(skipped) => if unanswered.get(skipped) is some(number) {
        now += 1
        sender.on_ack(now, number)
        unanswered = unanswered.filter(other => other > number)
      }
    }

    expect sender.in_flight() == unanswered.size
  }
}

test "time that the receiver held an acknowledgment isn't taken for a queue" {
  var sender = sender_for(Tuning(:delay)), now = 0
  for held_for in [0, 0, 200 * millisecond] {
    numbers = sender.send_all(now)
    now += 100 * millisecond + held_for
    for number in numbers { sender.on_ack(now, number, held_for) }
  }

  expect sender.window() == 40
}

test "a silence between two routine acknowledgments brings a probe" {
  var sender = sender_for(Tuning(:loss))
  sender.run([], 1)
  acks = [10, 11, 40].map(ms => ms * millisecond)
  sender.run(
    List.filled_by(3, number => Ack { number, at: acks[number], unhindered_at: acks[number] }),
    acks[2] + 1,
  )

  // Packets 12 and 13 fill the window at 11 ms, and the smoothed round trip is then 10.125 ms.
  expect sender.sent_at(14) == 31_250 * units.microsecond
}

test "a paced sender spreads its packets, though its window has room" {
  var sender = sender_for(Tuning(:bandwidth))
  _ = sender.send_all(0)
  for number in 0..10 { sender.on_ack(230 * millisecond, number) }

  // Ten packets were delivered in 230 ms, and the start paces at 23/8 of that.
  expect sender.send_all(230 * millisecond) == [10]
  expect sender.ready_at() == 238 * millisecond
  expect sender.send_all(238 * millisecond) == [11]
}

test "a sender holds a burst back until there's room for all of it" {
  var sender = sender_for(Tuning { ..Tuning(:loss), max_window: 10 }, burst: 4)
  expect sender.send_all(0).size == 8
  sender.on_ack(100 * millisecond, 0)
  expect sender.send_all(100 * millisecond) == []
  sender.on_ack(101 * millisecond, 1)
  expect sender.send_all(101 * millisecond) == [8, 9, 10, 11]
}

test "a window that's smaller than a burst is sent whole, once nothing is in flight" {
  var sender = sender_for(Tuning(:loss), burst: 64)
  expect sender.send_all(0).size == 10
  for number in 0..9 {
    sender.on_ack(100 * millisecond, number)
    expect sender.send_all(100 * millisecond) == []
  }

  sender.on_ack(100 * millisecond, 9)
  expect sender.send_all(100 * millisecond).size == 20
}

test "a sender that's waiting for room probes with one packet" {
  var sender = sender_for(Tuning(:loss), burst: 6)
  expect sender.send_all(0).size == 6
  expect sender.send(second - 1) is none
  expect sender.send(second) == Transmission { number: 6, count: 1, is_probe: true }
  expect sender.ready_at() == 3 * second
}

test "a paced sender waits a gap for each packet of a burst, even a short one" {
  (burst, count) = each((10, 10), (64, 20))
  var sender = sender_for(Tuning(:bandwidth), burst: burst)
  _ = sender.send_all(0)
  for number in 0..10 { sender.on_ack(230 * millisecond, number) }
  expect sender.send_all(230 * millisecond).size == count

  // The gap was 8 ms when they left. These acknowledgments shorten it, but not the wait.
  for number in 10..10 + count { sender.on_ack(240 * millisecond, number) }
  expect sender.pacing_gap < 8 * millisecond
  expect sender.ready_at() == (230 + 8 * count) * millisecond
}

test "skipping routine acknowledgments changes nothing" (kind: ControllerKind, seed: Int) {
  var rng = random.new(seed)
  expect_agreement(Tuning(kind), edit rng)
}

test "skipping routine acknowledgments changes nothing with any settings" (
  kind: ControllerKind,
  seed: Int,
) {
  var rng = random.new(seed)
  tuning = random_tuning(kind, edit rng)
  expect_agreement(tuning, edit rng)
}

test "skipping routine acknowledgments changes nothing with bursts" (
  kind: ControllerKind,
  burst: Burst,
  seed: Int,
) {
  var rng = random.new(seed)
  tuning = random_tuning(kind, edit rng)
  expect_agreement(tuning, edit rng, burst)
  expect_agreement(tuning, edit rng, 2 + burst % 4)
}

// Half a minute on a path whose delay wanders, which takes each controller through all its phases.
fn expect_agreement(tuning: Tuning, edit rng: random.Rng, burst: Burst = 1) {
  var sender = sender_for(tuning, burst: burst), plain = PlainSender(tuning, burst)
  var acks = Deque<Ack>(), free_at = 0, last_at = 0
  one_lost_in = pick(edit rng, [3, 50, 5000])
  jitter = pick(edit rng, [1, 5, 100]) * millisecond
  for end in 0..30 * second by 190 * millisecond {
    var taken = List<Ack>(), sent_at = List<Int>()
    loop {
      now = min(plain.ready_at(), acks.first()?.at else end)
      if now >= end { break }
      if acks.first() is some(ack) and ack.at == now {
        plain.on_ack(now, ack.number, now - ack.unhindered_at)
        taken.push(ack)
        acks.pop_front()
      }

      while plain.send(now) is some(packet) {
        sent_at.push(now)
        if free_at > now + 300 * millisecond or rng.below(one_lost_in) == 0 { continue }
        free_at = max(free_at, now) + (10 + rng.below(20)) * millisecond
        unhindered_at = free_at + 200 * millisecond
        last_at = max(last_at, unhindered_at + rng.below(jitter))
        acks.push_back(Ack { number: packet.number, at: last_at, unhindered_at })
      }
    }

    first = sender.sent_count()
    sender.run(taken, end)
    expect List.filled_by(sender.sent_count() - first, at => Int(sender.sent_at(first + at)))
      == sent_at
    expect (sender.ready_at(), sender.window()) == (plain.ready_at(), plain.window())
    expect tuning.base.floor <= sender.window() <= tuning.max_window
  }
}
