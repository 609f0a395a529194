import ./feedback { DeliveryRate }
import ./units { millisecond }

const usual = Tuning(:delay)

fn Vegas.acknowledge(edit self, number: Size, rtt_ms: Int, lost: Size = 0) -> Int {
  rtt = rtt_ms * millisecond
  delivery = DeliveryRate { packets: 1, span: rtt }
  @on_ack(Feedback { now: rtt, number, rtt, lost, sent_count: number + 20, delivery })
  @window
}

// With a window of 20 and a round trip of 100 ms, each 5 ms of delay is one queued packet.
fn settled(base_ms: Int, tuning: Tuning = usual) -> Vegas {
  Vegas { tuning, window: 20, phase: :steering, base_rtt: base_ms * millisecond }
}

test "the window moves to keep two to four packets queued" {
  (base_ms, window) = each((100, 21), (91, 21), (90, 20), (80, 20), (75, 19), (10, 19))
  var vegas = settled(base_ms)
  expect vegas.acknowledge(0, 100) == window
}

test "the window moves once each round, by the round's lowest delay" {
  var vegas = settled(100)
  expect vegas.acknowledge(0, 100) == 21
  expect vegas.acknowledge(1, 100) == 21
  expect vegas.acknowledge(19, 500) == 21
  expect vegas.acknowledge(20, 500) == 22
  expect vegas.acknowledge(40, 500) == 21
}

test "the start doubles in every other round, until a queue outlasts a hold" {
  var vegas = Vegas { tuning: usual, window: 39 }
  expect vegas.acknowledge(0, 100) == 40
  expect vegas.acknowledge(20, 100) == 40
  expect vegas.acknowledge(21, 200) == 40
  expect vegas.acknowledge(40, 200) == 22
  expect vegas.acknowledge(41, 200) == 22
}

test "a flight's losses take a quarter off, once" {
  var vegas = settled(100)
  expect vegas.acknowledge(1, 100, lost: 1) == 15
  expect vegas.acknowledge(20, 100, lost: 5) == 15
  expect vegas.acknowledge(22, 100, lost: 1) == 11
}

test "neither the doubling nor the steering goes beyond max-window" {
  tuning = Tuning { ..usual, first_window: 19, max_window: 20 }
  var vegas = each(Vegas(tuning), settled(100, tuning))
  for number in 0..100 { expect vegas.acknowledge(number, 100) == 20 }
}

test "a cut of any size ends the doubling, and is taken once" {
  (cut, window) = each((0, 40), (6000, 16), (10_000, 2))
  var vegas = Vegas { tuning: Tuning { ..usual, cut }, window: 39 }
  expect vegas.acknowledge(0, 100) == 40
  expect vegas.acknowledge(2, 100, lost: 1) == window
  expect vegas.acknowledge(21, 100, lost: 5) == window
}

test "fewest and most set how many packets are kept queued" {
  (base_ms, window) = each((55, 21), (50, 20), (40, 20), (35, 19))
  var vegas = settled(base_ms, Tuning { ..usual, fewest_queued: 10, most_queued: 12 })
  expect vegas.acknowledge(0, 100) == window
}

test "the start goes on until fewest are queued, and then leaves that many" {
  (fewest_queued, window) = each((21, 41), (20, 40), (1, 21))
  var vegas = Vegas { tuning: Tuning { ..usual, fewest_queued, most_queued: 30 }, window: 39 }
  for number in [0, 20] { expect vegas.acknowledge(number, 100) == 40 }
  expect vegas.acknowledge(40, 200) == window
}

test "a range of one packet keeps to the floor, however long the delay" {
  tuning = Tuning { ..usual, fewest_queued: 1, most_queued: 1 }
  var vegas = Vegas { tuning, window: 10, phase: each(Phase.holding, Phase.steering), base_rtt: 1 }
  for round in 0..20 { _ = vegas.acknowledge(20 * round, 86_400_000) }
  expect vegas.window == 2
}
