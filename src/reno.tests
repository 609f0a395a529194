import ./feedback { DeliveryRate }
import ./tuning { Growth }

const usual = Tuning(:loss)

fn Reno.acknowledge(edit self, number: Size, sent_count: Size, lost: Size = 0) -> Int {
  @on_ack(Feedback {
    now: 1,
    number,
    rtt: 1,
    lost,
    sent_count,
    delivery: DeliveryRate { packets: 1, span: 1 },
  })

  @window
}

test "the window doubles in the first round trip" {
  var reno = Reno(usual)
  for number in 0..10 { expect reno.acknowledge(number, 100) == 11 + number }
}

test "several losses from one flight make one cut, and one from the next makes another" {
  var reno = Reno { tuning: usual, window: 40 }
  expect reno.acknowledge(1, 40, lost: 1) == 20
  expect reno.acknowledge(10, 40, lost: 8) == 20
  expect reno.acknowledge(40, 60, lost: 29) == 20  // Packet 39 was the last of the first flight.
  expect reno.acknowledge(42, 61, lost: 1) == 10
}

test "a run of losses that reaches into the next flight makes a cut" {
  var reno = Reno { tuning: usual, window: 40 }
  expect reno.acknowledge(1, 40, lost: 1) == 20
  expect reno.acknowledge(41, 60, lost: 39) == 10
}

test "after a cut, the window holds for that flight and then grows by one each round trip" {
  var reno = Reno(usual)
  expect reno.acknowledge(1, 10, lost: 1) == 5
  for number in 2..14 { expect reno.acknowledge(number, 100) == 5 }
  for number in 14..20 { expect reno.acknowledge(number, 100) == 6 }
  expect reno.acknowledge(20, 100) == 7
}

test "the window never falls below two packets" {
  var reno = Reno { tuning: usual, window: 3 }
  expect reno.acknowledge(1, 3, lost: 1) == 2
  expect reno.acknowledge(4, 5, lost: 1) == 2
}

test "the window starts at first-window, stops at max-window, and is cut from there" {
  var reno = Reno(Tuning { ..usual, first_window: 4, max_window: 6 })
  for number in 0..20 { expect reno.acknowledge(number, 30) == min(5 + number, 6) }
  expect reno.acknowledge(21, 30, lost: 1) == 3
  for number in 30..99 { expect reno.acknowledge(number, 100) <= 6 }
  expect reno.window == 6
}

test "a cut is rounded down, and leaves at least the floor" {
  (cut, window) = each((0, 41), (1, 40), (1250, 35), (3000, 28), (9999, 2), (10_000, 2))
  var reno = Reno { tuning: Tuning { ..usual, cut }, window: 41 }
  expect reno.acknowledge(1, 41, lost: 1) == window

  // Whatever its size, it ends the doubling, and is the only one for its flight.
  expect reno.acknowledge(40, 50, lost: 1) == window and reno.acknowledge(41, 50) == window
}

test "a packet is added when the count reaches the exact quotient, and the count starts again" {
  (growth, acks) = each(
    (Growth.packets(300), [4, 4, 4, 5]),
    (Growth.packets(53), [19, 21, 23, 25]),
    (Growth.packets(10_000), [1, 1, 1, 1]),
    (Growth.percent(300), [34, 34, 34, 34]),
    (Growth.percent(10_000), [1, 1, 1, 1]),
  )

  var reno = Reno { tuning: Tuning { ..usual, growth }, window: 10, is_starting: false }
  for added, count in acks {
    for _ in 1..count { expect reno.acknowledge(0, 1) == 10 + added }
    expect reno.acknowledge(0, 1) == 11 + added
  }
}
