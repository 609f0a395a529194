import random
import ./draws { pick, random_tuning }
import ./feedback { DeliveryRate }

const usual = Tuning(:bandwidth)

// A path that acknowledges one packet at a time, with the round trip and the rate that a test sets.
type Trial { bbr: Bbr = Bbr(usual), now: Time = 0, number: Size = 0 }

// Acknowledges the first packet of the next round, and returns the pacing gap in microseconds.
fn Trial.round(edit self, packets: Size, rtt_ms: Int = 48, in_flight: Size = 100) -> Int {
  rtt = rtt_ms * millisecond
  @now += rtt + 1
  sent_count = @number + 1 + in_flight
  delivery = DeliveryRate { packets, span: rtt }
  @bbr.on_ack(Feedback { now: @now, number: @number, rtt, lost: 0, sent_count, delivery })
  @number = sent_count
  @bbr.pacing_gap / units.microsecond
}

// Acknowledges the next packet but `lost`, with 48 more in flight, and returns the window.
fn Trial.acknowledge(edit self, lost: Size = 0) -> Int {
  (number, rtt) = (@number + lost, 48 * millisecond)
  delivery = DeliveryRate { packets: 48, span: rtt }
  @bbr.on_ack(Feedback { now: @now, number, rtt, lost, sent_count: number + 49, delivery })
  @number = number + 1
  @bbr.window()
}

// The path delivers a packet each millisecond, and holds 48.
fn cruising(tuning: Tuning = usual) -> Trial {
  var trial = Trial { bbr: Bbr(tuning) }
  for _ in 0..5 { _ = trial.round(48, in_flight: 48) }
  expect trial.bbr.mode is :cruise(_, _)
  trial
}

test "the startup ends after three rounds that gain less than a quarter, and then drains" {
  var trial = Trial {}
  for packets in [16, 32, 40, 44, 48] {
    _ = trial.round(packets)
    expect trial.bbr.mode == :startup
  }

  expect trial.round(48) == 2666 and trial.bbr.mode == :drain
  expect trial.round(48, in_flight: 49) == 2666
  _ = trial.round(48, in_flight: 48)
  expect trial.bbr.mode is :cruise(_, _)
}

test "a cruise goes a quarter faster for one round in eight, and then a quarter slower" {
  var trial = cruising()
  while trial.round(48) != 800 {}
  expect List.filled_by(8, _ => trial.round(48)) == [1333, 1000, 1000, 1000, 1000, 1000, 1000, 800]
}

test "the window settles at twice what the path holds" {
  var trial = cruising()
  for _ in 0..150 { _ = trial.round(48) }
  expect trial.bbr.window() == 96
}

test "a rate is forgotten after ten rounds" {
  var trial = cruising()
  for _ in 0..9 { _ = trial.round(24) }
  expect trial.bbr.best_gap == millisecond
  _ = trial.round(24)
  expect trial.bbr.best_gap == 2 * millisecond
}

test "after ten seconds with no lower round trip, a flow holds four packets for 200 ms" {
  var trial = cruising()
  while trial.bbr.window() > 4 { _ = trial.round(48) }
  expect 10 * second < trial.now < 10_100 * millisecond

  // The probe's slow rounds are more than it remembers, but leave its rate alone.
  for _ in 0..20 {
    _ = trial.round(1, rtt_ms: 10, in_flight: 3)
    expect trial.bbr.window() == 4
  }

  _ = trial.round(1, rtt_ms: 10, in_flight: 3)
  expect trial.bbr.mode is :cruise(_, _)
  expect (trial.bbr.min_rtt, trial.bbr.best_gap) == (10 * millisecond, millisecond)
}

test "nothing is routine while the first pace is below the model's" {
  (packets, is_routine) = each((1, true), (48, false))
  var trial = Trial {}
  _ = trial.round(packets)
  expect (trial.bbr.routine(1).end_number > 0) == is_routine
}

test "the first pace is that of first-window" {
  var trial = Trial { bbr: Bbr(Tuning { ..usual, first_window: 4 }) }
  expect trial.bbr.window() == 4
  expect trial.round(1, rtt_ms: 92) == 8000  // 23/8 of four packets in 92 ms.
}

test "the window stops at max-window, from the first round on" {
  var trial = Trial { bbr: Bbr(Tuning { ..usual, max_window: 10 }) }
  for _ in 0..50 {
    _ = trial.round(48, in_flight: 10)
    expect trial.bbr.window() == 10
  }
}

test "surge sets how much faster one round in eight is, and how much slower the next" {
  (surge, fast, slow) = each((100, 990, 1010), (3333, 750, 1499), (9000, 526, 10_000))
  var trial = cruising(Tuning { ..usual, surge })
  while trial.round(48) != fast {}
  expect List.filled_by(8, _ => trial.round(48)) == [slow, 1000, 1000, 1000, 1000, 1000, 1000, fast]
}

test "the faster round lasts until surge more than the path holds is in flight" {
  var trial = cruising(Tuning { ..usual, surge: 5000 })
  while trial.round(48) != 666 {}
  expect trial.round(48, in_flight: 70) == 666
  expect trial.round(48, in_flight: 71) == 2000
}

test "headroom sets the steady window, rounded down" {
  (headroom, window) = each((100, 48), (133, 63), (1000, 480))
  var trial = cruising(Tuning { ..usual, headroom })
  for _ in 0..600 { _ = trial.round(48, in_flight: 4) }
  expect trial.bbr.allowance == window
}

test "the slowest pace is worked out exactly for the longest gap" {
  expect paced(max_time, whole / 10) == 10 * max_time
}

// Its window has reached twice the 48 packets that the path holds.
fn steady(cut: Int?, max_window: Int = no_max_window) -> Trial {
  var trial = cruising(Tuning { ..usual, cut, max_window })
  for _ in 0..100 { _ = trial.acknowledge() }
  expect trial.bbr.window() == min(96, max_window)
  trial
}

test "with a cut, a flight's first loss sets a limit, from the window in use" {
  (cut, max_window, once, twice) =
    each((2500, 1000, 72, 54), (2500, 40, 30, 22), (0, 1000, 96, 96), (10_000, 1000, 4, 4))
  var trial = steady(cut, max_window)
  expect trial.acknowledge(lost: 1) == once
  expect trial.acknowledge(lost: 47) == once
  expect trial.acknowledge(lost: 1) == twice
}

test "with no cut, a loss changes no window" {
  var trial = steady(cut: none)
  expect trial.acknowledge(lost: 1) == 96
}

test "the limit holds for the flight, and then grows until the model's window is the smaller" {
  var trial = steady(cut: 200)
  expect trial.acknowledge(lost: 1) == 94
  for _ in 0..48 + 93 { expect trial.acknowledge() == 94 }
  for _ in 0..95 { expect trial.acknowledge() == 95 }
  for _ in 0..500 { expect trial.acknowledge() == 96 }

  // The limit is above 100 by now, but it's the window that's cut.
  expect trial.acknowledge(lost: 1) == 94
}

test "the cut is from the window before the acknowledgment, even at 0% in the startup" {
  var trial = Trial { bbr: Bbr(Tuning { ..usual, cut: 0 }) }
  expect trial.acknowledge() == 11
  expect trial.acknowledge(lost: 1) == 11 and trial.bbr.allowance == 12
}

test "while a flow holds four packets, the cut is from the window that it would otherwise have" {
  var trial = steady(cut: 2500)
  while trial.bbr.window() > 4 { _ = trial.round(48) }
  expect trial.acknowledge(lost: 1) == 4
  while trial.bbr.window() == 4 { _ = trial.round(48, in_flight: 3) }
  expect trial.bbr.window() == 72
}

// The plain model keeps its own limit, beside a controller that has no cut and no max-window.
test "the window is the smaller of the limit and the one that it would have without" (seed: Int) {
  var rng = random.new(seed)
  tuning = random_tuning(:bandwidth, edit rng)
  var bbr = Bbr(tuning), free = Bbr(Tuning { ..tuning, cut: none, max_window: no_max_window })
  var limit: Int? = none, count = 0, flight_end = 0, next = 0, sent_count = 0, now = 0
  one_lost_in = pick(edit rng, [5, 50, 500])
  for _ in 0..2000 {
    lost = if rng.below(one_lost_in) == 0 { 1 + rng.below(3) } else { 0 }
    number = next + lost
    next = number + 1
    sent_count = max(sent_count, next + rng.below(free.window()))
    now += rng.below(30 * millisecond)
    rtt = (40 + rng.below(5)) * millisecond
    delivery = DeliveryRate { packets: 1 + rng.below(30), span: rtt }
    ack = Feedback { now, number, rtt, lost, sent_count, delivery }

    if tuning.cut is some(cut) and lost > 0 and number > flight_end {
      in_use = min(min(free.allowance, tuning.max_window), limit else no_max_window)
      (limit, count, flight_end) = (max(in_use * (10_000 - cut) / 10_000, 4), 0, sent_count)
    } else if limit is some(size) and number >= flight_end {
      count += 1
      is_due = match tuning.growth {
        :packets(amount) => count * amount >= size * 100
        :percent(amount) => count * amount >= 10_000
      }

      if is_due { (limit, count) = (size + 1, 0) }
    }

    bbr.on_ack(ack)
    free.on_ack(ack)
    expect bbr.window() == min(min(free.window(), tuning.max_window), limit else no_max_window)
    expect bbr.pacing_gap == free.pacing_gap
  }
}
