// The delay-driven controller, after Vegas. Once each round trip, it works out from the delay how
// many of its packets are queued, and moves its window by one to keep that within its tuning's
// range.
import ./feedback { Feedback, Routine, Skipped, Window }
import ./tuning { Tuning }
import ./units { Time, max_time }

// At the start, the window doubles only in every other round. The round in between lets the burst
// drain, so that any queue that's left shows the window to be too large.
type Phase = doubling | holding | steering

pub type Vegas {
  pub readonly tuning: Tuning,
  pub readonly window: Window,
  phase: Phase = :holding,
  base_rtt: Time = max_time,   // The lowest ever seen, which is taken to have had no queue.
  round_rtt: Time = max_time,  // The lowest in this round, so that a burst isn't taken for a queue.
  round_end: Size = 0,         // The round ends when this packet or a later one is acknowledged.
  // Packets below this number were sent before the last cut for a loss.
  pub readonly flight_end: Size = 0,
}
  claim @base_rtt <= @round_rtt
  claim @tuning.base == :delay and @tuning.permits(@window)
  claim every method { @tuning == old @tuning }

pub fn Vegas.new(tuning: Tuning) -> Vegas {
  proved require tuning.base == :delay

  Vegas { tuning, window: tuning.first_window }
}

pub fn Vegas.on_ack(edit self, ack: Feedback) {
  // The first loss from a flight cuts the window.
  claim if ack.has_loss_from(old @flight_end) {
    @window == @tuning.left_by_cut(old @window) and @flight_end == ack.sent_count
  } else {
    @flight_end == old @flight_end
  }

  @base_rtt = min(@base_rtt, ack.rtt)
  @round_rtt = min(@round_rtt, ack.rtt)
  if ack.has_loss_from(@flight_end) {
    @window = @tuning.after_cut(@window)
    @phase = :steering
    @flight_end = ack.sent_count
    @start_round(ack)
    return
  }

  if ack.number >= @round_end {
    match @phase {
      :doubling => @phase = :holding
      :holding => @end_hold(ack.rtt)
      :steering => @steer()
    }

    @start_round(ack)
  }

  if @phase is :doubling { @window = @tuning.grown(@window) }
}

pub fn Vegas.routine(self, next: Size) -> Routine {
  claim @allows(result, Skipped { count: 0, last_number: next - 1, window: @window, lowest_gap: 0 })

  in_round = Routine {
    end_number: @round_end,
    least_rtt: @round_rtt,
    ceiling: if @phase is :doubling { @tuning.max_window } else { @window },
  }

  if next < @flight_end {
    Routine { ..in_round, end_number: min(@round_end, @flight_end) }
  } else {
    Routine { ..in_round, most_lost: 0 }
  }
}

// Whether `routine` is right for this controller, once it has missed what's `skipped`.
pub spec fn Vegas.allows(self, routine: Routine, skipped: Skipped) -> Bool {
  routine.end_number <= @round_end
    and (routine.most_lost == 0 or routine.end_number <= @flight_end)
    and routine.least_rtt >= @round_rtt
    and routine.ceiling == if @phase is :doubling { @tuning.max_window } else { skipped.window }
}

// Whether catching up on what's `skipped` would make it the same as `informed`.
pub spec fn Vegas.trails(self, informed: Vegas, skipped: Skipped) -> Bool {
  informed == Vegas { ..self, window: skipped.window }
}

pub fn Vegas.catch_up(edit self, skipped: Skipped) {
  proved require @tuning.permits(skipped.window)

  @window = skipped.window
}

fn Vegas.start_round(edit self, ack: Feedback) {
  @round_end = ack.sent_count
  @round_rtt = max_time
}

// The queue's part of the round trip is also its part of the window.
fn Vegas.queued_packets(self, rtt: Time) -> Int { Int(i128(@window) * (rtt - @base_rtt) / rtt) }

// Only the acknowledgment that ends the round is for a packet that was sent during the hold.
fn Vegas.end_hold(edit self, rtt: Time) {
  queued = @queued_packets(rtt)
  if queued < @tuning.fewest_queued {
    @phase = :doubling
  } else {
    @phase = :steering
    @window = @window - queued + @tuning.fewest_queued
  }
}

fn Vegas.steer(edit self) {
  queued = @queued_packets(@round_rtt)
  if queued < @tuning.fewest_queued {
    @window = @tuning.grown(@window)
  } else if queued > @tuning.most_queued {
    @window -= 1
  }
}
