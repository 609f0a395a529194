// The loss-driven controller, after NewReno. Its window doubles each round trip until the first
// loss. From then on it's cut on a loss, and grows in between. Unless it's tuned otherwise, that's
// by half, and by one packet each round trip.
import ./feedback { Feedback, Routine, Skipped, Window }
import ./tuning { Tuning, no_max_window }

pub type Reno {
  pub readonly tuning: Tuning,
  pub readonly window: Window,
  is_starting: Bool = true,
  credit: Size = 0,                   // Acknowledgments toward the next packet of growth.
  pub readonly flight_end: Size = 0,  // Packets below this number were sent before the last cut.
}
  claim if @is_starting { @credit == 0 }
  claim @tuning.cut is not none and @tuning.permits(@window)
  claim every method { @tuning == old @tuning }

// Whether it only grows by counting, as a limit has to.
pub spec fn Reno.is_done_doubling(self) -> Bool {
  not @is_starting or @window == @tuning.max_window
}

pub fn Reno.new(tuning: Tuning) -> Reno {
  proved require tuning.cut is not none

  Reno { tuning, window: tuning.first_window }
}

// A window that holds nothing back until the first loss, for use as a limit on another.
pub fn Reno.wide_open(tuning: Tuning) -> Reno {
  proved require tuning.cut is not none

  Reno { tuning, window: tuning.max_window }
}

// If this is a limit on `other_window`, the smaller of the two is in use, and a cut is from that.
pub fn Reno.on_ack(edit self, ack: Feedback, other_window: Window = no_max_window) {
  // The first loss from a flight cuts the window, and nothing else shrinks it.
  claim if ack.has_loss_from(old @flight_end) {
    @window == @tuning.left_by_cut(min(old @window, other_window)) and @flight_end == ack.sent_count
  } else {
    old @window <= @window <= old @window + 1 and @flight_end == old @flight_end
  }

  claim if (old self).is_done_doubling() { @is_done_doubling() }

  if ack.has_loss_from(@flight_end) {
    self = Reno {
      tuning: @tuning,
      window: @tuning.after_cut(min(@window, other_window)),
      is_starting: false,
      flight_end: ack.sent_count,
    }
  } else if ack.number >= @flight_end {
    @grow()
  }
}

fn Reno.grow(edit self) {
  @credit += 1
  if @is_starting or @credit >= @tuning.acks_to_grow(@window) {
    @window = @tuning.grown(@window)
    @credit = 0
  }
}

pub fn Reno.routine(self, next: Size) -> Routine {
  // Routine acknowledgments never shrink the window.
  claim result.ceiling >= @window
  claim @allows(result, Skipped { count: 0, last_number: next - 1, window: @window, lowest_gap: 0 })

  if next < @flight_end {
    Routine { end_number: @flight_end, ceiling: @window }
  } else if @is_starting {
    Routine { end_number: Int.max_value(), most_lost: 0, ceiling: @tuning.max_window }
  } else {
    to_go = @tuning.acks_to_grow(@window) - @credit
    Routine { end_number: next + to_go - 1, most_lost: 0, ceiling: @window }
  }
}

// Whether `routine` is right for this controller, once it has missed what's `skipped`.
pub spec fn Reno.allows(self, routine: Routine, skipped: Skipped) -> Bool {
  if skipped.window < @window { return false }
  is_level = routine.ceiling == skipped.window
  first_skipped = skipped.last_number + 1 - skipped.count
  if first_skipped < @flight_end or routine.most_lost > 0 {
    is_level and skipped.last_number < @flight_end and routine.end_number <= @flight_end
  } else if @is_starting {
    routine.ceiling == @tuning.max_window
  } else {
    most_credit = @credit + skipped.count + (routine.end_number - 1 - skipped.last_number)
    is_level and not @tuning.earns_packet(skipped.window, most_credit)
  }
}

// Whether `routine` is right for this as a limit, which routine acknowledgments mustn't move.
pub spec fn Reno.stays_level(self, routine: Routine, skipped: Skipped) -> Bool {
  @allows(Routine { ..routine, ceiling: @window }, Skipped { ..skipped, window: @window })
}

// Whether catching up on what's `skipped` would make it the same as `informed`.
pub spec fn Reno.trails(self, informed: Reno, skipped: Skipped) -> Bool {
  earns_credit = not @is_starting and skipped.last_number >= @flight_end
  informed.tuning == @tuning
    and informed.window == skipped.window
    and informed.is_starting == @is_starting
    and informed.credit == @credit + if earns_credit { skipped.count } else { 0 }
    and informed.flight_end == @flight_end
}

pub fn Reno.catch_up(edit self, skipped: Skipped) {
  proved require @window <= skipped.window <= @tuning.max_window
  claim @window >= old @window and @flight_end == old @flight_end
  claim (old self).trails(self, skipped)

  @window = skipped.window
  if not @is_starting and skipped.last_number >= @flight_end { @credit += skipped.count }
}
