// The bandwidth-modeling controller, after the first BBR. It models the path by its best recent
// delivery rate and its lowest recent round trip, and paces its packets at about that rate. Its
// window, a multiple of what the model says the path holds, is only a backstop. A loss doesn't slow
// it, unless it's tuned with a cut. Then a loss-driven window limits its own.
//
// A rate is kept as the gap between packets, in picoseconds, so a higher rate is a smaller number.
import ./feedback { Feedback, Routine, Skipped, Window }
import ./reno { Reno }
import ./tuning { ControllerKind, Tuning, hundredths, no_max_window, whole }
import ./units { Time, max_time, millisecond, second }

// Gains are in hundredths of a percent.
type Gain = Int where whole / 10 <= it <= 10 * whole
const unit_gain = whole
const startup_gain = 23 * whole / 8
const drain_gain = 3 * whole / 8

const cruise_phases = 8
type Phase = Int where 0 <= it < cruise_phases

const rate_memory = 10  // Round trips.
const rtt_memory = 10 * second
const flat_rounds_to_end_startup = 3
const rtt_probe_time = 200 * millisecond
const smallest_window = ControllerKind.bandwidth.floor

type Mode =
  | startup                              // Doubles the rate each round trip, until it stops rising.
  | drain                                // Empties the queue that the startup made.
  | cruise(phase: Phase, since: Time)    // Cycles through the cruise gains, to look for more room.
  | empty_path                           // Waits for the flight to shrink to the smallest window.
  | probe_rtt(until: Int, packet: Size)  // Stays there until that time and that acknowledgment.

pub type Bbr {
  pub readonly tuning: Tuning,
  mode: Mode = :startup,
  allowance: Window,                 // The window that the model alone calls for.
  limit: Reno?,                      // It has one if it has a cut.
  pub readonly pacing_gap: Int = 0,  // The first window isn't paced, since nothing is known yet.

  round: Size = 0,
  round_end: Size = 0,  // The round ends when this packet or a later one is acknowledged.
  round_gaps: [Time; rate_memory] = [max_time; rate_memory],  // The best of each recent round.
  best_gap: Time = max_time,

  min_rtt: Time = max_time,
  min_rtt_at: Time = 0,
  path_packets: Size = 0,  // What the path holds, by `best_gap` and `min_rtt`.

  plateau_gap: Time = max_time,  // The best gap when the rate last rose by a quarter.
  flat_rounds: Size = 0,
}
  claim @tuning.base == :bandwidth and @tuning.permits(@allowance)
  claim match @limit {
    some(limit) => @tuning.cut is not none and limit.tuning == @tuning and limit.is_done_doubling()
    none => @tuning.cut is none
  }

  claim every method { @tuning == old @tuning }

// The packets below this number were sent before the last cut.
pub spec fn Bbr.flight_end(self) -> Int {
  if @limit is some(limit) { limit.flight_end } else { 0 }
}

// What every acknowledgment leaves true, and the next relies on.
pub spec fn Bbr.is_sound(self) -> Bool {
  @best_gap <= @round_gaps[@round % rate_memory]
    and (@round_end > 0 or @flat_rounds == 0)
    and (@has_found_rate() or @mode is not (:drain | :cruise(_, _)))
}

// Whether all that follows from the model is up to date.
pub spec fn Bbr.is_settled(self) -> Bool {
  @best_gap > 0 and @path_packets == (@min_rtt + @best_gap - 1) / @best_gap and match @mode {
    :startup => not @has_found_rate()
    :drain => @pacing_gap == paced(@best_gap, drain_gain)
    :cruise(phase, _) => @pacing_gap == paced(@best_gap, @cruise_gain(phase))
    :empty_path | :probe_rtt(_, _) => true
  }
}

pub fn Bbr.new(tuning: Tuning) -> Bbr {
  proved require tuning.base == :bandwidth

  limit = if tuning.cut is none { none } else { Reno.wide_open(tuning) }
  Bbr { tuning, allowance: tuning.first_window, limit }
}

pub fn Bbr.window(self) -> Window {
  if @is_probing_rtt() { smallest_window } else { min(@allowance, @limit_window()) }
}

fn Bbr.limit_window(self) -> Window { @limit?.window else no_max_window }

fn Bbr.is_probing_rtt(self) -> Bool { @mode is :empty_path | :probe_rtt(_, _) }
fn Bbr.has_found_rate(self) -> Bool { @flat_rounds >= flat_rounds_to_end_startup }

pub fn Bbr.on_ack(edit self, ack: Feedback) {
  claim if (old self).is_sound() { @is_sound() and @is_settled() }

  // The first loss from a flight sets the limit, and nothing else lowers it.
  claim if @tuning.cut is not none and ack.has_loss_from((old self).flight_end()) {
    @limit_window() == @tuning.left_by_cut(min(old @allowance, (old self).limit_window()))
      and @flight_end() == ack.sent_count
  } else {
    @limit_window() >= (old self).limit_window() and @flight_end() == (old self).flight_end()
  }

  // This comes first, since a cut is from the window as it was before this acknowledgment.
  if edit @limit is some(limit) { limit.on_ack(ack, other_window: @allowance) }

  is_first_ack = @round_end == 0
  @track_rate(ack)
  @track_rtt(ack, is_first_ack)

  @path_packets = (@min_rtt + @best_gap - 1) / @best_gap
  @mode = @next_mode(ack, @path_packets)
  @set_allowance()
  @set_pacing(is_first_ack)
}

// An acknowledgment is routine if it leaves the round, the model, the mode and the limit as they
// are.
pub fn Bbr.routine(self, next: Size) -> Routine {
  claim if @is_settled() {
    result.end_number == 0 or @allows(result, Skipped {
      count: 0,
      last_number: next - 1,
      window: @window(),
      lowest_gap: 0,
    })
  }

  var steady = Routine {
    end_number: @round_end,
    until: min(@min_rtt_at + rtt_memory, max_time),
    least_rtt: @min_rtt,
    least_gap: @best_gap,
    ceiling: @ceiling(),
  }

  if @limit is some(limit) {
    level = limit.routine(next)
    steady.end_number = min(steady.end_number, level.end_number)
    steady.most_lost = level.most_lost
    steady.ceiling = min(steady.ceiling, limit.window)
  }

  match @mode {
    :startup => {
      // The first pace isn't the model's, so the next acknowledgment could raise it.
      if paced(@best_gap, startup_gain) < @pacing_gap { return Routine {} }
      steady
    }
    :drain => Routine { ..steady, least_in_flight: @path_packets + 1 }
    :cruise(phase, since) => Routine {
      ..steady,
      until: min(steady.until, since + @min_rtt),
      least_in_flight: if @cruise_gain(phase) < unit_gain { @path_packets + 1 } else { 0 },
    }
    :empty_path | :probe_rtt(_, _) => Routine {}
  }
}

// How far routine acknowledgments can raise the allowance.
fn Bbr.ceiling(self) -> Window {
  if @mode is not :startup { return @target() }
  if @round <= 1 { @tuning.max_window } else { max(@target(), @allowance) }
}

pub fn Bbr.round_gap(self) -> Time { @round_gaps[@round % rate_memory] }

// Whether `routine` is right for this controller, once it has missed what's `skipped`.
pub spec fn Bbr.allows(self, routine: Routine, skipped: Skipped) -> Bool {
  is_draining = routine.least_in_flight > @path_packets
  @is_settled()
    and routine.end_number <= @round_end
    and routine.until <= @min_rtt_at + rtt_memory
    and routine.least_rtt >= @min_rtt
    and routine.least_gap == @best_gap
    and routine.ceiling == min(@highest_allowance(), @limit_window())
    and skipped.window == min(@allowance_after(skipped.count), @limit_window())
    and (if @limit is some(limit) { limit.stays_level(routine, skipped) } else { true })
    and match @mode {
      :startup => @pacing_gap <= paced(@best_gap, startup_gain)
      :drain => is_draining
      :cruise(phase, since) =>
        routine.until <= since + @min_rtt and (@cruise_gain(phase) >= unit_gain or is_draining)
      :empty_path | :probe_rtt(_, _) => false
    }
}

// What so many routine acknowledgments bring the allowance to.
spec fn Bbr.allowance_after(self, count: Int) -> Int {
  if count == 0 { @allowance } else { min(@allowance + count, @highest_allowance()) }
}

spec fn Bbr.highest_allowance(self) -> Int {
  if @mode is :startup and @round <= 1 { return @tuning.max_window }
  gain = if @mode is :cruise(_, _) { @cruise_window_gain() } else { startup_gain }
  target = min(max(@path_packets * gain / unit_gain, smallest_window), @tuning.max_window)
  if @mode is :startup { max(target, @allowance) } else { target }
}

// Whether catching up on what's `skipped` would make it the same as `informed`.
pub spec fn Bbr.trails(self, informed: Bbr, skipped: Skipped) -> Bool {
  (allowance, limit, round_gaps) = (informed.allowance, informed.limit, informed.round_gaps)
  informed == Bbr { ..self, allowance, limit, round_gaps }
    and allowance == @allowance_after(skipped.count)
    and round_gaps == @round_gaps.with_item_at(@round % rate_memory, skipped.lowest_gap)
    and match @limit {
      some(own) =>
        limit is some(other) and own.trails(other, Skipped { ..skipped, window: own.window })
      none => limit is none
    }
}

pub fn Bbr.catch_up(edit self, skipped: Skipped) {
  proved require skipped.count > 0
  claim (old self).trails(self, skipped)

  @allowance = min(@allowance + skipped.count, @ceiling())
  @round_gaps[@round % rate_memory] = skipped.lowest_gap
  if edit @limit is some(limit) { limit.catch_up(Skipped { ..skipped, window: limit.window }) }
}

fn Bbr.track_rate(edit self, ack: Feedback) {
  // A probe of the round trip is slow on purpose, so its rounds don't push out older rates.
  is_new_round = ack.number >= @round_end and not @is_probing_rtt()
  if is_new_round {
    @round += 1
    @round_end = ack.sent_count
    @round_gaps[@round % rate_memory] = max_time
    @best_gap = @round_gaps.min() else panic("there are several rounds")
  }

  gap = ack.delivery.gap()
  edit round_gap = @round_gaps[@round % rate_memory]
  round_gap = min(round_gap, gap)
  @best_gap = min(@best_gap, gap)

  if is_new_round and not @has_found_rate() {
    if 5 * @best_gap <= 4 * @plateau_gap {
      @plateau_gap = @best_gap
      @flat_rounds = 0
    } else {
      @flat_rounds += 1
    }
  }
}

fn Bbr.track_rtt(edit self, ack: Feedback, is_first_ack: Bool) {
  is_stale = not is_first_ack and not @is_probing_rtt() and ack.now - @min_rtt_at > rtt_memory
  if is_stale { @mode = :empty_path }
  is_lower = is_stale or ack.rtt < @min_rtt
  if is_lower { @min_rtt = ack.rtt }

  // The memory starts again when a probe ends, so flows that probed together do so again.
  if is_lower or @is_probing_rtt() { @min_rtt_at = ack.now }
}

fn Bbr.next_mode(self, ack: Feedback, path_packets: Int) -> Mode {
  in_flight = ack.sent_count - (ack.number + 1)
  match @mode {
    :startup => if @has_found_rate() { :drain } else { @mode }
    :drain => if in_flight <= path_packets { start_cruise(ack) } else { @mode }
    :cruise(phase, since) => {
      gain = @cruise_gain(phase)
      has_lasted = ack.now - since > @min_rtt
      is_over = if gain > unit_gain {
        has_lasted and (ack.lost > 0 or in_flight + 1 >= path_packets * gain / unit_gain)
      } else {
        has_lasted or (gain < unit_gain and in_flight <= path_packets)
      }

      if is_over { :cruise((phase + 1) % cruise_phases, ack.now) } else { @mode }
    }
    :empty_path => {
      if in_flight > smallest_window { return @mode }
      :probe_rtt(ack.now + rtt_probe_time, ack.sent_count)
    }
    :probe_rtt(until, packet) => {
      if ack.now < until or ack.number < packet { return @mode }
      if @has_found_rate() { start_cruise(ack) } else { :startup }
    }
  }
}

// Starts at any phase but the slow one. The packet's number stands in for a random choice, so that
// flows don't all look for room at once.
fn start_cruise(ack: Feedback) -> Mode {
  :cruise((2 + ack.number % (cruise_phases - 1)) % cruise_phases, ack.now)
}

// The first phase of a cruise is faster, and the second is as much slower.
fn Bbr.cruise_gain(self, phase: Phase) -> Gain {
  match phase {
    0 => unit_gain + @tuning.surge
    1 => unit_gain - @tuning.surge
    else => unit_gain
  }
}

fn Bbr.cruise_window_gain(self) -> Gain { @tuning.headroom * (unit_gain / hundredths) }

// The gap between packets once their rate is multiplied by a gain.
fn paced(gap: Time, gain: Gain) -> Int {
  // Most of a cruise needs no division, and a wide one is slow.
  if gain == unit_gain { gap } else { Int(i128(gap) * unit_gain / gain) }
}

fn Bbr.target(self) -> Window {
  gain = if @mode is :cruise(_, _) { @cruise_window_gain() } else { startup_gain }
  min(max(@path_packets * gain / unit_gain, smallest_window), @tuning.max_window)
}

fn Bbr.set_allowance(edit self) {
  if @is_probing_rtt() { return }

  target = @target()
  if @has_found_rate() {
    @allowance = min(@allowance + 1, target)
  } else if @allowance < target or @round <= 1 {
    @allowance = @tuning.grown(@allowance)
  }
}

fn Bbr.set_pacing(edit self, is_first_ack: Bool) {
  gain = match @mode {
    :startup => startup_gain
    :drain => drain_gain
    :cruise(phase, _) => @cruise_gain(phase)
    :empty_path | :probe_rtt(_, _) => unit_gain
  }

  // The first rates that are measured are far too low, since the first window is still arriving.
  // So the startup begins from that window's own rate, and never slows down.
  gap = paced(if is_first_ack { @min_rtt / @tuning.first_window } else { @best_gap }, gain)
  if is_first_ack or @has_found_rate() or gap < @pacing_gap { @pacing_gap = gap }
}
