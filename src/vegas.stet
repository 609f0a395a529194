// The delay-driven controller, after Vegas. Once each round trip, it works out from the delay how
// many of its packets are queued, and moves its window by one to keep that between two and four.
import ./feedback { Feedback, Window, initial_window, min_window }
import ./units { Time, max_time }

const fewest_queued = 2
const most_queued = 4

pub type Vegas {
  pub readonly window: Window = initial_window,
  is_starting: Bool = true,
  base_rtt: Time = max_time,  // The lowest ever seen, which is taken to have had no queue.
  round_rtt: Time = max_time,  // The lowest in this round, so that a burst isn't taken for a queue.
  round_end: Size = 0,  // The round ends when this packet or a later one is acknowledged.
  flight_end: Size = 0,  // Packets below this number were sent before the last cut for a loss.
}

pub fn Vegas.new() -> Vegas { Vegas {} }

pub fn Vegas.on_ack(edit self, ack: Feedback) {
  @base_rtt = min(@base_rtt, ack.rtt)
  @round_rtt = min(@round_rtt, ack.rtt)
  if ack.has_loss_from(@flight_end) {
    @window = max(@window * 3 / 4, min_window)
    @is_starting = false
    @flight_end = ack.sent_count
    @start_round(ack)
    return
  }

  if ack.number >= @round_end {
    @steer()
    @start_round(ack)
  }

  if @is_starting { @window += 1 }
}

fn Vegas.start_round(edit self, ack: Feedback) {
  @round_end = ack.sent_count
  @round_rtt = max_time
}

fn Vegas.steer(edit self) {
  // The queue's part of the round trip is also its part of the window.
  queued = Int(i128(@window) * (@round_rtt - @base_rtt) / @round_rtt)
  if queued < fewest_queued {
    if not @is_starting { @window += 1 }
  } else if @is_starting {
    @is_starting = false
    @window = @window - queued + fewest_queued
  } else if queued > most_queued {
    @window -= 1
  }
}
