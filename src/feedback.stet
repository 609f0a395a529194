// What every controller is told.
import ./units { Time, max_time }

// Windows count packets. All of a flow's packets have one size.
pub const min_window = 2

pub type Window = Int where it >= min_window

// A measured delivery rate: so many packets were acknowledged in about the last round trip.
pub data DeliveryRate { packets: Size, span: Time } where packets > 0 and span > 0

// What a sender learns from one acknowledgment. Packets are numbered from 0 as they're sent.
pub data Feedback {
  now: Time,
  number: Size,      // The packet that was acknowledged.
  rtt: Time,         // How long ago it was sent.
  lost: Size,        // How many packets just before it are now known to be lost.
  sent_count: Size,  // How many packets have been sent so far.
  delivery: DeliveryRate,
} where lost <= number < sent_count and rtt > 0

// Whether this reports the loss of a packet whose number is `first` or higher.
pub fn Feedback.has_loss_from(self, first: Size) -> Bool {
  claim result == any packet in @number - @lost..@number { packet >= first }

  @lost > 0 and @number - 1 >= first
}

// Most acknowledgments are routine: all they do is add a packet to the window, up to a ceiling. A
// controller says which those are, so that it needn't be told of each. One is routine if it's
// within every limit here. The default has none.
pub data Routine {
  end_number: Int = 0,     // Its number is below this.
  until: Time = max_time,  // It comes no later than this.
  most_lost: Int = Int.max_value(),
  least_rtt: Time = 0,
  least_in_flight: Int = 0,  // After it.
  least_gap: Time = 0,       // Between packets, at its delivery rate.
  ceiling: Window = min_window,
}

pub spec fn Routine.covers(self, ack: Feedback) -> Bool {
  ack.number < @end_number
    and ack.now <= @until
    and ack.lost <= @most_lost
    and ack.rtt >= @least_rtt
    and ack.sent_count - (ack.number + 1) >= @least_in_flight
    and ack.delivery.gap() >= @least_gap
}

// What a controller is told of the routine acknowledgments since it last had one in full.
pub data Skipped { count: Int, last_number: Int, window: Window, lowest_gap: Time }

// Whether this is `before` with one more routine acknowledgment.
pub spec fn Skipped.adds(self, before: Skipped, routine: Routine, ack: Feedback) -> Bool {
  @count == before.count + 1
    and before.last_number < @last_number == ack.number
    and @window == min(before.window + 1, routine.ceiling)
    and @lowest_gap == min(before.lowest_gap, ack.delivery.gap())
}

// The time between packets at this rate, rounded up.
pub fn DeliveryRate.gap(self) -> Time { (@span + @packets - 1) / @packets }
