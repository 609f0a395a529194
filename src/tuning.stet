// The constants of a controller, which a scenario's settings can replace.
import ./feedback { Window, min_window }

// A setting may have two decimal places, so it's kept in hundredths: `12.5%` is 1250, and `2`
// is 200.
pub const hundredths = 100
pub const whole = 100 * hundredths
pub type Percentage = Int where 0 <= it <= whole

pub type Surge = Int where hundredths <= it <= 90 * hundredths
pub type Headroom = Int where hundredths <= it <= 10 * hundredths

// The built-in controllers, the window that each never falls below, and what a loss takes off.
pub table ControllerKind | floor: Window | cut: Percentage? {
  loss                   | min_window    | whole / 2
  delay                  | min_window    | whole / 4
  bandwidth              | 4             | none
}

// What a window gains in each round trip.
pub type Growth = packets(GrowthAmount) | percent(GrowthAmount)
pub type GrowthAmount = Int where 1 <= it <= 100 * hundredths

// The most packets that a setting can give.
pub const most_packets = 1_000_000
pub type Queued = Int where 1 <= it <= most_packets

// What `max_window` is if there's none. No window could grow this far.
pub const no_max_window = Int.max_value()

pub data Tuning {
  base: ControllerKind,
  first_window: Window = 10,
  max_window: Window = no_max_window,
  cut: Percentage?,
  growth: Growth = :packets(hundredths),
  fewest_queued: Queued = 2,
  most_queued: Queued = 4,
  surge: Surge = whole / 4,
  headroom: Headroom = 2 * hundredths,
}
  where base.floor <= first_window <= max_window
    and fewest_queued <= most_queued
    and (cut is not none or base == :bandwidth)

// The tuning of a built-in controller.
pub fn Tuning.new(base: ControllerKind) -> Tuning { Tuning { base, cut: base.cut } }

pub spec fn Tuning.permits(self, window: Int) -> Bool { @base.floor <= window <= @max_window }

// The window with one more packet, if it may have one.
pub fn Tuning.grown(self, window: Window) -> Window {
  if window < @max_window { window + 1 } else { window }
}

// What a loss leaves of a window: all but the cut, rounded down, and at least the floor.
pub spec fn Tuning.left_by_cut(self, window: Int) -> Int {
  if @cut is some(cut) { max(window * (10_000 - cut) / 10_000, @base.floor) } else { window }
}

pub fn Tuning.after_cut(self, window: Window) -> Window {
  proved require @cut is not none
  claim result == @left_by_cut(window)

  // A loss never makes a window larger.
  claim if @permits(window) { @permits(result) and result <= window }

  cut = @cut else panic("only a controller with a cut reacts to loss")
  max(window * (whole - cut) / whole, @base.floor)
}

// Whether a count of acknowledgments has reached the window, or 100%, divided by the growth.
pub spec fn Tuning.earns_packet(self, window: Int, count: Int) -> Bool {
  match @growth {
    :packets(amount) => count * amount >= window * 100
    :percent(amount) => count * amount >= 10_000
  }
}

// How many acknowledgments earn a window its next packet, once the doubling is over.
pub fn Tuning.acks_to_grow(self, window: Window) -> Int {
  claim @earns_packet(window, result) and not @earns_packet(window, result - 1)

  match @growth {
    :packets(amount) => (window * hundredths).ceil_div(amount)
    :percent(amount) => whole.ceil_div(amount)
  }
}
