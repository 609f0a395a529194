// The constants of a controller, which a scenario's settings can replace.
import ./feedback { Window, min_window }

// The built-in controllers, and the window that each never falls below.
pub table ControllerKind | floor: Window {
  loss                   | min_window
  delay                  | min_window
  bandwidth              | 4
}

// The most packets that a setting can give.
pub const most_packets = 1_000_000

// What `max_window` is if there's none. No window could grow this far.
pub const no_max_window = Int.max_value()

pub data Tuning {
  base: ControllerKind,
  first_window: Window = 10,
  max_window: Window = no_max_window,
} where base.floor <= first_window <= max_window

// The tuning of a built-in controller.
pub fn Tuning.new(base: ControllerKind) -> Tuning { Tuning { base } }

pub spec fn Tuning.permits(self, window: Int) -> Bool { @base.floor <= window <= @max_window }

// The window with one more packet, if it may have one.
pub fn Tuning.grown(self, window: Window) -> Window {
  if window < @max_window { window + 1 } else { window }
}
