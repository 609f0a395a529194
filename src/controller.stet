// The controllers, as a sender sees them.
import ./bbr { Bbr }
import ./feedback { Feedback, Routine, Skipped, Window }
import ./reno { Reno }
import ./tuning { ControllerKind, Tuning }
import ./vegas { Vegas }
import ./units { Time }

pub type Controller = loss(Reno) | delay(Vegas) | bandwidth(Bbr)

pub fn Controller.new(tuning: Tuning) -> Controller {
  claim result.tuning() == tuning and result.kind() == tuning.base and result.is_sound()

  match tuning.base {
    :loss => :loss(Reno(tuning))
    :delay => :delay(Vegas(tuning))
    :bandwidth => :bandwidth(Bbr(tuning))
  }
}

pub spec fn Controller.kind(self) -> ControllerKind {
  match self {
    :loss(_) => :loss
    :delay(_) => :delay
    :bandwidth(_) => :bandwidth
  }
}

pub spec fn Controller.tuning(self) -> Tuning {
  match self {
    :loss(reno) => reno.tuning
    :delay(vegas) => vegas.tuning
    :bandwidth(bbr) => bbr.tuning
  }
}

// The packets below this number were sent before its last cut.
pub spec fn Controller.flight_end(self) -> Int {
  match self {
    :loss(reno) => reno.flight_end
    :delay(vegas) => vegas.flight_end
    :bandwidth(bbr) => bbr.flight_end()
  }
}

pub spec fn Controller.is_sound(self) -> Bool {
  if self is :bandwidth(bbr) { bbr.is_sound() } else { true }
}

pub spec fn Controller.is_settled(self) -> Bool {
  if self is :bandwidth(bbr) { bbr.is_settled() } else { true }
}

pub fn Controller.window(self) -> Window {
  claim @tuning().permits(result)

  match self {
    :loss(reno) => reno.window
    :delay(vegas) => vegas.window
    :bandwidth(bbr) => bbr.window()
  }
}

// The least time to leave between one packet and the next.
pub fn Controller.pacing_gap(self) -> Int {
  match self {
    :loss(_) | :delay(_) => 0
    :bandwidth(bbr) => bbr.pacing_gap
  }
}

pub fn Controller.on_ack(edit self, ack: Feedback) {
  claim @kind() == (old self).kind() and @tuning() == (old self).tuning()
  claim if (old self).is_sound() { @is_sound() and @is_settled() }

  match edit self {
    :loss(reno) => reno.on_ack(ack)
    :delay(vegas) => vegas.on_ack(ack)
    :bandwidth(bbr) => bbr.on_ack(ack)
  }
}

// Which acknowledgments are routine from now on. None of them can be for a packet below `next`.
pub fn Controller.routine(self, next: Size) -> Routine {
  claim if @is_sound() and @is_settled() { @allows(result, @nothing_skipped(next)) }

  match self {
    :loss(reno) => reno.routine(next)
    :delay(vegas) => vegas.routine(next)
    :bandwidth(bbr) => bbr.routine(next)
  }
}

// Where a sender starts counting from, when its next acknowledgment can't be for one below `next`.
pub fn Controller.nothing_skipped(self, next: Size) -> Skipped {
  Skipped { count: 0, last_number: next - 1, window: @window(), lowest_gap: @gap_to_beat() }
}

// A delivery rate only matters if its gap is below this.
fn Controller.gap_to_beat(self) -> Time {
  match self {
    :loss(_) | :delay(_) => 0
    :bandwidth(bbr) => bbr.round_gap()
  }
}

// Whether `routine` is right for this controller, once it has missed what's `skipped`.
pub spec fn Controller.allows(self, routine: Routine, skipped: Skipped) -> Bool {
  is_up_to_date = skipped.window == @window() and skipped.lowest_gap == @gap_to_beat()
  is_right = routine.least_gap <= skipped.lowest_gap and match self {
    :loss(reno) => reno.allows(routine, skipped)
    :delay(vegas) => vegas.allows(routine, skipped)
    :bandwidth(bbr) => bbr.allows(routine, skipped)
  }

  if skipped.count == 0 {
    is_up_to_date and (routine.end_number == 0 or is_right)
  } else {
    skipped.count > 0 and is_right
  }
}

// Whether catching up on what's `skipped` would make it the same as `informed`.
pub spec fn Controller.trails(self, informed: Controller, skipped: Skipped) -> Bool {
  if skipped.count == 0 { return informed == self }
  match self {
    :loss(reno) => informed is :loss(other) and reno.trails(other, skipped)
    :delay(vegas) => informed is :delay(other) and vegas.trails(other, skipped)
    :bandwidth(bbr) => informed is :bandwidth(other) and bbr.trails(other, skipped)
  }
}

pub fn Controller.catch_up(edit self, skipped: Skipped) {
  proved require if @kind() == :loss { skipped.window >= @window() }
  proved require @tuning().permits(skipped.window) and skipped.count >= 0
  claim (old self).trails(self, skipped)

  if skipped.count == 0 { return }
  match edit self {
    :loss(reno) => reno.catch_up(skipped)
    :delay(vegas) => vegas.catch_up(skipped)
    :bandwidth(bbr) => bbr.catch_up(skipped)
  }
}

// What it becomes when it's told of an acknowledgment. This is for proofs, to which it's none if
// the controller would panic.
pub fn Controller.told(self, ack: Feedback) -> Controller? {
  var next = copy self
  next.on_ack(ack)
  next
}

// Once a flight has had its cut, another loss from it does nothing to the window, whatever the
// base.
pub proof fn an_old_loss_is_as_good_as_none(
  controller: Controller,
  ack: Feedback,
  next: Controller,
  spared: Controller,
) {
  require not ack.has_loss_from(controller.flight_end())
  require controller.told(ack) == next, controller.told(Feedback { ..ack, lost: 0 }) == spared
  claim next.window() == spared.window() and next.flight_end() == controller.flight_end()

  cases controller
}

// Skipping a routine acknowledgment, and catching up later, is the same as being told of it.
pub proof fn skipping_is_as_good_as_telling(
  controller: Controller,
  informed: Controller,
  routine: Routine,
  ack: Feedback,
  before: Skipped,
  after: Skipped,
  next: Controller,
) {
  require controller.is_sound(), controller.allows(routine, before)
  require controller.trails(informed, before)
  require routine.covers(ack), after.adds(before, routine, ack)
  require informed.told(ack) == next
  claim controller.trails(next, after)

  cases controller
}
