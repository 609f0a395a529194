// The controllers, as a sender sees them.
import ./bbr { Bbr }
import ./feedback { Feedback, Routine, Skipped, Window }
import ./reno { Reno }
import ./scenario { ControllerKind }
import ./vegas { Vegas }
import ./units { Time }

pub type Controller = loss(Reno) | delay(Vegas) | bandwidth(Bbr)

pub fn Controller.new(kind: ControllerKind) -> Controller {
  match kind {
    :loss => :loss(Reno())
    :delay => :delay(Vegas())
    :bandwidth => :bandwidth(Bbr())
  }
}

pub fn Controller.window(self) -> Window {
  match self {
    :loss(reno) => reno.window
    :delay(vegas) => vegas.window
    :bandwidth(bbr) => bbr.window()
  }
}

// The least time to leave between one packet and the next.
pub fn Controller.pacing_gap(self) -> Int {
  match self {
    :loss(_) | :delay(_) => 0
    :bandwidth(bbr) => bbr.pacing_gap
  }
}

pub fn Controller.on_ack(edit self, ack: Feedback) {
  match edit self {
    :loss(reno) => reno.on_ack(ack)
    :delay(vegas) => vegas.on_ack(ack)
    :bandwidth(bbr) => bbr.on_ack(ack)
  }
}

// Which acknowledgments are routine from now on. None of them can be for a packet below `next`.
pub fn Controller.routine(self, next: Int) -> Routine {
  match self {
    :loss(reno) => reno.routine(next)
    :delay(vegas) => vegas.routine(next)
    :bandwidth(bbr) => bbr.routine()
  }
}

// A delivery rate only matters if its gap is below this.
pub fn Controller.gap_to_beat(self) -> Time {
  match self {
    :loss(_) | :delay(_) => 0
    :bandwidth(bbr) => bbr.round_gap()
  }
}

pub fn Controller.catch_up(edit self, skipped: Skipped) {
  match edit self {
    :loss(reno) => reno.catch_up(skipped)
    :delay(vegas) => vegas.catch_up(skipped)
    :bandwidth(bbr) => bbr.catch_up(skipped)
  }
}
