// The controllers, as a sender sees them.
import ./bbr { Bbr }
import ./feedback { Feedback, Window }
import ./reno { Reno }
import ./scenario { ControllerKind }
import ./vegas { Vegas }

pub type Controller = loss(Reno) | delay(Vegas) | bandwidth(Bbr)

pub fn Controller.new(kind: ControllerKind) -> Controller {
  match kind {
    :loss => :loss(Reno())
    :delay => :delay(Vegas())
    :bandwidth => :bandwidth(Bbr())
  }
}

pub fn Controller.window(self) -> Window {
  match self {
    :loss(reno) => reno.window
    :delay(vegas) => vegas.window
    :bandwidth(bbr) => bbr.window()
  }
}

// The least time to leave between one packet and the next.
pub fn Controller.pacing_gap(self) -> Int {
  match self {
    :loss(_) | :delay(_) => 0
    :bandwidth(bbr) => bbr.pacing_gap
  }
}

pub fn Controller.on_ack(edit self, ack: Feedback) {
  match edit self {
    :loss(reno) => reno.on_ack(ack)
    :delay(vegas) => vegas.on_ack(ack)
    :bandwidth(bbr) => bbr.on_ack(ack)
  }
}
