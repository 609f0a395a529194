// The controllers, as a sender sees them.
import ./feedback { Feedback, Window }
import ./reno { Reno }
import ./scenario { ControllerKind }
import ./vegas { Vegas }

pub type Controller = loss(Reno) | delay(Vegas)

pub fn Controller.new(kind: ControllerKind) -> Controller {
  match kind {
    :loss => :loss(Reno())
    :delay => :delay(Vegas())
  }
}

pub fn Controller.window(self) -> Window {
  match self {
    :loss(reno) => reno.window
    :delay(vegas) => vegas.window
  }
}

pub fn Controller.on_ack(edit self, ack: Feedback) {
  match edit self {
    :loss(reno) => reno.on_ack(ack)
    :delay(vegas) => vegas.on_ack(ack)
  }
}
