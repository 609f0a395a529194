// The controllers, as a sender sees them.
import ./feedback { Feedback, Window }
import ./reno { Reno }
import ./scenario { ControllerKind }

pub type Controller = loss(Reno)

pub fn Controller.new(kind: ControllerKind) -> Controller {
  match kind {
    :loss => :loss(Reno())
  }
}

pub fn Controller.window(self) -> Window {
  match self {
    :loss(reno) => reno.window
  }
}

pub fn Controller.on_ack(edit self, ack: Feedback) {
  match edit self {
    :loss(reno) => reno.on_ack(ack)
  }
}
