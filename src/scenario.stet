// What the user asks to have simulated.
import ./units { PacketSize, QueueSize, Rate, Time }

pub data Scenario { duration: Time, warmup: Time, links: List<LinkSpec>, flows: List<FlowSpec> }
  where warmup < duration

pub data LinkSpec { name: Text, rate: Rate, delay: Time, queue: QueueSize }

pub data FlowSpec {
  name: Text,
  controller: ControllerKind,
  path: Route,
  packet: PacketSize,
  return_delay: Time,  // How long an acknowledgment takes to get back to the sender.
}

// The links that a flow crosses, in order, as positions in the scenario's list.
pub type Route = List<Size> where it.size > 0

pub type ControllerKind = loss
