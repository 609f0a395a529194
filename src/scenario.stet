// What the user asks to have simulated.
import random { Rng }
import ./tuning { ControllerKind, Tuning }
import ./units { Burst, Chance, PacketSize, QueueSize, Rate, Time }

pub data Scenario {
  duration: Time,
  warmup: Time,
  seed: Int,
  controllers: List<ControllerSpec> = built_in_controllers(),  // Then come any that it defines.
  links: List<LinkSpec>,
  flows: List<FlowSpec>,
} where warmup < duration

pub fn Scenario.all_flows(self) -> List<Size> { List.filled_by(@flows.size, flow => flow) }

pub fn Scenario.flows_that_start(self) -> List<Size> {
  @all_flows().filter(flow => @flows[flow].start < @duration)
}

// Each link and each flow has random numbers of its own, which no other draws from.
pub fn Scenario.link_rng(self, link: Size) -> Rng { random.stream(@seed, 2 * link) }
pub fn Scenario.flow_rng(self, flow: Size) -> Rng { random.stream(@seed, 2 * flow + 1) }

// From when a link starts to send one of a flow's packets until its last bit reaches the far end.
pub fn Scenario.crossing_time(self, flow: Size, link: Size) -> Int {
  units.sending_time(@flows[flow].packet, @links[link].rate) + @links[link].delay
}

pub data LinkSpec { name: Text, rate: Rate, delay: Time, queue: QueueSize, loss: Chance }

pub data ControllerSpec { name: Text, tuning: Tuning }

pub fn built_in_controllers() -> List<ControllerSpec> {
  ControllerKind.all.map(base => ControllerSpec { name: base.name, tuning: Tuning(base) })
}

pub data FlowSpec {
  name: Text,
  controller: Size,  // As a position in the scenario's list.
  path: Route,
  packet: PacketSize,
  burst: Burst,
  return_delay: Time,  // How long an acknowledgment takes to get back to the sender.
  jitter: Time,        // The longest that the receiver holds one back, at random.
  start: Time,
  stop: Time,
} where start < stop

// The links that a flow crosses, in order, as positions in the scenario's list.
pub type Route = List<Size> where it.size > 0

// Whether it has a link, and has none twice.
pub spec fn is_valid_path(path: [Size], link_count: Int) -> Bool {
  path.size > 0 and every step, link in path {
    link < link_count and every earlier in 0..step { path[earlier] != link }
  }
}

pub spec fn Scenario.has_valid_paths(self) -> Bool {
  every flow in @flows { is_valid_path(flow.path, @links.size) }
}
