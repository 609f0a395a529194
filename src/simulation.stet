// The event loop, which joins the senders to the network.
//
// A packet costs one event for each link and one for its acknowledgment. Of events at the same
// time, the links' come first and then the flows', each in the scenario's order.
import random { Rng }
import ./agenda { Agenda, idle }
import ./link { Packet }
import ./meters { Meters }
import ./network { Ledger, Network, Outcome }
import ./scenario { FlowSpec, Scenario }
import ./sender { Sender }
import ./units { PacketSize, Time }

// An acknowledgment on its way back. It's never queued or lost.
data Ack { number: Size, held_for: Int, arrives_at: Int }

type Flow {
  sender: Sender,
  packet_size: PacketSize,
  return_delay: Time,
  jitter: Time,
  start: Time,
  stop: Time,
  rng: Rng,
  acks: Deque<Ack> = Deque(),
}

fn Flow.new(plan: FlowSpec, rng: Rng) -> Flow {
  Flow {
    sender: Sender(plan.controller),
    packet_size: plan.packet,
    return_delay: plan.return_delay,
    jitter: plan.jitter,
    start: plan.start,
    stop: plan.stop,
    rng,
  }
}

// Sends an acknowledgment back, and returns when it will arrive. It never overtakes another.
fn Flow.acknowledge(edit self, now: Time, number: Size) -> Int {
  unhindered = now + @return_delay + @rng.below(@jitter + 1)
  arrives_at = max(unhindered, @acks.last()?.arrives_at else now)
  @acks.push_back(Ack { number, held_for: arrives_at - (now + @return_delay), arrives_at })
  arrives_at
}

fn Flow.next_event(self) -> Int {
  next = min(@acks.first()?.arrives_at else idle, max(@sender.ready_at(), @start))
  if next < @stop { next } else { idle }
}

pub type Simulation {
  network: Network,
  flows: List<Flow>,
  link_count: Size,
  agenda: Agenda,  // Its sources are the links, and then the flows.
  now: Time = 0,
}

pub fn Simulation.new(scenario: Scenario) -> Simulation {
  link_count = scenario.links.size
  flows = List.filled_by(
    scenario.flows.size,
    index => Flow(scenario.flows[index], scenario.flow_rng(index)),
  )

  var agenda = Agenda(link_count + flows.size)
  for index, flow in flows { agenda.set(link_count + index, flow.next_event()) }
  Simulation { network: Network(scenario), flows, link_count, agenda }
}

// Runs the events that come before `end`, and returns what was counted since the last call.
pub fn Simulation.run_until(edit self, end: Time) -> Meters {
  require end >= @now

  var meters = Meters(@link_count, @flows.size)
  loop {
    event = @agenda.first()
    if event.at >= end { break }
    @now = event.at
    if event.source < @link_count {
      @run_link(event.source, edit meters)
    } else {
      @run_flow(event.source - @link_count, edit meters)
    }
  }

  @now = end
  meters
}

pub fn Simulation.window(self, flow: Size) -> Int { @flows[flow].sender.window() }

pub fn Simulation.ledger(edit self) -> Ledger {
  claim result.sent == result.delivered + result.dropped + result.queued + result.in_transit

  @network.ledger(@now)
}

fn Simulation.run_link(edit self, link: Size, edit meters: Meters) {
  (packet, outcome) = @network.pass_on(@now, link)
  meters.links[link].carried_bytes += packet.size
  @agenda.set(link, @network.next_arrival(link) else idle)
  @follow_up(packet, outcome, edit meters)
}

fn Simulation.run_flow(edit self, index: Size, edit meters: Meters) {
  edit flow = @flows[index]
  if flow.acks.first() is some(ack) and ack.arrives_at <= @now {
    flow.sender.on_ack(@now, ack.number, ack.held_for)
    flow.acks.pop_front()
  }

  while @flows[index].sender.send(@now) is some(transmission) {
    packet = Packet { flow: index, number: transmission.number, size: @flows[index].packet_size }
    meters.flows[index].sent += 1
    @follow_up(packet, @network.send(@now, packet), edit meters)
  }

  @agenda.set(@link_count + index, @flows[index].next_event())
}

// Counts what happened to a packet, and schedules what comes of it.
fn Simulation.follow_up(edit self, packet: Packet, outcome: Outcome, edit meters: Meters) {
  match outcome {
    :accepted(link, wait) => {
      meters.links[link].add_accepted(wait)
      @agenda.bring_forward(link, @network.next_arrival(link) else idle)
    }
    :dropped(link) => {
      meters.links[link].dropped += 1
      meters.flows[packet.flow].dropped += 1
    }
    :delivered => {
      edit flow = @flows[packet.flow]
      if @now >= flow.stop { return }
      meters.flows[packet.flow].add_delivered(packet.waited)
      arrives_at = flow.acknowledge(@now, packet.number)
      if arrives_at < flow.stop { @agenda.bring_forward(@link_count + packet.flow, arrives_at) }
    }
  }
}
