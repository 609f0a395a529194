// The part of a sender that every controller shares: it obeys the window and detects losses.
//
// As in QUIC, every packet has a new number, even if it replaces a lost one. A path never reorders
// packets, so an acknowledgment shows that every earlier packet that has had none is lost. If a
// whole window is lost, none comes, so the sender prompts one with a probe that repeats old data.
import ./controller { Controller }
import ./feedback { Delivery, Feedback, Window }
import ./ring { Ring }
import ./scenario { ControllerKind }
import ./units { Time }

const first_probe_timeout = units.second

pub data Transmission { number: Size, is_probe: Bool }

// What's remembered of a packet until it's acknowledged or known to be lost.
data Sent { at: Time, progress: Progress }

// How many packets had been acknowledged by a certain time. Two of these give a delivery rate.
data Progress { acknowledged: Size, at: Time }

pub type Sender {
  controller: Controller,
  outstanding: Ring<Sent> = Ring(),  // The latest packets, by number.
  progress: Progress = Progress { acknowledged: 0, at: 0 },
  paced_until: Int = 0,
  smoothed_rtt: Time? = none,
  quiet_since: Time = 0,  // When a packet was last sent or acknowledged.
  probe_timeout: Int = first_probe_timeout,
}

pub fn Sender.new(kind: ControllerKind) -> Sender { Sender { controller: Controller(kind) } }

pub fn Sender.window(self) -> Window { @controller.window() }
pub fn Sender.in_flight(self) -> Int { @outstanding.size() }
pub fn Sender.sent_count(self) -> Int { @outstanding.end }

// The packet has to be in flight.
pub fn Sender.sent_at(self, number: Int) -> Time { @outstanding.at(number).at }

fn Sender.has_room(self) -> Bool { @in_flight() < @window() }

// The earliest time at which `send` gives a packet, unless an acknowledgment comes first.
pub fn Sender.ready_at(self) -> Int {
  if @has_room() { max(@paced_until, @quiet_since) } else { @quiet_since + @probe_timeout }
}

// Returns the next packet, if it's time for one.
pub fn Sender.send(edit self, now: Time) -> Transmission? {
  claim (result is not none) == (now >= (old self).ready_at())
  claim @in_flight() == (old self).in_flight() + if result is none { 0 } else { 1 }
  claim @window() == (old self).window()

  // New data never goes beyond the window.
  claim if result is some(packet) and not packet.is_probe { @in_flight() <= @window() }

  // Nor can probes stand in for it: each needs a silence, and the next needs one twice as long.
  claim if result is some(packet) and packet.is_probe {
    now - old @quiet_since >= old @probe_timeout
      and @quiet_since == now
      and @probe_timeout == 2 * old @probe_timeout
  }

  if now < @ready_at() { return none }
  packet = Transmission { number: @sent_count(), is_probe: not @has_room() }
  if packet.is_probe { @probe_timeout *= 2 }

  // Time with nothing in flight says nothing about how fast the path delivers.
  if @in_flight() == 0 { @progress.at = now }
  @outstanding.push(Sent { at: now, progress: @progress })
  @paced_until = now + @controller.pacing_gap()
  @quiet_since = now
  packet
}

// Acknowledgments have to come in the order of their numbers. As in QUIC, each says how long the
// receiver held it back, so that a controller doesn't take that time for the network's.
pub fn Sender.on_ack(edit self, now: Time, number: Size, held_for: Time = 0) {
  require @sent_count() - @in_flight() <= number < @sent_count()

  // Every packet after this one is still in flight.
  claim @sent_count() == (old self).sent_count() and @in_flight() == @sent_count() - (number + 1)

  lost = number - @outstanding.start
  sent = @outstanding.at(number)
  @outstanding.remove_before(number + 1)

  waited = now - sent.at
  smoothed_rtt = (7 * (@smoothed_rtt else waited) + waited) / 8
  @smoothed_rtt = smoothed_rtt
  @probe_timeout = 2 * smoothed_rtt
  @quiet_since = now

  @progress = Progress { acknowledged: @progress.acknowledged + 1, at: now - held_for }
  delivery = Delivery {
    packets: @progress.acknowledged - sent.progress.acknowledged,
    span: @progress.at - sent.progress.at,
  }

  @controller.on_ack(Feedback {
    now,
    number,
    rtt: waited - held_for,
    lost,
    sent_count: @sent_count(),
    delivery,
  })
}
