// A plain sender, which tells its controller of every acknowledgment, and gives one packet at a
// time.
import ./controller { Controller }
import ./feedback { DeliveryRate, Feedback, Window }
import ./tuning { Tuning }
import ./units { Burst, Time }

const first_probe_timeout = units.second

pub data Transmission { number: Size, is_probe: Bool }

// What's remembered of a packet until it's acknowledged or known to be lost.
data Sent { at: Time, progress: Progress }

// How many packets had been acknowledged by a certain time. Two of these give a delivery rate.
data Progress { acknowledged: Size, at: Time }

pub type PlainSender {
  controller: Controller,
  burst: Burst,
  left_in_burst: Size = 0,
  outstanding: Deque<Sent> = Deque(),  // The latest packets, oldest first.
  sent_count: Size = 0,
  progress: Progress = Progress { acknowledged: 0, at: 0 },
  paced_until: Int = 0,
  smoothed_rtt: Time? = none,
  quiet_since: Time = 0,  // When a packet was last sent or acknowledged.
  probe_timeout: Int = first_probe_timeout,
}

pub fn PlainSender.new(tuning: Tuning, burst: Burst) -> PlainSender {
  PlainSender { controller: Controller(tuning), burst }
}

pub fn PlainSender.window(self) -> Window { @controller.window() }
pub fn PlainSender.in_flight(self) -> Size { @outstanding.size }

fn PlainSender.room(self) -> Int { @window() - @in_flight() }
fn PlainSender.waits_for_room(self) -> Bool { @room() < @burst and not @outstanding.is_empty() }

// The earliest time at which `send` gives a packet, unless an acknowledgment comes first.
pub fn PlainSender.ready_at(self) -> Int {
  if @left_in_burst > 0 { return @quiet_since }
  if @waits_for_room() { @quiet_since + @probe_timeout } else { max(@paced_until, @quiet_since) }
}

// Returns the next packet, if it's time for one.
pub fn PlainSender.send(edit self, now: Time) -> Transmission? {
  if now < @ready_at() { return none }
  is_first = @left_in_burst == 0
  packet = Transmission { number: @sent_count, is_probe: is_first and @waits_for_room() }
  if packet.is_probe { @probe_timeout *= 2 }
  if is_first {
    @left_in_burst = if packet.is_probe { 1 } else { min(@burst, @room()) }
    @paced_until = now
  }

  // Time with nothing in flight says nothing about how fast the path delivers.
  if @outstanding.is_empty() { @progress.at = now }
  @outstanding.push_back(Sent { at: now, progress: @progress })
  @paced_until += @controller.pacing_gap()
  @left_in_burst -= 1
  @sent_count += 1
  @quiet_since = now
  packet
}

// Acknowledgments have to come in the order of their numbers. As in QUIC, each says how long the
// receiver held it back, so that a controller doesn't take that time for the network's.
pub fn PlainSender.on_ack(edit self, now: Time, number: Size, held_for: Time = 0) {
  lost = number - (@sent_count - @in_flight())
  sent = @outstanding[lost]
  for done in 0..lost + 1 { @outstanding.pop_front() }

  waited = now - sent.at
  smoothed_rtt = (7 * (@smoothed_rtt else waited) + waited) / 8
  @smoothed_rtt = smoothed_rtt
  @probe_timeout = 2 * smoothed_rtt
  @quiet_since = now

  @progress = Progress { acknowledged: @progress.acknowledged + 1, at: now - held_for }
  delivery = DeliveryRate {
    packets: @progress.acknowledged - sent.progress.acknowledged,
    span: @progress.at - sent.progress.at,
  }

  @controller.on_ack(Feedback {
    now,
    number,
    rtt: waited - held_for,
    lost,
    sent_count: @sent_count,
    delivery,
  })
}
