// The part of a sender that every controller shares: it obeys the window and detects losses.
//
// As in QUIC, every packet has a new number, even if it replaces a lost one. A path never reorders
// packets, so an acknowledgment shows that every earlier packet that has had none is lost. If a
// whole window is lost, none comes, so the sender prompts one with a probe that repeats old data.
import ./controller { Controller, skipping_is_as_good_as_telling }
import ./feedback { DeliveryRate, Feedback, Routine, Skipped, Window }
import ./ring { Ring }
import ./tuning { Tuning }
import ./units { Burst, Time, max_time }

const first_probe_timeout = units.second

// A large window's packets don't fit in the cache, so they're fetched this many ahead.
const prefetch_distance = 32

// Packets that leave at the same instant, from this number on.
pub data Transmission { number: Int, count: Burst = 1, is_probe: Bool }

// What's remembered of a packet until it's acknowledged or known to be lost.
data Sent { at: Time, progress: Progress }

// How many packets had been acknowledged by a certain time. Two of these give a delivery rate.
data Progress { acknowledged: Int, at: Time }

// How things stood when a packet was sent.
spec data Departure { oldest: Int, window: Int, is_probe: Bool }

// New data never goes beyond the window.
spec fn fit_their_windows(departures: [Departure]) -> Bool {
  every number, sent in departures { sent.is_probe or number + 1 - sent.oldest <= sent.window }
}

pub type Sender {
  controller: Controller,
  burst: Burst,
  outstanding: Ring<Sent> = Ring(),  // The latest packets, by number.
  progress: Progress = Progress { acknowledged: 0, at: 0 },
  paced_until: Int = 0,
  smoothed_rtt: Time = 0,
  pub readonly total_rtt: i128 = 0,  // Of all that were acknowledged.
  quiet_since: Time,                 // When it started, or a packet was last sent or acknowledged.
  probe_timeout: Int = first_probe_timeout,

  // These stand in for the controller while acknowledgments are routine.
  routine: Routine = Routine {},
  skipped: Skipped,
  pacing_gap: Int = 0,

  // A controller that's told of every acknowledgment. It's none if that would have panicked.
  informed: ProofOnly<Controller?>,
  departures: ProofOnly<List<Departure>> = proof_only([]),
}
  // Every packet that was ever sent is on record, and kept to the window of its time.
  claim @departures.size == @outstanding.end and fit_their_windows(@departures)

  claim @controller.is_sound() and @controller.allows(@routine, @skipped)
  claim @skipped.last_number < @outstanding.start and @skipped.count <= @progress.acknowledged
  claim if @informed is some(informed) { @controller.trails(informed, @skipped) }

  // The window is the one that the controller would have, had it missed nothing.
  claim if @informed is some(informed) { @skipped.window == informed.window() }

  // It's never above its max-window, or below its floor.
  claim @tuning().permits(@skipped.window)

  // A cut takes in all that had been sent, and a loss-driven window only shrinks by one cut.
  claim every method { @cuts_at_most_once(old self) }

  claim every method { @burst == old @burst }

pub spec fn Sender.tuning(self) -> Tuning { @controller.tuning() }
pub spec fn Sender.is_loss_driven(self) -> Bool { @controller.kind() == :loss }
pub spec fn Sender.reacts_to_loss(self) -> Bool { @tuning().cut is not none }
pub spec fn Sender.flight_end(self) -> Int { @controller.flight_end() }

pub spec fn Sender.has_cut(self, before: Sender) -> Bool { @flight_end() != before.flight_end() }

pub spec fn Sender.cuts_at_most_once(self, before: Sender) -> Bool {
  @controller.kind() == before.controller.kind()
    and @tuning() == before.tuning()
    and if @has_cut(before) {
      before.flight_end() < before.sent_count() <= @flight_end()
        and (not @is_loss_driven() or @window() >= @tuning().left_by_cut(before.window()))
    } else {
      not @is_loss_driven() or @window() >= before.window()
    }
}

// Whether these acknowledgments show the loss of a packet whose number is `first` or higher.
pub spec fn Sender.shows_loss_from(self, acks: [Ack], first: Int) -> Bool {
  any index, ack in acks { ack.number > max(first, @oldest_after(acks[..index])) }
}

pub fn Sender.new(tuning: Tuning, start: Time, burst: Burst) -> Sender {
  claim result.is_loss_driven() == (tuning.base == :loss) and result.flight_end() == 0
  claim result.tuning() == tuning and result.window() == tuning.first_window
  claim result.sent_count() == 0 and result.burst == burst and result.informed == result.controller

  fresh = Controller(tuning)
  Sender {
    controller: fresh,
    burst,
    quiet_since: start,
    skipped: fresh.nothing_skipped(0),
    informed: proof_only(fresh),
  }
}

pub fn Sender.window(self) -> Window { @skipped.window }
pub fn Sender.in_flight(self) -> Int { @outstanding.size() }
pub fn Sender.sent_count(self) -> Int { @outstanding.end }

// The packets from this one on are in flight. Each earlier one was acknowledged or shown to be
// lost.
pub fn Sender.oldest(self) -> Int { @outstanding.start }

// Whether these are for packets in flight, in the order that they were sent.
pub fn Sender.awaits(self, acks: [Ack]) -> Bool {
  every index, ack in acks {
    @oldest() <= ack.number < @sent_count()
      and every earlier in 0..index { acks[earlier].number < ack.number }
  }
}

// What's left in flight after these acknowledgments starts with this packet.
pub spec fn Sender.oldest_after(self, acks: [Ack]) -> Int {
  if acks.size == 0 { @oldest() } else { acks[acks.size - 1].number + 1 }
}

pub fn Sender.sent_at(self, number: Int) -> Time {
  proved require @oldest() <= number < @sent_count()

  @outstanding.at(number).at
}

// For a sender that has stopped for good.
pub fn Sender.release(edit self) { @outstanding.release() }

// New data waits for room for a whole burst, unless no acknowledgment is coming to make any.
fn Sender.has_room(self) -> Bool { @in_flight() <= @window() - @burst or @in_flight() == 0 }

// The earliest time at which `send` gives a packet, unless an acknowledgment comes first.
pub inline fn Sender.ready_at(self) -> Int {
  if @has_room() { max(@paced_until, @quiet_since) } else { @quiet_since + @probe_timeout }
}

pub spec fn Sender.is_due_before(self, end: Int) -> Bool {
  if @has_room() {
    max(@paced_until, @quiet_since) < end
  } else {
    @quiet_since + @probe_timeout < end
  }
}

// Returns the next burst or probe, if it's time for one.
pub inline fn Sender.send(edit self, now: Time) -> Transmission? {
  claim (result is not none) == (now >= (old self).ready_at())
  claim @in_flight() == (old self).in_flight() + (result?.count else 0)
  claim @window() == (old self).window() and @oldest() == (old self).oldest()
  claim not @has_cut(old self)

  // New data never goes beyond the window.
  claim if result is some(sent) and not sent.is_probe { @in_flight() <= @window() }

  // It comes as a whole burst, unless nothing is in flight and the window couldn't hold one. All
  // of it leaves at once, and then the sender waits a gap for each packet.
  claim if result is some(sent) and not sent.is_probe {
    (sent.count == @burst or ((old self).in_flight() == 0 and sent.count == @window() < @burst))
      and now >= old @paced_until
      and @paced_until == now + sent.count * old @pacing_gap
      and every number in (old self).sent_count()..@sent_count() { @sent_at(number) == now }
  }

  // With room for a burst, or with nothing in flight, only the pace delays new data.
  claim if (old self).in_flight() == 0 or (old self).in_flight() + @burst <= @window() {
    (result is some(sent) and not sent.is_probe) == (now >= max(old @paced_until, old @quiet_since))
  }

  // Probes can't stand in for it: each is one packet after a silence, and the next needs a silence
  // twice as long.
  claim if result is some(sent) and sent.is_probe {
    sent.count == 1
      and now - old @quiet_since >= old @probe_timeout
      and @quiet_since == now
      and @probe_timeout == 2 * old @probe_timeout
  }

  if now < @ready_at() { return none }
  (number, is_probe) = (@sent_count(), not @has_room())
  count = if is_probe { 1 } else { min(@burst, @window()) }
  if is_probe { @probe_timeout *= 2 }

  // Time with nothing in flight says nothing about how fast the path delivers.
  if @in_flight() == 0 { @progress.at = now }
  spec departure = Departure { oldest: @oldest(), window: @window(), is_probe }
  @departures = proof_only(@departures + List.filled(count, departure))
  packet = Sent { at: now, progress: @progress }
  @outstanding.push(packet)  // Most sends have only this one, and are quicker with no loop.
  for done in 1..count {
    invariant @outstanding.end == number + done
    invariant every at in number..@outstanding.end { @outstanding.at(at).at == now }

    @outstanding.push(packet)
  }

  @paced_until = now + count * @pacing_gap
  @quiet_since = now
  Transmission { number, count, is_probe }
}

// What one acknowledgment says, if it makes sense. The packets from `oldest` up to `sent_count`
// were in flight, and `progress` counts this one.
spec fn feedback_for(
  now: Time,
  number: Size,
  sent: Sent,
  progress: Progress,
  oldest: Int,
  sent_count: Int,
) -> Feedback? {
  rtt = progress.at - sent.at
  packets = progress.acknowledged - sent.progress.acknowledged
  span = progress.at - sent.progress.at
  if not (0 <= oldest <= number < sent_count <= 1 << 56 and 0 < packets <= 1 << 56) { return none }
  if rtt <= 0 or span <= 0 { return none }
  delivery = DeliveryRate { packets, span }
  Feedback { now, number, rtt, lost: number - oldest, sent_count, delivery }
}

spec fn told(informed: Controller?, ack: Feedback?) -> Controller? {
  if informed is some(was) and ack is some(news) and was.told(news) returns some(becomes) {
    return becomes
  }

  none
}

// Acknowledgments have to come in the order of their numbers. As in QUIC, each says how long the
// receiver held it back, so that a controller doesn't take that time for the network's.
pub fn Sender.on_ack(edit self, now: Time, number: Size, held_for: Time = 0) {
  require @sent_count() - @in_flight() <= number < @sent_count()

  // Every packet after this one is still in flight.
  claim @sent_count() == (old self).sent_count() and @in_flight() == @sent_count() - (number + 1)

  // The first loss from a flight makes a cut, and nothing else does.
  claim if @reacts_to_loss() and number > max((old self).oldest(), (old self).flight_end()) {
    @flight_end() == @sent_count()
      and (@controller.kind() == :bandwidth
        or @window() == @tuning().left_by_cut((old self).window()))
  } else {
    not @has_cut(old self)
  }

  lost = number - @outstanding.start
  sent = @outstanding.at(number)
  @outstanding.remove_before(number + 1)

  waited = now - sent.at
  @smoothed_rtt = smoothed(if @progress.acknowledged == 0 { waited } else { @smoothed_rtt }, waited)
  @probe_timeout = 2 * @smoothed_rtt
  @quiet_since = now
  @total_rtt += waited - held_for

  @progress = Progress { acknowledged: @progress.acknowledged + 1, at: now - held_for }
  delivery = DeliveryRate {
    packets: @progress.acknowledged - sent.progress.acknowledged,
    span: @progress.at - sent.progress.at,
  }

  @controller.catch_up(@skipped)
  @controller.on_ack(Feedback {
    now,
    number,
    rtt: waited - held_for,
    lost,
    sent_count: @outstanding.end,
    delivery,
  })

  @routine = @controller.routine(number + 1)
  @skipped = @controller.nothing_skipped(number + 1)
  @pacing_gap = @controller.pacing_gap()
  @informed = proof_only(
    told(
      @informed,
      feedback_for(now, number, sent, @progress, old @outstanding.start, @outstanding.end),
    )
  )
}

inline fn smoothed(before: Time, sample: Time) -> Time { (7 * before + sample) / 8 }

// Whether a delivery rate's gap is below `gap`, without dividing.
inline fn is_faster(packets: Int, span: Int, gap: Time) -> Bool {
  claim if packets > 0 and span > 0 { result == ((span + packets - 1) / packets < gap) }

  ((gap - 1).checked_mul(packets) else Int.max_value()) >= span
}

// An acknowledgment, with when it would have come if the receiver hadn't held it back.
pub data Ack { number: Size, at: Time, unhindered_at: Time }

// So many round trips always add up to an Int.
pub const acks_at_once = Int.max_value() / max_time

// Takes acknowledgments, and sends all that it may before `end`. An acknowledgment comes before a
// send at the same time, and is followed by all that it lets go.
pub fn Sender.run(edit self, acks: [Ack], end: Time) {
  proved require @awaits(acks)
  claim @oldest() == (old self).oldest_after(acks) and @sent_count() >= (old self).sent_count()
  claim not @is_due_before(end)

  // Waiting for a burst never stalls it. If it's left with nothing in flight, that's for its pace,
  // unless its start or its last event is as late as `end`.
  claim if @in_flight() == 0 { @paced_until >= end or @quiet_since >= end }

  claim @has_cut(old self)
    == (@reacts_to_loss() and (old self).shows_loss_from(acks, (old self).flight_end()))

  var taken: Size = 0, after_last = 0
  loop {
    invariant taken <= acks.size and @oldest() == (old self).oldest_after(acks[..taken])
    invariant @sent_count() >= (old self).sent_count() and @cuts_at_most_once(old self)
    invariant @has_cut(old self)
      == (@reacts_to_loss() and (old self).shows_loss_from(acks[..taken], (old self).flight_end()))

    next = if taken < acks.size { acks[taken].at } else { end }
    @send_before(max(next, after_last))
    if taken == acks.size { return @outstanding.trim(0) }

    routine_count = @take_routine(acks[taken..].first_items(acks_at_once))
    if routine_count == 0 {
      ack = acks[taken]
      @on_ack(ack.at, ack.number, ack.at - ack.unhindered_at)
    }

    taken += max(routine_count, 1)
    after_last = acks[taken - 1].at + 1
  }
}

inline fn Sender.send_before(edit self, end: Int) {
  claim @oldest() == (old self).oldest() and @sent_count() >= (old self).sent_count()
  claim not @has_cut(old self) and not @is_due_before(end)

  while @ready_at() < end { _ = @send(@ready_at()) }
}

// A constant gives flows with no bursts their own copy of the loop, which is quicker.
simd fn Sender.take_routine(edit self, acks: [Ack]) -> Size {
  proved require @awaits(acks)

  if @burst == 1 { @run_routine(acks, 1) } else { @run_routine(acks, @burst) }
}

// Does what `on_ack` and `send` would, for as long as acknowledgments are routine and no probe can
// be due. Returns how many it took. It may leave some of the sends that follow the last of them.
inline fn Sender.run_routine(edit self, acks: [Ack], burst: Burst) -> Size {
  require acks.size <= acks_at_once
  proved require @awaits(acks) and burst == @burst
  claim result <= acks.size and @oldest() == (old self).oldest_after(acks[..result])
  claim @sent_count() >= (old self).sent_count()

  // It sends only whole bursts.
  claim (@sent_count() - (old self).sent_count()) % burst == 0

  // It makes no cut, and hides none that's due.
  claim not @has_cut(old self)
  claim if @reacts_to_loss() {
    not (old self).shows_loss_from(acks[..result], @flight_end())
  }

  routine = @routine
  pacing_gap = @pacing_gap
  last_slot = @outstanding.start + @outstanding.capacity()
  acknowledged_before = @progress.acknowledged
  var oldest = @outstanding.start, count = @outstanding.end, window = @window(), taken: Size = 0
  var smoothed_rtt = @smoothed_rtt, paced_until = @paced_until, lowest_gap = @skipped.lowest_gap
  var total_rtt = 0
  spec var informed: Controller? = @informed,
    skipped = @skipped,
    departures = @departures,
    bursts = 0
  while taken < acks.size {
    invariant taken <= acks.size and oldest == (old self).oldest_after(acks[..taken])
    invariant @outstanding.has_bounds_of(old @outstanding)
    invariant @outstanding.end <= count <= last_slot
    invariant departures.size == count and fit_their_windows(departures)
    invariant count == @outstanding.end + bursts * burst
    invariant skipped.count == @skipped.count + taken and skipped.last_number < oldest
    invariant skipped.window == window and skipped.lowest_gap == lowest_gap
    invariant if taken > 0 { skipped.last_number == oldest - 1 }
    invariant @controller.allows(routine, skipped)
    invariant @tuning().permits(window)
    invariant if (old self).is_loss_driven() { window >= (old self).window() }
    invariant if (old self).reacts_to_loss() {
      not (old self).shows_loss_from(acks[..taken], (old self).flight_end())
    }

    invariant if informed is some(plain) { @controller.trails(plain, skipped) }

    ack = acks[taken]
    sent = @outstanding.at(ack.number)
    @outstanding.prefetch(ack.number + prefetch_distance)
    @outstanding.prefetch(count + prefetch_distance)
    rtt = ack.unhindered_at - sent.at
    if ack.number >= routine.end_number
        or ack.at > routine.until
        or ack.number - oldest > routine.most_lost
        or rtt < routine.least_rtt
        or count - ack.number - 1 < max(routine.least_in_flight, 1) {
      break
    }

    progress = Progress { acknowledged: acknowledged_before + taken + 1, at: ack.unhindered_at }
    packets = progress.acknowledged - sent.progress.acknowledged
    span = progress.at - sent.progress.at
    if is_faster(packets, span, lowest_gap) {
      gap = DeliveryRate { packets, span }.gap()
      if gap < routine.least_gap { break }
      lowest_gap = gap
    }

    total_rtt += rtt
    smoothed_rtt = smoothed(smoothed_rtt, ack.at - sent.at)
    window = min(window + 1, routine.ceiling)
    spec after = Skipped { count: skipped.count + 1, last_number: ack.number, window, lowest_gap }
    spec feedback = feedback_for(ack.at, ack.number, sent, progress, oldest, count)
    proof if informed is some(was)
        and feedback is some(news)
        and was.told(news) returns some(becomes) {
      skipping_is_as_good_as_telling(@controller, was, routine, news, skipped, after, becomes)
    }

    spec informed = told(informed, feedback)
    spec skipped = after
    oldest = ack.number + 1
    taken += 1
    if taken == acks.size { break }

    next = acks[taken].at
    if next - ack.at > 2 * smoothed_rtt { break }
    var now = max(paced_until, ack.at)
    while now < max(next, ack.at + 1) and count + (burst - 1) < min(oldest + window, last_slot) {
      invariant @outstanding.has_bounds_of(old @outstanding)
      invariant @outstanding.end <= count <= last_slot
      invariant departures.size == count and fit_their_windows(departures)
      invariant count == @outstanding.end + bursts * burst

      spec first = count
      for done in 0..burst {
        invariant @outstanding.has_bounds_of(old @outstanding)
        invariant count == first + done
        invariant departures.size == count and fit_their_windows(departures)

        @outstanding.put(count, Sent { at: now, progress })
        spec departures += [
          Departure { oldest: ack.number + 1, window: skipped.window, is_probe: false },
        ]
        count += 1
      }

      spec bursts += 1
      now += burst * pacing_gap
      paced_until = now
    }

    if count + (burst - 1) >= last_slot { break }
  }

  if taken == 0 { return 0 }
  last = acks[taken - 1]
  has_sent = count > @outstanding.end
  @outstanding.cover(oldest, count)
  if has_sent { @quiet_since = @outstanding.at(count - 1).at }
  @quiet_since = max(@quiet_since, last.at)
  @progress = Progress { acknowledged: acknowledged_before + taken, at: last.unhindered_at }
  @skipped = Skipped { count: @skipped.count + taken, last_number: last.number, window, lowest_gap }
  (@informed, @departures) = (proof_only(informed), proof_only(departures))
  @paced_until = paced_until
  (@smoothed_rtt, @probe_timeout) = (smoothed_rtt, 2 * smoothed_rtt)
  @total_rtt += total_rtt
  taken
}

// The rule over a whole history: once a loss-driven window has been cut, no loss among the packets
// that had been sent by then cuts it again, whatever comes in between. This exists only to be
// proved.
pub fn is_cut_once_per_flight(edit sender: Sender, cut: Ack, later: [(List<Ack>, Time)]) -> Bool {
  proved require sender.is_loss_driven()
  claim result

  window_before = sender.window()
  sender.on_ack(cut.at, cut.number, cut.at - cut.unhindered_at)
  if sender.window() >= window_before { return true }

  flight_end = sender.sent_count()
  for (acks, end) in later {
    invariant sender.is_loss_driven() and sender.flight_end() >= flight_end

    if not sender.awaits(acks) { continue }
    (window, oldest) = (sender.window(), sender.oldest())
    sender.run(acks, end)
    is_same_flight = every index, ack in acks {
      ack.number == (if index == 0 { oldest } else { acks[index - 1].number + 1 })
        or ack.number - 1 < flight_end
    }

    if is_same_flight and sender.window() < window { return false }
  }

  true
}
