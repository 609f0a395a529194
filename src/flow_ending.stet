// A flow ends in three stages, which come in this order.
//
// 1. It has *stopped* once its sender has run up to its `stop`. It sends no more and takes no more
//    acknowledgments, but its packets are still queued, dropped and counted.
// 2. It has *cleared* once none of those packets has more than one station to come to. No answer to
//    it can then affect another flow, so its lookaheads no longer limit the epochs.
// 3. It's *retired* once each of them has arrived or been dropped. Its counts are then final, and
//    it gives back its memory.
//
// Only the first changes a figure. The second saves time, and the third saves memory.
part of flow

// For a flow that has stopped. Returns none if it has cleared, and otherwise a time before which
// there's no use in asking again.
pub fn Flow.earliest_clearing(self) -> Int? {
  last = try @hops.find_last_where(hop => hop.local_link is none)
  last_but_one = try @hops[..last].find_last_where(hop => hop.local_link is none)
  if @answered < @sender.sent_count() { return @stop }
  @hops[..last_but_one].filter_map(hop => hop.last_arrival()).max()
}

// When a flow that has stopped may retire, if that's known yet.
fn Flow.retirement(self) -> Int {
  if not @is_all_answered() { return idle }
  max(@stop, @hops[@hops.size - 1].last_arrival() else @stop)
}

// Whether each of its packets has been dropped, or accepted by its last link.
fn Flow.is_all_answered(self) -> Bool {
  @sender.sent_count() == @dropped + @hops[@hops.size - 1].packets.end
}

// Call this once a hop's offers have been made up to `now`. The sender runs with the first
// station's, so only then is it known to have stopped.
pub inline fn Flow.retire_if_due(edit self, hop: Size, now: Time) {
  claim @awaits_same(old self)

  if now > @stop and hop == @first_station and now > @retirement() { @retire(now) }
}

fn Flow.retire(edit self, now: Time) {
  proved require @is_all_answered()
  claim @awaits_same(old self)

  @count_deliveries(now)
  @sender.release()
  for edit hop in @hops { hop.release(@answered) }
  @receiver.next_at = idle
  @is_retired = true
}
