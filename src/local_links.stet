// No other flow uses a local link, so nothing can get between a flow's packets there. Such a link
// answers each as soon as its time is known, however far ahead that is. Only the next reading of
// the meters holds it back.
part of flow

// Runs the sender for an epoch, and moves what it sends as far as the first station.
inline fn Flow.send_over_local_links(edit self, epoch: Epoch, edit scratch: Scratch) {
  claim @awaits_same(old self)

  sent_before = @sender.sent_count()
  @answer_locally(0, epoch.start, epoch.end, edit scratch)
  if @sender.sent_count() > sent_before { _ = @cross_local_links(1, epoch.reading, edit scratch) }
}

// Moves packets across its local links from hop `first` on, and returns the hop that follows those.
inline fn Flow.cross_local_links(
  edit self,
  first: Size,
  reading: Time,
  edit scratch: Scratch,
) -> Size {
  claim @awaits_same(old self) and @dropped >= old @dropped
  claim if first >= @hops.size or not (old self).is_local(first) { @dropped == old @dropped }

  var hop = first
  while hop < @hops.size and @is_local(hop) {
    @feed_local_link(hop, reading, edit scratch)
    hop += 1
  }

  hop
}

// The link answers every packet that's known to come to it from the one before, up to `reading`.
simd fn Flow.feed_local_link(edit self, hop: Size, reading: Time, edit scratch: Scratch) {
  require 0 < hop < @hops.size
  claim @awaits_same(old self) and @dropped >= old @dropped

  while @hops[hop - 1].next() is some(packet) {
    start = packet.arrives_at
    if start >= reading {
      @paused_at = min(@paused_at, start)
      return
    }

    @answer_locally(hop, start, min(start + max_span, reading), edit scratch)
  }
}

// Has any local link answer the packets that come to it from `start` up to `end`. They're offered
// and their answers are noted just as for a station.
inline fn Flow.answer_locally(edit self, hop: Size, start: Time, end: Int, edit scratch: Scratch) {
  proved require hop < @hops.size
  claim @awaits_same(old self) and @dropped >= old @dropped

  edit batch = scratch.offers
  batch.clear()
  @add_offers(hop, start, end, edit scratch.acks, edit batch)
  if batch.is_empty() { return }
  edit local = @hops[hop].local_link else panic("the flow runs this link")
  local.answer_in_order(start, edit batch)
  @note_answers(hop, batch)
}

// Lets go the packets that an earlier reading held back. That may bring any hop's next event
// forward.
pub fn Flow.resume(edit self, reading: Time, edit scratch: Scratch) {
  claim @awaits_same(old self)

  @paused_at = idle
  for hop in 1..@hops.size {
    if @is_local(hop) { @feed_local_link(hop, reading, edit scratch) }
  }
}
