// Moves packets along their paths, and accounts for every byte.
import ./link { Link, Packet }
import ./scenario { Route, Scenario }
import ./units { Time }

// Where all the bytes are at one moment.
pub data Ledger { sent: Int, delivered: Int, dropped: Int, queued: Int, in_transit: Int }

// What happened to a packet as it left its sender or a link.
pub type Outcome = accepted(link: Size, wait: Int) | dropped(link: Size) | delivered

// The bytes that have entered and left the network.
data Totals { sent: Int = 0, delivered: Int = 0, dropped: Int = 0 }

pub type Network { links: List<Link>, paths: List<Route>, totals: Totals = Totals {} }
  // Link proves that its held bytes are those of the packets that it really holds.
  claim @totals.sent == @totals.delivered + @totals.dropped + @links.sum(link => link.held_bytes())

pub fn Network.new(scenario: Scenario) -> Network {
  Network {
    links: List.filled_by(
      scenario.links.size,
      link => Link(scenario.links[link], scenario.link_rng(link)),
    ),
    paths: scenario.flows.map(flow => flow.path),
  }
}

// Offers a new packet to the first link of its path.
pub fn Network.send(edit self, now: Time, packet: Packet) -> Outcome {
  claim @totals.sent == old @totals.sent + packet.size

  @totals.sent += packet.size
  route(now, packet, @paths[packet.flow], edit @links, edit @totals)
}

// When the next packet will reach the far end of a link.
pub fn Network.next_arrival(self, link: Size) -> Int? { @links[link].next_arrival() }

// Takes the packet that's reaching the far end of a link, and passes it on or delivers it.
pub fn Network.pass_on(edit self, now: Time, link: Size) -> (Packet, Outcome) {
  claim @totals.sent == old @totals.sent

  packet = @links[link].take_arrival(now)
  (packet, route(now, packet, @paths[packet.flow], edit @links, edit @totals))
}

fn route(
  now: Time,
  packet: Packet,
  path: [Size],
  edit links: [Link],
  edit totals: Totals,
) -> Outcome {
  claim totals.sent == old totals.sent
  claim totals.delivered
    == old totals.delivered + if result is :delivered { packet.size } else { 0 }
  claim totals.dropped == old totals.dropped + if result is :dropped(_) { packet.size } else { 0 }
  claim links.sum(link => link.held_bytes())
    == (old links).sum(link => link.held_bytes())
      + if result is :accepted(_, _) { packet.size } else { 0 }

  if packet.links_crossed == path.size {
    totals.delivered += packet.size
    return :delivered
  }

  link = path[packet.links_crossed]
  wait = links[link].offer(now, packet) else {
    totals.dropped += packet.size
    return :dropped(link)
  }

  :accepted(link, wait)
}

pub fn Network.ledger(edit self, now: Time) -> Ledger {
  claim result.sent == result.delivered + result.dropped + result.queued + result.in_transit
  claim result.sent == @totals.sent
    and result.delivered == @totals.delivered
    and result.dropped == @totals.dropped
  claim result.queued == @links.sum(link => link.queued_bytes)

  for edit link in @links { link.catch_up(now) }

  Ledger {
    sent: @totals.sent,
    delivered: @totals.delivered,
    dropped: @totals.dropped,
    queued: @links.sum(link => link.queued_bytes),
    in_transit: @links.sum(link => link.wire_bytes),
  }
}
