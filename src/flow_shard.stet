// A group of flows, which offer their packets to the link shards and take the answers.
import ./agenda { Agenda, idle }
import ./epoch { Epoch }
import ./flow { Flow, Scratch }
import ./mail { Channel, Mail, Parcel }
import ./meters { FlowMeter, Ledger, Meters }
import ./units { Time }

// Where a flow's packets come to one station. The flow is counted from its shard's first.
pub data Leg { flow: Size, hop: Size, channel: Size }

// A record of the offers that one leg made in one epoch, which is kept until they're answered.
data Receipt { leg: Leg, count: Size }

pub type FlowShard {
  first_flow: Size,  // Its position in the scenario.
  flows: List<Flow>,
  legs: List<Leg>,  // In the order that their offers take at the same time, for each link in turn.
  first_hops: List<Size>,  // Where each flow begins in `hop_legs`.
  hop_legs: List<Size>,  // The position in `legs` of each hop of each flow, if it has one.
  agenda: Agenda,  // Its sources are the legs.
  paused: Agenda,  // When each flow has to resume.
  scratch: Scratch = Scratch(),
  // Those of the last step, which the links are answering in this one.
  receipts: List<Receipt> = [],
  old_receipts: List<Receipt> = [],  // Those of the step before.
}
  // Every offer that a flow has had no answer for is on one of the receipts.
  claim are_owed(@flows, @receipts, @old_receipts)

spec fn are_owed(flows: [Flow], receipts: [Receipt], other_receipts: [Receipt]) -> Bool {
  every number, flow in flows {
    every hop in 0..flow.hop_count() {
      flow.unanswered(hop) == offered(receipts, number, hop) + offered(other_receipts, number, hop)
    }
  }
}

spec fn offered(receipts: [Receipt], flow: Int, hop: Int) -> Int {
  claim result >= 0

  receipts.sum(one => if one.leg.flow == flow and one.leg.hop == hop { one.count } else { 0 })
}

// Whether it made offers in the last step, and in the one before, whose answers it has yet to take.
pub fn FlowShard.has_new_offers(self) -> Bool { not @receipts.is_empty() }
pub spec fn FlowShard.has_old_offers(self) -> Bool { @old_receipts.size > 0 }

pub spec fn FlowShard.is_at_rest(self) -> Bool { not @has_new_offers() and not @has_old_offers() }

pub spec fn FlowShard.is_balanced(self) -> Bool {
  every flow in @flows { flow.is_balanced() }
}

pub spec fn FlowShard.sent_bytes(self) -> Int { @flows.sum(flow => flow.sent_bytes()) }

pub fn FlowShard.new(first_flow: Size, take flows: List<Flow>, take legs: List<Leg>) -> FlowShard {
  proved require every flow in flows { flow.awaits_nothing() }
  claim result.is_at_rest()

  var first_hops = List<Size>(), hop_count = 0
  for flow in flows {
    first_hops.push(hop_count)
    hop_count += flow.hop_count()
  }

  var hop_legs: List<Size> = List.filled(hop_count, 0), agenda = Agenda(legs.size)
  for position, leg in legs {
    hop_legs[first_hops[leg.flow] + leg.hop] = position
    agenda.bring_forward(position, flows[leg.flow].next_event(leg.hop))
  }

  paused = Agenda(flows.size)
  FlowShard { first_flow, flows, legs, first_hops, hop_legs, agenda, paused }
}

pub fn FlowShard.next_event(self) -> Int { min(@agenda.earliest(), @paused.earliest()) }

// Asks a flow that has stopped, if it's one of its own, when it may have cleared.
pub fn FlowShard.earliest_clearing(self, flow: Size) -> Int? {
  (try @flows.get(flow - @first_flow)).earliest_clearing()
}

// Takes the answers to its offers of two steps ago, and makes those of this epoch.
pub fn FlowShard.step(
  edit self,
  epoch: Epoch,
  channels: [Channel],
  answers: [Mail],
  edit mail: Mail,
) {
  claim @has_old_offers() == (old self).has_new_offers()
  claim if @has_new_offers() { mail.size() > 0 }

  @take_answers(epoch, channels, answers)
  swap(edit @receipts, edit @old_receipts)
  @make_offers(epoch, edit mail)
}

// Takes the answers to the offers that it has just made. No others can be waiting for theirs.
pub fn FlowShard.take_prompt_answers(
  edit self,
  epoch: Epoch,
  channels: [Channel],
  answers: [Mail],
) {
  proved require not @has_old_offers()
  claim @is_at_rest()

  swap(edit @receipts, edit @old_receipts)
  @take_answers(epoch, channels, answers)
}

pub fn FlowShard.make_offers(edit self, epoch: Epoch, edit mail: Mail) {
  claim @has_old_offers() == (old self).has_old_offers()
  claim @has_new_offers() == ((old self).has_new_offers() or mail.size() > 0)

  mail.clear()
  if @paused.earliest() < epoch.end { @resume(epoch) }
  @agenda.run_due(epoch.end, position => {
    // Each leg's offers are noted on a receipt before the next leg makes any.
    invariant are_owed(@flows, @receipts, @old_receipts)

    leg = @legs[position]
    edit flow = @flows[leg.flow]
    first = mail.values.size
    flow.offer(leg.hop, epoch, edit @scratch, edit mail.values)
    flow.retire_if_due(leg.hop, epoch.end)
    @paused.bring_forward(leg.flow, flow.paused_at)
    if mail.values.size > first {
      @receipts.push(Receipt { leg, count: mail.values.size - first })
      if edit mail.parcels.last() is some(last) and last.channel == leg.channel {
        last.end = mail.values.size
      } else {
        mail.parcels.push(Parcel { channel: leg.channel, start: first, end: mail.values.size })
      }
    }

    flow.next_event(leg.hop)
  })
}

fn FlowShard.resume(edit self, epoch: Epoch) {
  claim @receipts == old @receipts and @old_receipts == old @old_receipts

  @paused.run_due(epoch.end, number => {
    edit flow = @flows[number]
    flow.resume(epoch.reading, edit @scratch)
    for hop in 0..flow.hop_count() {
      if flow.is_local(hop) { continue }
      @agenda.bring_forward(@hop_legs[@first_hops[number] + hop], flow.next_event(hop))
    }

    flow.paused_at
  })
}

fn FlowShard.take_answers(edit self, epoch: Epoch, channels: [Channel], answers: [Mail]) {
  claim not @has_old_offers() and @receipts == old @receipts

  var channel = -1, rest: [Int] = []
  for index, receipt in @old_receipts {
    invariant are_owed(@flows, @receipts, @old_receipts[index..])

    leg = receipt.leg
    if leg.channel != channel {
      channel = leg.channel
      mail = answers[channels[channel].link_shard]
      parcel = mail.parcels[mail.find(channel)]
      rest = mail.values[parcel.start..parcel.end]
    }

    edit flow = @flows[leg.flow]
    next_hop = flow.take_answers(leg.hop, rest[..receipt.count], epoch.reading, edit @scratch)
    @paused.bring_forward(leg.flow, flow.paused_at)
    rest = rest[receipt.count..]
    @agenda.bring_forward(@hop_legs[@first_hops[leg.flow] + next_hop], flow.next_event(next_hop))
  }

  @old_receipts.clear()
}

// Adds its flows' meters to the end of the list, and what they know of the links to those meters.
pub fn FlowShard.read_all_meters(edit self, now: Time, edit meters: Meters) {
  claim @is_at_rest() == (old self).is_at_rest()

  meters.flows.reserve(@flows.size)
  for edit flow in @flows {
    meters.flows.push(flow.read_meter(now))
    flow.read_link_meters(edit meters.links)
  }
}

// Adds the meters of those of `flows` that are its own. They're in the scenario's order.
pub fn FlowShard.read_flow_meters(
  edit self,
  now: Time,
  flows: [Size],
  edit meters: List<FlowMeter>,
) {
  claim @is_at_rest() == (old self).is_at_rest()

  for flow in flows[flows.partition_point(flow => flow < @first_flow)..] {
    if flow >= @first_flow + @flows.size { break }
    meters.push(@flows[flow - @first_flow].read_meter(now))
  }
}

pub fn FlowShard.add_to_ledger(self, now: Time, edit ledger: Ledger) {
  proved require @is_at_rest()
  claim ledger.sent == old ledger.sent + @sent_bytes()
  claim ledger.missing() == (old ledger).missing()

  for flow in @flows { flow.add_to_ledger(now, edit ledger) }
}

pub proof fn balances_at_rest(shard: FlowShard) {
  require shard.is_at_rest()
  claim shard.is_balanced()

  prove every one in shard.flows { one.is_balanced() } by { flow.adds_up(one) }
}
