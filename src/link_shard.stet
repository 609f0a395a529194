// A group of links, which answer the flow shards' offers, and say how far ahead the flows may run.
import ./agenda { idle }
import ./epoch { Epoch }
import ./link { Link }
import ./lookahead { Lookahead, Lookaheads }
import ./mail { Channel, Mail, Parcel }
import ./meters { Meters }
import ./offers { Sorter }
import ./units { Time }

// A link that a link shard runs, and its position in the scenario.
pub data Station { number: Size, link: Link, lookaheads: Lookaheads = Lookaheads() }

// No packet that's offered from `unanswered` on will start to be sent before this.
fn Station.next_send(self, unanswered: Int) -> Int { max(@link.free_at(), unanswered) }

// A flow that will use a station from `start` on.
pub data Visit { station: Size, start: Time, lookahead: Lookahead }

fn Visit.first_effect(self) -> Int { @start + @lookahead.time }

// A parcel in one flow shard's mail.
data Incoming { shard: Size, parcel: Parcel }

// Each lookahead is kept twice, for two bounds on the horizon, of which the later one counts. The
// shard's own heap gives a bound that ignores queues, and is quick enough for every epoch. The
// stations' heaps give `clear_until`, which counts each one's queue, but takes a look at them all.
pub type LinkShard {
  stations: List<Station>,
  first_channel: Size,
  end_channel: Size,
  visits: List<Visit>,  // Those that aren't yet among the lookaheads, with the first effect last.
  lookaheads: Lookaheads = Lookaheads(),  // Of all its stations.
  clear_until: Int = 0,  // Nothing that it has yet to answer affects anything before this.
  unreviewed: Int = 0,  // How many offers it has answered since that was worked out.
  inbox: List<Incoming> = [],
  sorter: Sorter = Sorter(),
}

pub fn LinkShard.new(
  number: Size,
  take stations: List<Station>,
  take visits: List<Visit>,
  channels: [Channel],
) -> LinkShard {
  visits.sort_by_int(visit => -visit.first_effect())
  LinkShard {
    first_channel: channels.partition_point(channel => channel.link_shard < number),
    end_channel: channels.partition_point(channel => channel.link_shard <= number),
    stations,
    visits,
  }
}

// The earliest time that can be affected by its answers to offers from `unanswered` on. It's
// needlessly early if the lookaheads are out of date.
pub fn LinkShard.horizon(self, unanswered: Int) -> Int {
  first_new_effect = if @visits.last() is some(visit) { visit.first_effect() } else { idle }
  min(first_new_effect, max(@clear_until, unanswered + @lookaheads.least()))
}

// Takes in the lookaheads of flows that have started by the time that their stations can next send,
// and forgets those of flows that have cleared.
pub fn LinkShard.update_lookaheads(edit self, unanswered: Int, has_cleared: [Bool]) {
  while @visits.last() is some(visit) {
    edit station = @stations[visit.station]
    next_send = station.next_send(unanswered)
    if visit.start > next_send { break }

    station.lookaheads.add(visit.lookahead)
    @lookaheads.add(visit.lookahead)
    @clear_until = min(@clear_until, next_send + visit.lookahead.time)
    @visits.pop()
  }

  @lookaheads.forget(has_cleared)
}

// Answers the offers that were made in an epoch.
pub fn LinkShard.step(
  edit self,
  epoch: Epoch,
  channels: [Channel],
  has_cleared: [Bool],
  offers_made: [Mail],
  edit mail: Mail,
) {
  mail.clear()
  @gather(offers_made)
  if @inbox.is_empty() { return }
  @answer_inbox(epoch, channels, offers_made, edit mail)

  // Looking at every queue is only worth it now and then.
  @unreviewed += mail.size()
  if @unreviewed >= @stations.size { @review_queues(epoch.end, has_cleared) }
}

// Lists the parcels that are for its stations, in order of channel.
inline fn LinkShard.gather(edit self, offers_made: [Mail]) {
  @inbox.clear()
  for shard, from in offers_made {
    if from.parcels.is_empty() { continue }
    for parcel in from.parcels[from.find(@first_channel)..] {
      if parcel.channel >= @end_channel { break }
      @inbox.push(Incoming { shard, parcel })
    }
  }

  if @inbox.size > 1 { @inbox.sort_by(incoming => incoming.parcel.channel) }
}

// Copies the parcels to its own mail, where each station turns its batch of offers into answers.
inline fn LinkShard.answer_inbox(
  edit self,
  epoch: Epoch,
  channels: [Channel],
  offers_made: [Mail],
  edit mail: Mail,
) {
  var batch_start = 0
  for index, incoming in @inbox {
    parcel = incoming.parcel
    first = mail.values.size
    mail.values.extend(offers_made[incoming.shard].values[parcel.start..parcel.end])
    mail.parcels.push(Parcel { channel: parcel.channel, start: first, end: mail.values.size })

    station = channels[parcel.channel].station
    if @inbox.get(index + 1) is some(next) and channels[next.parcel.channel].station == station {
      continue
    }

    edit batch = mail.values[batch_start..]
    if batch.size == 1 {
      @stations[station].link.answer_in_order(epoch.start, edit batch)
    } else {
      @stations[station].link.answer(epoch.start, @sorter.sort(batch, epoch.length()), edit batch)
    }

    batch_start = mail.values.size
  }
}

// A packet can't start to be sent until those ahead of it have been, so queues let the flows run
// further ahead.
inline fn LinkShard.review_queues(edit self, unanswered: Int, has_cleared: [Bool]) {
  (@clear_until, @unreviewed) = (idle, 0)
  for edit station in @stations {
    station.lookaheads.forget(has_cleared)
    @clear_until = min(@clear_until, station.next_send(unanswered) + station.lookaheads.least())
  }
}

pub fn LinkShard.read_all_meters(edit self, edit meters: Meters) {
  for edit station in @stations { station.link.read_meter(edit meters.links[station.number]) }
}
