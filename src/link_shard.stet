// A group of links, which answer the flow shards' offers, and say how far ahead the flows may run.
import ./agenda { idle }
import ./epoch { Epoch }
import ./link { Link }
import ./lookahead { Lookahead, Lookaheads }
import ./mail { Channel, Mail, Parcel }
import ./meters { Meters }
import ./offers { Sorter }
import ./units { Time }

pub data Station { number: Size, link: Link, lookaheads: Lookaheads = Lookaheads() }

// A flow that will use a station from `start` on.
pub data Visit { station: Size, start: Time, lookahead: Lookahead }

fn Visit.first_effect(self) -> Int { @start + @lookahead.time }

// A parcel in one flow shard's mail.
data Incoming { shard: Size, parcel: Parcel }

pub type LinkShard {
  stations: List<Station>,
  first_channel: Size,
  end_channel: Size,
  visits: List<Visit>,  // Those that aren't yet among the lookaheads, with the first effect last.
  lookaheads: Lookaheads = Lookaheads(),  // Of all its stations.
  clear_until: Int = 0,  // Nothing that it has yet to answer affects anything before this.
  unreviewed: Int = 0,  // How many offers it has answered since that was worked out.
  inbox: List<Incoming> = [],
  sorter: Sorter = Sorter(),
}

pub fn LinkShard.new(
  number: Size,
  take stations: List<Station>,
  take visits: List<Visit>,
  channels: [Channel],
) -> LinkShard {
  visits.sort_by_int(visit => -visit.first_effect())
  LinkShard {
    first_channel: channels.partition_point(channel => channel.link_shard < number),
    end_channel: channels.partition_point(channel => channel.link_shard <= number),
    stations,
    visits,
  }
}

// The earliest time that can be affected by its answers to offers from `unanswered` on.
pub fn LinkShard.horizon(edit self, unanswered: Int, is_over: [Bool]) -> Int {
  var first_new_effect = idle
  while @visits.last() is some(visit) {
    edit station = @stations[visit.station]
    next_send = max(station.link.free_at(), unanswered)
    if visit.start > next_send {
      first_new_effect = visit.first_effect()
      break
    }

    station.lookaheads.add(visit.lookahead)
    @lookaheads.add(visit.lookahead)
    @clear_until = min(@clear_until, next_send + visit.lookahead.time)
    @visits.pop()
  }

  min(first_new_effect, max(@clear_until, unanswered + @lookaheads.least(is_over)))
}

// Answers the offers that were made in an epoch.
pub fn LinkShard.step(
  edit self,
  epoch: Epoch,
  channels: [Channel],
  is_over: [Bool],
  offers_made: [Mail],
  edit mail: Mail,
) {
  mail.clear()
  @inbox.clear()
  for shard, from in offers_made {
    if from.parcels.is_empty() { continue }
    for parcel in from.parcels[from.find(@first_channel)..] {
      if parcel.channel >= @end_channel { break }
      @inbox.push(Incoming { shard, parcel })
    }
  }

  if @inbox.is_empty() { return }
  if @inbox.size > 1 { @inbox.sort_by(incoming => incoming.parcel.channel) }

  var batch_start = 0
  for index, incoming in @inbox {
    parcel = incoming.parcel
    first = mail.values.size
    mail.values.extend(offers_made[incoming.shard].values[parcel.start..parcel.end])
    mail.parcels.push(Parcel { channel: parcel.channel, start: first, end: mail.values.size })

    station = channels[parcel.channel].station
    if @inbox.get(index + 1) is some(next) and channels[next.parcel.channel].station == station {
      continue
    }

    edit batch = mail.values[batch_start..]
    if batch.size == 1 {
      @stations[station].link.answer_in_order(epoch.start, edit batch)
    } else {
      @stations[station].link.answer(epoch.start, @sorter.sort(batch, epoch.length()), edit batch)
    }

    batch_start = mail.values.size
  }

  // Queues let flows run further ahead. Looking at all of them is only worth it now and then.
  @unreviewed += mail.values.size
  if @unreviewed >= @stations.size {
    (@clear_until, @unreviewed) = (idle, 0)
    for edit station in @stations {
      next_send = max(station.link.free_at(), epoch.end)
      @clear_until = min(@clear_until, next_send + station.lookaheads.least(is_over))
    }
  }
}

pub fn LinkShard.read_all_meters(edit self, edit meters: Meters) {
  for edit station in @stations { station.link.read_meter(edit meters.links[station.number]) }
}
