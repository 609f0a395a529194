// Shards are groups of flows or of links, which work apart and only exchange mail between steps. A
// flow shard's mail has its offers for an epoch, and a link shard's has the answers.

// A channel carries some of one flow shard's offers to one link. Channels are numbered by link, and
// then in the order that their offers take if they come at the same time.
pub data Channel { link_shard: Size, station: Size }

// One channel's part of a shard's mail.
pub data Parcel { channel: Size, start: Size, end: Size }

// The parcels are in order of channel.
pub data Mail { parcels: List<Parcel> = [], values: List<Int> = [] }

pub fn Mail.new() -> Mail { Mail {} }
pub fn Mail.size(self) -> Size { @values.size }

pub fn Mail.clear(edit self) {
  @parcels.clear()
  @values.clear()
}

// The position of the first parcel whose channel is this one or a later one.
pub fn Mail.find(self, channel: Size) -> Size {
  @parcels.partition_point(parcel => parcel.channel < channel)
}
