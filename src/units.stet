// The quantities of a scenario, and how they're written. Each is a whole number of a small unit.
//
// The upper limits come from the arithmetic: they leave a 64-bit integer room for the sums and
// products that the simulation makes.

pub const nanosecond = 1000
pub const microsecond = 1000 * nanosecond
pub const millisecond = 1000 * microsecond
pub const second = 1000 * millisecond
pub const max_time = 24 * 60 * 60 * second

// Picoseconds. They're fine enough that a packet's time on a fast link hardly needs rounding.
pub type Time = Int where 0 <= it <= max_time

// A time that's planned during a run, which may be some days beyond its end.
pub type Instant = Int where 0 <= it <= 8 * max_time

// Bits per second.
pub type Rate = Int where 1000 <= it <= 1_000_000_000_000

// Bytes, from a bare TCP/IP header to the largest IP packet.
pub type PacketSize = Int where 40 <= it <= 65_535

// Bytes.
pub type QueueSize = Int where 0 <= it <= 1_000_000_000_000

// How many packets a sender hands over at once.
pub const max_burst = 64
pub type Burst = Int where 1 <= it <= max_burst

// Parts in a billion.
pub const certain = 1_000_000_000
pub type Chance = Int where 0 <= it <= certain

// A kind of quantity, with what to tell a user who got one wrong.
pub table Kind | expected: Str {
  time         | "a time from 0s to 86400s, such as 20ms"
  rate         | "a rate from 1kbps to 1000Gbps, such as 10Mbps"
  packet       | "a size from 40B to 65535B, such as 1500B"
  queue        | "a size from 0B to 1000GB, such as 64kB"
  chance       | "a percentage from 0% to 100%, such as 0.1%"
}

// Returns the power of ten that takes a unit to its kind's smallest.
table exponent(kind: Kind, unit: Str) -> Size? {
  :time             | "ns"   => 3
  :time             | "us"   => 6
  :time             | "ms"   => 9
  :time             | "s"    => 12
  :rate             | "bps"  => 0
  :rate             | "kbps" => 3
  :rate             | "Mbps" => 6
  :rate             | "Gbps" => 9
  :packet or :queue | "B"    => 0
  :packet or :queue | "kB"   => 3
  :packet or :queue | "MB"   => 6
  :packet or :queue | "GB"   => 9
  :chance           | "%"    => 7
  _                 | _      => none
}

const numeric = ascii_set("0123456789.")

// Reads a quantity such as 1.5ms. It has to be a whole number of the kind's smallest unit.
fn parse(kind: Kind, text: Str) -> Int? {
  unit_start = text.bytes.skip(0, numeric)
  scaled(text[..unit_start], try exponent(kind, text[unit_start..]))
}

// Reads a number that's written with at most so many decimal places, as a count of the last.
pub fn parse_decimal(text: Str, places: Size) -> Int? {
  (_, after_point) = text.cut('.')
  if text.bytes.skip(0, numeric) < text.size or (after_point else "").size > places { return none }
  scaled(text, places)
}

// Moves the point of a number so many places to the right, if that leaves it whole.
fn scaled(number: Str, places: Size) -> Int? {
  (whole, after_point) = number.cut('.')
  if whole.is_empty() or after_point == "" { return none }

  fraction = (after_point else "").pad_end(places, '0')
  if not fraction[places..].bytes.all(digit => digit == '0') { return none }
  "{whole}{fraction[..places]}".parse_digits(10)
}

pub fn parse_time(text: Str) -> Time? { Time.of(try parse(:time, text)) }
pub fn parse_rate(text: Str) -> Rate? { Rate.of(try parse(:rate, text)) }
pub fn parse_packet_size(text: Str) -> PacketSize? { PacketSize.of(try parse(:packet, text)) }
pub fn parse_queue_size(text: Str) -> QueueSize? { QueueSize.of(try parse(:queue, text)) }
pub fn parse_chance(text: Str) -> Chance? { Chance.of(try parse(:chance, text)) }

// Returns how long a link takes to send a packet. It rounds up, so that no link beats its rate.
pub fn sending_time(size: PacketSize, rate: Rate) -> Time {
  claim (result - 1) * rate < size * 8 * second <= result * rate

  (size * 8 * second + rate - 1) / rate
}

// Returns the bits per second that carry so many bytes in a span of time, rounded down.
pub fn rate_of(bytes: i128, span: Time) -> i128 {
  require span > 0

  bytes * 8 * second / span
}
