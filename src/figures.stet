// Writes numbers for people to read. Each is rounded to the nearest, with halves going up.
import ./units { Time, millisecond, second }

// Stands for a figure that has nothing to go on, such as the mean delay of no packets.
pub const unknown = "-"

pub fn rate(bits_per_second: i128) -> Text {
  (unit, name) = match bits_per_second {
    0..1_000_000 => (1000, "kbps")
    1_000_000..1_000_000_000 => (1_000_000, "Mbps")
    else => (1_000_000_000, "Gbps")
  }

  "{quotient(bits_per_second, unit, 3)} {name}"
}

pub fn delay(picoseconds: Int) -> Text { mean_delay(picoseconds, 1) }

pub fn mean_delay(total: i128, count: Int) -> Text {
  if count == 0 { unknown } else { "{quotient(total, i128(count) * millisecond, 3)} ms" }
}

pub fn percent(part: i128, whole: i128, places: Size = 1) -> Text {
  if whole == 0 { unknown } else { "{quotient(100 * part, whole, places)}%" }
}

// This one is exact, and has no trailing zeros.
pub fn seconds(time: Time) -> Text { quotient(time, second, 12).without_trailing_zeros() }

fn quotient(dividend: i128, divisor: i128, places: Size) -> Text {
  scale = 10.pow(places)
  scaled = (2 * dividend * scale + divisor) / (2 * divisor)
  "{scaled / scale}.{Int(scaled % scale).zero_pad(places)}"
}

expect [0, 999_999, 1_000_000, 12_345_500, 1_000_000_000].map(n => rate(n))
  == ["0.000 kbps", "999.999 kbps", "1.000 Mbps", "12.346 Mbps", "1.000 Gbps"]

expect mean_delay(3 * millisecond, 2) == "1.500 ms" and mean_delay(0, 0) == "-"
expect percent(2, 3) == "66.7%" and percent(1, 8000, places: 3) == "0.013%" and percent(1, 0) == "-"

expect [0, 1, 1500 * millisecond, 100 * second].map(time => seconds(time))
  == ["0", "0.000000000001", "1.5", "100"]
