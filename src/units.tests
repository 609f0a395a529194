test "each unit has its size" {
  expect ["1ns", "1us", "1ms", "1s"].map(text => parse_time(text))
    == [nanosecond, microsecond, millisecond, second]
  expect ["1000bps", "2kbps", "3Mbps", "4Gbps"].map(text => parse_rate(text))
    == [1000, 2000, 3_000_000, 4_000_000_000]
  expect ["0B", "2kB", "3MB", "4GB"].map(text => parse_queue_size(text))
    == [0, 2000, 3_000_000, 4_000_000_000]
}

test "a fraction is read exactly, or refused" {
  expect parse_time("0.001ns") == 1
  expect parse_time("0.0001ns") is none
  expect parse_packet_size("1.500000kB") == 1500
  expect parse_packet_size("100.5B") is none
}

test "a time reads back from its digits" (time: Time) {
  expect parse_time("{time / second}.{(time % second).zero_pad(12)}s") == time
}

test "a malformed quantity is refused" {
  expect parse_time(each("", "5", "s", ".5s", "5.s", "1.2.3s", "-1s", "+1s", "1e3s", "5kB", "5é"))
    is none
}

test "the limits are the ones that the messages give" {
  expect parse_time("86400s") == max_time and parse_time("86400.000000000001s") is none
  expect parse_time("99999999999999999999s") is none
  expect parse_rate(each("1kbps", "1000Gbps")) is not none
  expect parse_rate(each("999bps", "1000.000000001Gbps")) is none
  expect parse_packet_size(each("40B", "65535B")) is not none
  expect parse_packet_size(each("39B", "65536B")) is none
  expect parse_queue_size("1000GB") is not none and parse_queue_size("1001GB") is none
  expect parse_chance("100%") == certain and parse_chance("100.1%") is none
}

test "a packet's sending time is rounded up" {
  expect sending_time(1500, 12_000_000) == millisecond
  expect sending_time(125, 3000) == 333_333_333_334
}

test "a setting's number has at most so many decimal places" {
  expect ["7", "07.2", "7.25"].map(text => parse_decimal(text, 2)) == [700, 720, 725]
  expect parse_decimal(each("", ".5", "5.", "1.005", "1.500", "1..", "+1", "1e3", "1.é", "1%"), 2)
    is none
  expect parse_decimal("12", 0) == 12
  expect parse_decimal(each("12.0", "99999999999999999999"), 0) is none
}
