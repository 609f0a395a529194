// Scenarios at the ends of every range, where the arithmetic would overflow if it could.
import ./parser
import ./report
import ./tuning { ControllerKind }
import ./timeline

// Each rate has a run that's short enough for a test, and the largest queue that it allows.
table Scale | rate: Str  | duration: Str | half: Str | queue: Str {
  slowest   | "1kbps"    | "86400s"      | "43200s"  | "10.8MB"
  fastest   | "1000Gbps" | "2us"         | "1us"     | "1000GB"
}

type Extent = least | half | most

test "every mix of extreme values runs to its end" {
  (scale, controller) = (each(Scale.all), each(ControllerKind.all))
  (delay, jitter) = (each(Extent.all), each(Extent.all))
  (has_queue, is_lossy, has_tiny_packets) =
    (each(false, true), each(false, true), each(false, true))
  delays: List<Text> = ["0s", scale.half, "86400s"]

  // The smallest that's quick to test.
  tiny: Text = if scale == :slowest { "4000B" } else { "40B" }
  scenario = parser.parse("""
    run duration={scale.duration}
    link l rate={scale.rate} delay={delays[Int(delay)]} queue={if has_queue { scale.queue } else { "0B" }}
    link m rate={scale.rate} delay=0s queue={scale.queue} loss={if is_lossy { 50 } else { 0 }}%
    flow a controller={controller.name} path=l,m jitter={delays[Int(jitter)]} packet=65535B
    flow b controller={controller.name} path=m packet={if has_tiny_packets { tiny } else { "65535B" }}
    """)

  expect report.summary(scenario).contains("in transit")
  var lines = 0
  timeline.write(scenario, scenario.duration, piece => lines += piece.count(byte => byte == '\n'))
  expect lines == 3
}

const extreme_settings: List<Text> = [
  "base=loss first-window=2 cut=100% growth=0.01",
  "base=loss max-window=2 cut=0% growth=100%",
  "base=loss cut=0% growth=100",
  "base=delay first-window=2 cut=100% fewest=1 most=1",
  "base=delay cut=0% fewest=1000000 most=1000000",
  "base=bandwidth max-window=4 surge=90% headroom=1",
  "base=bandwidth cut=100% growth=0.01% surge=90% headroom=10",
  "base=bandwidth first-window=4 cut=0% growth=100 surge=1% headroom=10",
]

test "every extreme of a controller's settings runs to its end" {
  (scale, settings) = (each(Scale.all), each(extreme_settings))
  (rtt, loss) = (each("0s", "100ns", "5000s"), each(0, 50))
  scenario = parser.parse("""
    run duration={scale.duration}
    controller c {settings}
    link l rate={scale.rate} delay=0s queue={each("0B", "1MB")} loss={loss}%
    flow a controller=c path=l extra-rtt={rtt} packet=65535B
    """)

  expect report.summary(scenario).contains("in transit")
}

test "the largest bursts run to their end, though their pacing gaps add up" {
  (scale, settings) = (each(Scale.all), each(extreme_settings))
  (rtt, loss) = (each("0s", "5000s", "40000s"), each(0, 50))
  scenario = parser.parse("""
    run duration={scale.duration}
    controller c {settings}
    link l rate={scale.rate} delay=0s queue={each("0B", "1MB")} loss={loss}%
    flow a controller=c path=l extra-rtt={rtt} packet=65535B burst=64
    """)

  expect report.summary(scenario).contains("in transit")
}

test "many large packets in one picosecond make a rate beyond 64 bits" {
  var text = "run warmup=524.28ns duration=524.281ns\n"
  for n in 0..20 {
    text.add("link l{n} rate=1000Gbps delay=0s queue=0B\n")
    text.add("flow f{n} controller=loss path=l{n} packet=65535B\n")
  }

  expect report.summary(parser.parse(text)).contains(" 10485600000.000 Gbps")
}
