// Scenarios at the ends of every range, where the arithmetic would overflow if it could.
import ./parser
import ./report
import ./tuning { ControllerKind }
import ./timeline

// Each rate has a run that's short enough for a test, and the largest queue that it allows.
table Scale | rate: Str  | duration: Str | half: Str | queue: Str {
  slowest   | "1kbps"    | "86400s"      | "43200s"  | "10.8MB"
  fastest   | "1000Gbps" | "2us"         | "1us"     | "1000GB"
}

type Extent = least | half | most

test "every mix of extreme values runs to its end" {
  (scale, controller) = (each(Scale.all), each(ControllerKind.all))
  (delay, jitter) = (each(Extent.all), each(Extent.all))
  (has_queue, is_lossy, has_tiny_packets) =
    (each(false, true), each(false, true), each(false, true))
  delays: List<Text> = ["0s", scale.half, "86400s"]

  // The smallest that's quick to test.
  tiny: Text = if scale == :slowest { "4000B" } else { "40B" }
  scenario = parser.parse("""
    run duration={scale.duration}
    link l rate={scale.rate} delay={delays[Int(delay)]} queue={if has_queue { scale.queue } else { "0B" }}
    link m rate={scale.rate} delay=0s queue={scale.queue} loss={if is_lossy { 50 } else { 0 }}%
    flow a controller={controller.name} path=l,m jitter={delays[Int(jitter)]} packet=65535B
    flow b controller={controller.name} path=m packet={if has_tiny_packets { tiny } else { "65535B" }}
    """)

  expect report.summary(scenario).contains("in transit")
  var lines = 0
  timeline.write(scenario, scenario.duration, piece => lines += piece.count(byte => byte == '\n'))
  expect lines == 3
}

test "many large packets in one picosecond make a rate beyond 64 bits" {
  var text = "run warmup=524.28ns duration=524.281ns\n"
  for n in 0..20 {
    text.add("link l{n} rate=1000Gbps delay=0s queue=0B\n")
    text.add("flow f{n} controller=loss path=l{n} packet=65535B\n")
  }

  expect report.summary(parser.parse(text)).contains(" 10485600000.000 Gbps")
}
