import ./units { millisecond, second }

const sample = """
  # Two links in a row.
  run duration=10s warmup=2s seed=7

  link near rate=10Mbps delay=5ms queue=30kB loss=0.5%
  link far  queue=0B delay=1ms rate=1Gbps  # The order of the fields is free.
  flow a controller=loss path=far,near packet=500B extra-rtt=20ms
  flow b controller=loss path=near jitter=0s
  """

test "a scenario is read in full" {
  scenario = parse(sample)
  expect (scenario.duration, scenario.warmup, scenario.seed) == (10 * second, 2 * second, 7)
  expect scenario.links.map(link => (link.name, link.rate, link.delay, link.queue))
    == [("near", 10_000_000, 5 * millisecond, 30_000), ("far", 1_000_000_000, millisecond, 0)]
  expect scenario.links.map(link => link.loss) == [units.certain / 200, 0]
  expect scenario.flows.map(flow => (flow.name, flow.path, flow.packet, flow.return_delay))
    == [("a", [1, 0], 500, 26 * millisecond), ("b", [0], 1500, 5 * millisecond)]
}

test "jitter is one packet's time on the slowest link, unless it's given" {
  expect parse(sample).flows.map(flow => flow.jitter) == [400 * units.microsecond, 0]
}

test "a burst is a whole number from 1 to 64, and 1 unless it's given" {
  burst = each(1, 64)
  flows = parse("{sample}\nflow c controller=delay path=far burst={burst}").flows
  expect flows.map(flow => Int(flow.burst)) == [1, 1, burst]

  bad = each("0", "65", "-1", "+4", "2.5", "4.0", "4B", "", "99999999999999999999")
  expect complaint("flow g controller=loss path=l burst={bad}")
    == "burst must be a whole number from 1 to 64"
}

test "any 64 bits are a seed, with a sign or without, and nothing beyond them is" (bits: Int) {
  turn = i128(u64.max_value()) + 1
  for seed in [bits, bits ^ Int.min_value(), Int.min_value(), -1, 0, Int.max_value()] {
    unsigned = i128(seed).floor_mod(turn)
    for text in ["{seed}", "{unsigned}", "+0{unsigned}"] {
      expect parse(sample.replace("seed=7", "seed={text}")).seed == seed
    }

    for beyond in [unsigned + turn, seed - turn] {
      expect complaint("run duration=1s seed={beyond}") == bad_seed
    }
  }
}

const bad_seed = "seed must be a whole number from -9223372036854775808 to 18446744073709551615"

test "a file from a Windows editor reads the same" {
  expect parse("\u{feff}" + sample.replace("\n", "\r\n")) == parse(sample)
}

// Returns the complaint about a line that follows one good link and one good flow.
fn complaint(line: Str) -> Text {
  _ = parse("link l rate=1Mbps delay=1s queue=0B\nflow f controller=loss path=l\n{line}") catch e {
    expect e.line == 3
    return e.message
  }

  "accepted"
}

fn unknown_controller(name: Str) -> Text {
  choices = "loss, delay, bandwidth, or one that's defined above this line"
  "controller must be one of: {choices}, but found \"{name}\""
}

test "a malformed line is refused" {
  expect complaint(each("walk", "controller", "link", "flow"))
    == "expected run, controller NAME, link NAME or flow NAME"
  expect complaint("run 5s") == `expected KEY=VALUE, but found "5s"`
  expect complaint("link m speed=1Mbps") == `"speed" isn't one of: rate, delay, queue, loss`
  expect complaint("run duration=1s duration=2s") == "duration is given twice"
  expect complaint("link m rate=1Mbps queue=0B") == "delay is missing"
  expect complaint("link rate=1Mbps")
    == `expected a name of letters, digits, - and _, but found "rate=1Mbps"`
}

test "a bad value is refused" {
  expect complaint("run duration=5") == "duration must be {Kind.time.expected}"
  for seed in ["x", "", "1.0", "++1", "+-1"] {
    expect complaint("run duration=1s seed={seed}") == bad_seed
  }

  expect complaint("link m rate=0bps") == "rate must be {Kind.rate.expected}"
  expect complaint("link m rate=1Mbps delay=0s queue=") == "queue must be {Kind.queue.expected}"
  expect complaint("link m rate=1Mbps delay=0s queue=0B loss=0.1")
    == "loss must be {Kind.chance.expected}"
  expect complaint("flow g controller=loss path=l packet=1B")
    == "packet must be {Kind.packet.expected}"
  expect complaint("flow g controller=cubic") == unknown_controller("cubic")
}

test "values that don't fit together are refused" {
  expect complaint(each("run duration=0s", "run duration=1s warmup=1s"))
    == "duration must be longer than warmup"
  expect complaint("flow g controller=loss path=l start=2s stop=2s")
    == "start must be before stop, which is at most 86400s"
  expect complaint("link m rate=1kbps delay=0s queue=10800001B")
    == "a full queue must take at most 86400s to send"
  expect complaint("flow g controller=loss path=l extra-rtt=86400s")
    == "extra-rtt and the path's delays must add up to at most 86400s"
}

test "names are unique, and a path names each link once" {
  expect complaint("link l") == "the name l is already in use"
  expect complaint("flow f") == "the name f is already in use"
  expect complaint("flow g controller=loss path=l,m") == `no link above this line is named "m"`
  expect complaint("flow g controller=loss path=") == `no link above this line is named ""`
  expect complaint("flow g controller=loss path=l,l") == "the path crosses l twice"
}

test "a controller has a name of its own, which a link or a flow may share" {
  twins = parse("{sample}\ncontroller a base=delay\ncontroller far base=loss")
  expect twins.controllers[3..].map(controller => controller.name) == ["a", "far"]
  expect complaint("controller base=loss")
    == `expected a name of letters, digits, - and _, but found "base=loss"`
  built_in = each(ControllerKind.all).name
  expect complaint("controller {built_in} base=loss") == "the name {built_in} is already in use"
  expect parse("controller c base=loss\ncontroller c base=loss") fails Invalid {
    line: 2,
    message: "the name c is already in use",
  }
}

test "a controller's base is one of the built-in three" {
  expect complaint("controller c") == "base is missing"
  expect parse("controller c base=loss\ncontroller d base=c") fails Invalid {
    line: 2,
    message: `base must be one of: loss, delay, bandwidth, but found "c"`,
  }
}

test "a controller can't be used before its line" {
  expect parse("flow f controller=c\ncontroller c base=loss") fails Invalid {
    line: 1,
    message: unknown_controller("c"),
  }
}

fn tuning_of(fields: Str) -> Tuning {
  parse("{sample}\ncontroller c {fields}").controllers[3].tuning
}

test "a window's settings go from the floor to a million" {
  (base, floor) = each(("loss", 2), ("delay", 2), ("bandwidth", 4))
  window = each(floor, 1_000_000)
  tuning = tuning_of("base={base} first-window={window} max-window={window}")
  expect (tuning.first_window, tuning.max_window) == (window, window)

  key = each("first-window", "max-window")
  expect complaint(
    "controller c base={base} {key}={each("{floor - 1}", "1000001", "4.5", "none", "")}"
  ) == "{key} must be a whole number from {floor} to 1000000"
}

test "first-window is 10 or max-window if that's less, and can't be set above it" {
  expect [9, 10, 11].map(most => tuning_of("base=loss max-window={most}").first_window)
    == [9, 10, 10]
  expect complaint("controller c base=loss first-window=8 max-window=7")
    == "first-window is 8, which is above max-window, 7"
}

test "a cut goes from 0% to 100%" {
  expect ["0%", "12.34%", "100%"].map(cut => tuning_of("base=delay cut={cut}").cut else -1)
    == [0, 1234, 10_000]
  expect complaint(
    "controller c base=loss cut={each("100.01%", "-1%", "0.001%", "30", "%", "5%%")}"
  ) == "cut must be a percentage from 0% to 100%, with at most two decimal places"
}

test "growth is in packets or a percentage, from 0.01 to 100" {
  (text, amount) = each(("0.01", 1), ("100", 10_000))
  expect tuning_of("base=loss growth={text}").growth == :packets(amount)
  expect tuning_of("base=loss growth={text}%").growth == :percent(amount)
  expect complaint(
    "controller c base=loss growth={each("0", "100.01", "0.015", "", "1%%", "0%", "100.01%")}"
  ) == "growth must be from 0.01 to 100, or from 0.01% to 100%, with at most two decimal places"
}

test "fewest and most go from 1 to a million, and have to be in order, counting defaults" {
  widest = tuning_of("base=delay fewest=1 most=1000000")
  expect (widest.fewest_queued, widest.most_queued) == (1, 1_000_000)
  expect tuning_of("base=delay fewest=4").most_queued == 4
  expect complaint("controller c base=delay fewest=5") == "fewest is 5, which is above most, 4"
  expect complaint("controller c base=delay most=1") == "fewest is 2, which is above most, 1"

  key = each("fewest", "most")
  expect complaint("controller c base=delay {key}={each("0", "1000001", "2.5")}")
    == "{key} must be a whole number from 1 to 1000000"
}

test "surge goes from 1% to 90%, and headroom from 1 to 10" {
  expect ["1%", "12.34%", "90%"].map(surge => Int(tuning_of("base=bandwidth surge={surge}").surge))
    == [100, 1234, 9000]
  expect complaint("controller c base=bandwidth surge={each("0.99%", "90.01%", "25")}")
    == "surge must be a percentage from 1% to 90%, with at most two decimal places"

  expect ["1", "1.25", "10"].map(
    times => Int(tuning_of("base=bandwidth headroom={times}").headroom)
  ) == [100, 125, 1000]
  expect complaint("controller c base=bandwidth headroom={each("0.99", "10.01", "1.255", "2%")}")
    == "headroom must be a number from 1 to 10, with at most two decimal places"
}

test "a setting has to apply to its base" {
  (base, keys) = each(
    ("loss", "fewest most surge headroom"),
    ("delay", "growth surge headroom"),
    ("bandwidth", "fewest most"),
  )

  for key in keys.words() {
    expect complaint("controller c base={base} cut=1% {key}=2")
      == "{key} doesn't apply to base={base}"
  }
}

test "growth applies to bandwidth only with a cut, of any size" {
  expect complaint("controller c base=bandwidth growth=2")
    == "growth doesn't apply to base=bandwidth without a cut"
  expect tuning_of("growth=2 cut=0% base=bandwidth").growth == :packets(200)
}

test "a scenario needs one run line and a flow" {
  expect parse("") fails Invalid { line: none, message: "the scenario has no run line" }
  expect parse("run duration=1s") fails Invalid { line: none, message: "the scenario has no flows" }
  expect parse("run duration=1s\nrun duration=2s") fails Invalid {
    line: 2,
    message: "there is already a run line",
  }
}

test "damaged text is read or refused, and never panics" (position: u16, new_byte: u8?) {
  var bytes = copy sample.bytes
  at = Int(position) % bytes.size
  if new_byte is some(byte) { bytes[at] = byte } else { bytes.truncate(at) }
  _ = parse(bytes.utf8_lossy()) catch _ {}
}
