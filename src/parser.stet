// Reads a scenario's text, whose format README.md describes.
import ./scenario { ControllerSpec, FlowSpec, LinkSpec, Scenario, is_valid_path }
import ./tuning {
  ControllerKind, Growth, GrowthAmount, Percentage, Tuning, hundredths, most_packets,
}
import ./units { Chance, Kind, PacketSize, QueueSize, Rate, Time }

const byte_order_mark = "\u{feff}"
const default_packet = 1500
const default_burst = 1
const default_seed = 1
const name_characters = ascii_set_where(c => c is 'a'..='z' | 'A'..='Z' | '0'..='9' | '_' | '-')

// What's wrong with a scenario. It has no line if something is missing from the whole file.
pub data Invalid { line: Int?, message: Text }

// What's wrong with one line.
type Mistake { message: Text }

pub fn parse(text: Str) -> Scenario fails Invalid {
  claim if succeeds { result.has_valid_paths() }

  var draft = Draft {}
  for index, line in text.trim_prefix(byte_order_mark).lines() {
    (content, _) = line.cut('#')
    draft.add_line(content.words().list()) catch mistake {
      fail Invalid { line: index + 1, message: mistake.message }
    }
  }

  run = draft.run else fail Invalid { line: none, message: "the scenario has no run line" }
  if draft.flows.is_empty() {
    fail Invalid { line: none, message: "the scenario has no flows" }
  }

  Scenario {
    duration: run.duration,
    warmup: run.warmup,
    seed: run.seed,
    controllers: draft.controllers,
    links: draft.links,
    flows: draft.flows,
  }
}

type RunLine { duration: Time, warmup: Time, seed: Int }

// The lines that have been read so far.
type Draft {
  run: RunLine? = none,
  controllers: List<ControllerSpec> = scenario.built_in_controllers(),
  links: List<LinkSpec> = [],
  flows: List<FlowSpec> = [],
  controller_positions: Map<Text, Size> =
    Map.of(ControllerKind.all, kind => (kind.name, Int(kind))),
  link_positions: Map<Text, Size> = Map(),
  flow_names: Set<Text> = Set(),
}
  claim every _, link in @link_positions { link < @links.size }
  claim every flow in @flows { is_valid_path(flow.path, @links.size) }

fn Draft.add_line(edit self, words: [Str]) {
  match words {
    [] => {}
    ["run", ..] => @add_run(words[1..])
    ["controller", name, ..] => @add_controller(name, words[2..])
    ["link", name, ..] => @add_link(name, words[2..])
    ["flow", name, ..] => @add_flow(name, words[2..])
    else => fail Mistake { message: "expected run, controller NAME, link NAME or flow NAME" }
  }
}

fn Draft.add_run(edit self, words: [Str]) {
  if @run is not none { fail Mistake { message: "there is already a run line" } }
  fields = Fields(words, ["duration", "warmup", "seed"])
  duration = fields.time("duration") else fail missing("duration")
  warmup = fields.time("warmup") else 0
  if warmup >= duration {
    fail Mistake { message: "duration must be longer than warmup" }
  }

  @run = RunLine { duration, warmup, seed: fields.seed("seed") else default_seed }
}

fn Draft.add_controller(edit self, name: Str, words: [Str]) {
  check_name(name, is_taken: @controller_positions.has(name))
  tuning = read_tuning(words)
  @controller_positions[name] = @controllers.size
  @controllers.push(ControllerSpec { name, tuning })
}

fn read_tuning(words: [Str]) -> Tuning {
  fields = Fields(words, [
    "base", "first-window", "max-window", "cut", "growth", "fewest", "most", "surge", "headroom",
  ])
  base_name = fields.text("base") else fail missing("base")
  base = ControllerKind.from_name(base_name)
    else fail Mistake { message: "base must be one of: {base_names()}, but found \"{base_name}\"" }

  for key, _ in fields.values {
    if not applies(key, base) {
      fail Mistake { message: "{key} doesn't apply to base={base.name}" }
    }
  }

  usual = Tuning(base)
  cut = fields.percentage("cut", 0, 100) else usual.cut
  if cut is none and fields.values.has("growth") {
    fail Mistake { message: "growth doesn't apply to base={base.name} without a cut" }
  }

  max_window = fields.packets("max-window", least: base.floor) else usual.max_window
  first_window =
    fields.packets("first-window", least: base.floor) else min(usual.first_window, max_window)
  check_order("first-window", first_window, "max-window", max_window)

  fewest_queued = fields.packets("fewest", least: 1) else usual.fewest_queued
  most_queued = fields.packets("most", least: 1) else usual.most_queued
  check_order("fewest", fewest_queued, "most", most_queued)

  Tuning {
    base,
    first_window,
    max_window,
    cut,
    growth: fields.growth("growth") else usual.growth,
    fewest_queued,
    most_queued,
    surge: fields.percentage("surge", 1, 90) else usual.surge,
    headroom: fields.multiple("headroom", 1, 10) else usual.headroom,
  }
}

fn check_order(low_key: Str, low: Int, high_key: Str, high: Int) {
  if low > high {
    fail Mistake { message: "{low_key} is {low}, which is above {high_key}, {high}" }
  }
}

table applies(key: Str, base: ControllerKind) -> Bool {
  "growth"              | :delay              => false
  "fewest" or "most"    | :loss or :bandwidth => false
  "surge" or "headroom" | :loss or :delay     => false
  _                     | _                   => true
}

fn base_names() -> Text { ControllerKind.all.map(kind => kind.name).join(", ") }

fn Draft.add_link(edit self, name: Str, words: [Str]) {
  check_name(name, is_taken: @link_positions.has(name))
  fields = Fields(words, ["rate", "delay", "queue", "loss"])
  rate = fields.rate("rate") else fail missing("rate")
  delay = fields.time("delay") else fail missing("delay")
  queue = fields.queue_size("queue") else fail missing("queue")
  loss = fields.chance("loss") else 0

  // This keeps the time at which a queued packet will be sent within the clock's range.
  if queue * 8 > rate * (units.max_time / units.second) {
    fail Mistake { message: "a full queue must take at most 86400s to send" }
  }

  @link_positions[name] = @links.size
  @links.push(LinkSpec { name, rate, delay, queue, loss })
}

fn Draft.add_flow(edit self, name: Str, words: [Str]) {
  check_name(name, is_taken: @flow_names.has(name))
  fields =
    Fields(words, ["controller", "path", "packet", "extra-rtt", "jitter", "start", "stop", "burst"])
  controller = @find_controller(fields.text("controller") else fail missing("controller"))
  path = @read_path(fields.text("path") else fail missing("path"))
  packet = fields.packet_size("packet") else default_packet
  burst = fields.packets("burst", least: 1, most: units.max_burst) else default_burst

  start = fields.time("start") else 0
  stop = fields.time("stop") else units.max_time
  if stop <= start {
    fail Mistake { message: "start must be before stop, which is at most 86400s" }
  }

  var return_delay: Time = fields.time("extra-rtt") else 0
  for link in path {
    return_delay = Time.of(return_delay + @links[link].delay)
      else fail Mistake { message: "extra-rtt and the path's delays must add up to at most 86400s" }
  }

  // With exact timing, a full queue can favor whichever flow's packets happen to come just after a
  // departure, for a whole run. One packet's time of noise is enough to stop that (Floyd and
  // Jacobson, "On Traffic Phase Effects in Packet-Switched Gateways").
  slowest_rate = path.map(link => @links[link].rate).min() else panic("a path has a link")
  jitter = fields.time("jitter") else units.sending_time(packet, slowest_rate)

  @flow_names.add(name)
  @flows.push(FlowSpec { name, controller, path, packet, burst, return_delay, jitter, start, stop })
}

fn Draft.find_controller(self, name: Str) -> Size {
  @controller_positions.get(name) else {
    choices = "{base_names()}, or one that's defined above this line"
    fail Mistake { message: "controller must be one of: {choices}, but found \"{name}\"" }
  }
}

fn Draft.read_path(self, text: Str) -> List<Size> {
  claim if succeeds { result.is_empty() or is_valid_path(result, @links.size) }

  var path = Set<Size>()
  for name in text.split(',') {
    link = @link_positions.get(name)
      else fail Mistake { message: "no link above this line is named \"{name}\"" }

    if path.has(link) { fail Mistake { message: "the path crosses {name} twice" } }
    path.add(link)
  }

  path.keys()
}

fn check_name(name: Str, is_taken: Bool) {
  if not name.bytes.all(c => name_characters.has(c)) {
    fail Mistake { message: "expected a name of letters, digits, - and _, but found \"{name}\"" }
  }

  if is_taken {
    fail Mistake { message: "the name {name} is already in use" }
  }
}

// The KEY=VALUE words of one line. Each reader returns none if its field is left out, and fails if
// the value is bad.
type Fields { values: Map<Text, Text> }

fn Fields.new(words: [Str], known: [Str]) -> Fields {
  var values = Map<Text, Text>()
  for word in words {
    (key, some(value)) = word.cut('=')
      else fail Mistake { message: "expected KEY=VALUE, but found \"{word}\"" }

    if not known.has(key) {
      fail Mistake { message: "\"{key}\" isn't one of: {known.join(", ")}" }
    }

    if values.has(key) { fail Mistake { message: "{key} is given twice" } }
    values[key] = value
  }

  Fields { values }
}

fn Fields.text(self, key: Str) -> Str? { @values.get(key) }

fn Fields.time(self, key: Str) -> Time? {
  units.parse_time(try @text(key)) else fail bad_value(key, :time)
}

fn Fields.rate(self, key: Str) -> Rate? {
  units.parse_rate(try @text(key)) else fail bad_value(key, :rate)
}

fn Fields.queue_size(self, key: Str) -> QueueSize? {
  units.parse_queue_size(try @text(key)) else fail bad_value(key, :queue)
}

fn Fields.packet_size(self, key: Str) -> PacketSize? {
  units.parse_packet_size(try @text(key)) else fail bad_value(key, :packet)
}

fn Fields.chance(self, key: Str) -> Chance? {
  units.parse_chance(try @text(key)) else fail bad_value(key, :chance)
}

// A seed is any 64 bits, which may be written with a sign or without.
fn Fields.seed(self, key: Str) -> Int? {
  text = try @text(key)
  if text.to_int() is some(signed) { return signed }
  if text.trim_prefix("+").to_u64() is some(unsigned) { return Int.wrap(unsigned) }

  fail Mistake {
    message: "{key} must be a whole number from {Int.min_value()} to {u64.max_value()}",
  }
}

fn Fields.packets(self, key: Str, least: Int, most: Int = most_packets) -> Int? {
  text = try @text(key)
  if units.parse_decimal(text, places: 0) is some(count) and least <= count <= most { return count }

  fail Mistake { message: "{key} must be a whole number from {least} to {most}" }
}

const two_places = "with at most two decimal places"

fn Fields.percentage(self, key: Str, least: Int, most: Int) -> Percentage? {
  text = try @text(key)
  if text.strip_suffix("%") is some(number)
      and hundredths_within(number, least, most) is some(amount) {
    return amount
  }

  fail Mistake { message: "{key} must be a percentage from {least}% to {most}%, {two_places}" }
}

fn Fields.multiple(self, key: Str, least: Int, most: Int) -> Int? {
  text = try @text(key)
  if hundredths_within(text, least, most) is some(amount) { return amount }
  fail Mistake { message: "{key} must be a number from {least} to {most}, {two_places}" }
}

fn hundredths_within(number: Str, least: Int, most: Int) -> Int? {
  amount = try units.parse_decimal(number, places: 2)
  if least * hundredths <= amount <= most * hundredths { amount } else { none }
}

fn Fields.growth(self, key: Str) -> Growth? {
  text = try @text(key)
  if units.parse_decimal(text.trim_suffix("%"), places: 2) is some(number)
      and GrowthAmount.of(number) is some(amount) {
    return if text.ends_with("%") { :percent(amount) } else { :packets(amount) }
  }

  fail Mistake { message: "{key} must be from 0.01 to 100, or from 0.01% to 100%, {two_places}" }
}

fn missing(key: Str) -> Mistake { Mistake { message: "{key} is missing" } }

fn bad_value(key: Str, kind: Kind) -> Mistake {
  Mistake { message: "{key} must be {kind.expected}" }
}
