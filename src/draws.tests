// Draws networks, controllers and ways to run them, at random.
import random { Rng }
import ./assignment { Assignment }
import ./division { Division }
import ./parser
import ./scenario { Scenario }
import ./simulation { Simulation }
import ./tuning { ControllerKind, Tuning }

pub fn pick<T: Copy>(edit rng: Rng, choices: [T]) -> T {
  rng.choice(choices) else panic("there's something to choose")
}

// How a run's work is shared out, which mustn't change any figure.
pub data Sharing { flow_shards: Int = 1, link_shards: Int = 1, busy_from: Int }

// These run from always sharing the work among cores to hardly ever.
pub const busy_choices: List<Int> = [0, 1, 4, 1000]

pub fn random_sharing(edit rng: Rng, busy_from: [Int] = busy_choices) -> Sharing {
  Sharing {
    flow_shards: 1 + rng.below(4),
    link_shards: 1 + rng.below(3),
    busy_from: pick(edit rng, busy_from),
  }
}

pub fn Sharing.simulate(self, scenario: Scenario) -> Simulation {
  division = Division { flow_shards: @flow_shards, link_shards: @link_shards }
  Simulation.divided(scenario, Assignment(scenario), division, @busy_from)
}

// In the networks of `with_own_links`, a packet that leaves a shared link takes at least so many
// milliseconds to reach the next one, or to have its acknowledgment back.
pub const least_wait = 5

// Returns the lines for links s0 to s2, which flows share, and for flows that also have links of
// their own, anywhere on their paths.
pub fn with_own_links(edit rng: Rng) -> Text {
  delays = List.filled_by(3, _ => least_wait * rng.below(2))
  var text = ""
  for link, delay in delays { text.add(link_line("s{link}", "{delay}ms", edit rng)) }

  for flow in 0..1 + rng.below(4) {
    var shared_links = [0, 1, 2], path = List<Text>(), owed = 0
    rng.shuffle(edit shared_links)
    shared_count = rng.below(4)
    for step in 0..=shared_count {
      var own_delays: List<Text> =
        List.filled_by(rng.below(3), _ => pick(edit rng, ["0s", "1us", "2ms"]))
      if owed > 0 and (step < shared_count or rng.below(2) == 0) {
        own_delays.insert(rng.below(own_delays.size + 1), "{owed}ms")
        owed = 0
      }

      if shared_count == 0 {
        own_delays.insert(rng.below(own_delays.size + 1), "{least_wait}ms")
      }

      for delay in own_delays {
        path.push("o{flow}-{path.size}")
        text.add(link_line(path[path.size - 1], delay, edit rng))
      }

      if step < shared_count {
        path.push("s{shared_links[step]}")
        owed = least_wait - delays[shared_links[step]]
      }
    }

    text.add(flow_line("f{flow}", path.join(","), "extra-rtt={owed}ms", edit rng))
  }

  text
}

// Adds flows that are on for a millisecond from one of these times, on short links of their own
// and shared ones. Others never start, and cross any links at all.
pub fn with_visitors(network: Str, starts: [Int], edit rng: Rng) -> Text {
  var text = "{network}"
  for link in ["v0", "v1", "v2"] {
    text.add(link_line(link, pick(edit rng, ["0s", "1us"]), edit rng))
  }

  var all_links = List<Text>()
  for line in text.lines() {
    if line.words().list() is ["link", name, ..] { all_links.push(name) }
  }

  for flow in 0..1 + rng.below(5) {
    is_ever_on = rng.below(3) > 0
    var path = all_links.filter(link => not (is_ever_on and link.starts_with("o")))
    rng.shuffle(edit path)
    path.truncate(1 + rng.below(3))
    start = if is_ever_on { pick(edit rng, starts) } else { 1_000_000 }
    times = "start={start}ms stop={start + 1}ms"
    text.add(flow_line("v{flow}", path.join(","), times, edit rng))
  }

  text
}

fn link_line(name: Str, delay: Str, edit rng: Rng) -> Text {
  rate = pick(edit rng, ["100Mbps", "100Mbps", "10Mbps", "19999999bps"])
  queue = pick(edit rng, ["0B", "3kB", "20kB", "20kB"])
  loss = pick(edit rng, ["0%", "0%", "0%", "0%", "0%", "5%"])
  "link {name} rate={rate} delay={delay} queue={queue} loss={loss}\n"
}

fn flow_line(name: Str, path: Str, fields: Str, edit rng: Rng) -> Text {
  controller = pick(edit rng, ["loss", "delay", "bandwidth"])
  packet = pick(edit rng, ["1500B", "1500B", "500B"])
  jitter = pick(edit rng, ["0s", "300us"])
  "flow {name} controller={controller} path={path} packet={packet} jitter={jitter} {fields}\n"
}

// Links that are fast, and have hardly any delay.
pub fn fast_scenario(edit rng: Rng) -> Scenario {
  var text = "run duration=10ms seed={rng.below(1000)}\n"
  for link in ["a", "b", "c"] {
    rate = pick(edit rng, ["100Mbps", "10Mbps", "99999989bps"])
    delay = pick(edit rng, ["0ns", "1ns", "1ns", "30us"])
    queue = pick(edit rng, ["0B", "1500B", "20kB", "10MB"])
    loss = pick(edit rng, ["0%", "0%", "0%", "5%", "60%"])
    text.add("link {link} rate={rate} delay={delay} queue={queue} loss={loss}\n")
  }

  for flow in 0..1 + rng.below(4) {
    controller = pick(edit rng, ["loss", "delay", "bandwidth"])
    path = pick(edit rng, ["a", "b", "a,b", "b,a", "c,b", "c,a,b"])
    packet = pick(edit rng, ["1500B", "1500B", "200B", "40B"])
    (start, stop) =
      (pick(edit rng, ["0ns", "1ns", "10us", "1ms"]), pick(edit rng, ["1s", "1s", "2ms"]))
    (extra, jitter) =
      (pick(edit rng, ["0ns", "1ns", "100us"]), pick(edit rng, ["0ns", "3us", "300us"]))
    text.add("flow f{flow} controller={controller} path={path} packet={packet} ")
    text.add("start={start} stop={stop} extra-rtt={extra} jitter={jitter}\n")
  }

  parser.parse(text)
}

// What follows the name on a controller's line. It favors the ends of the ranges, and windows that
// a short test can reach.
fn random_settings(base: ControllerKind, edit rng: Rng) -> Text {
  windows = pick(edit rng, [
    "",
    "",
    "first-window={base.floor}",
    "first-window=60",
    "max-window={base.floor}",
    "max-window=17",
    "first-window=5 max-window=9",
  ])

  cut = pick(edit rng, ["", "cut=0%", "cut=12.5%", "cut=70%", "cut=100%"])
  growth = "growth={pick(edit rng, ["0.01", "0.53", "1", "7.25", "100", "0.01%", "30%", "100%"])}"
  own: Text = match base {
    :loss => growth
    :delay => pick(edit rng, ["", "fewest=1 most=1", "fewest=6 most=9", "most=1000000"])
    :bandwidth => {
      surge = pick(edit rng, ["1%", "25%", "33.33%", "90%"])
      headroom = pick(edit rng, ["1", "1.37", "2", "10"])
      "surge={surge} headroom={headroom} {if cut == "" { "" } else { growth }}"
    }
  }

  "base={base.name} {windows} {cut} {own}"
}

pub fn random_tuning(base: ControllerKind, edit rng: Rng) -> Tuning {
  parser.parse("""
    run duration=1s
    controller c {random_settings(base, edit rng)}
    link l rate=1Mbps delay=0s queue=0B
    flow f controller=c path=l
    """).controllers[ControllerKind.all.size].tuning
}

// A path of at most `longest` different links, out of so many.
pub fn random_path(edit rng: Rng, link_count: Size, longest: Size) -> List<Size> {
  var path: List<Size> = List.filled_by(link_count, link => link)
  rng.shuffle(edit path)
  path.truncate(1 + rng.below(longest))
  path
}
