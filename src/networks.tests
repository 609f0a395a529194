// Draws networks that have short links, but none that has to make the windows of time short.
import random { Rng }

// In these, a packet that leaves a shared link takes at least so many milliseconds to reach the
// next one, or to have its acknowledgment back.
pub const least_wait = 5

// Returns the lines for links s0 to s2, which flows share, and for flows that also have links of
// their own, anywhere on their paths.
pub fn with_own_links(edit rng: Rng) -> Text {
  delays = List.filled_by(3, _ => least_wait * rng.below(2))
  var text = ""
  for link, delay in delays { text.add(link_line("s{link}", "{delay}ms", edit rng)) }

  for flow in 0..1 + rng.below(4) {
    var shared_links = [0, 1, 2], path = List<Text>(), owed = 0
    rng.shuffle(edit shared_links)
    shared_count = rng.below(4)
    for step in 0..=shared_count {
      var own_delays = List.filled_by(rng.below(3), _ => pick(edit rng, "0s 1us 2ms"))
      if owed > 0 and (step < shared_count or rng.below(2) == 0) {
        own_delays.insert(rng.below(own_delays.size + 1), "{owed}ms")
        owed = 0
      }

      if shared_count == 0 {
        own_delays.insert(rng.below(own_delays.size + 1), "{least_wait}ms")
      }

      for delay in own_delays {
        path.push("o{flow}-{path.size}")
        text.add(link_line(path[path.size - 1], delay, edit rng))
      }

      if step < shared_count {
        path.push("s{shared_links[step]}")
        owed = least_wait - delays[shared_links[step]]
      }
    }

    text.add(flow_line("f{flow}", path.join(","), "extra-rtt={owed}ms", edit rng))
  }

  text
}

// Adds flows that are on for a millisecond from one of these times, on short links of their own
// and shared ones. Others never start, and cross any links at all.
pub fn with_visitors(network: Str, starts: [Int], edit rng: Rng) -> Text {
  var text = "{network}"
  for link in ["v0", "v1", "v2"] {
    text.add(link_line(link, pick(edit rng, "0s 1us"), edit rng))
  }

  var all_links = List<Text>()
  for line in text.lines() {
    if line.words().list() is ["link", name, ..] { all_links.push(name) }
  }

  for flow in 0..1 + rng.below(5) {
    is_ever_on = rng.below(3) > 0
    var path = all_links.filter(link => not (is_ever_on and link.starts_with("o")))
    rng.shuffle(edit path)
    path.truncate(1 + rng.below(3))
    start = if is_ever_on { starts[rng.below(starts.size)] } else { 1_000_000 }
    times = "start={start}ms stop={start + 1}ms"
    text.add(flow_line("v{flow}", path.join(","), times, edit rng))
  }

  text
}

fn link_line(name: Str, delay: Str, edit rng: Rng) -> Text {
  rate = pick(edit rng, "100Mbps 100Mbps 10Mbps 19999999bps")
  queue = pick(edit rng, "0B 3kB 20kB 20kB")
  loss = pick(edit rng, "0% 0% 0% 0% 0% 5%")
  "link {name} rate={rate} delay={delay} queue={queue} loss={loss}\n"
}

fn flow_line(name: Str, path: Str, fields: Str, edit rng: Rng) -> Text {
  controller = pick(edit rng, "loss delay bandwidth")
  packet = pick(edit rng, "1500B 1500B 500B")
  jitter = pick(edit rng, "0s 300us")
  "flow {name} controller={controller} path={path} packet={packet} jitter={jitter} {fields}\n"
}

pub fn pick(edit rng: Rng, choices: Str) -> Text {
  words = choices.words().list()
  words[rng.below(words.size)]
}
