// Whole runs, held against what is known of these controllers from theory and from real networks.
import ./parser
import ./tuning { ControllerKind }
import ./simulation { Simulation }
import ./units { microsecond }

// What a run gave after its warmup, in kbit/s for each flow, and in microseconds at the first link.
type Standing { rates: List<Int>, mean_delay: Int, dropped: Int }

fn contest(text: Str) -> Standing {
  scenario = parser.parse(text)
  var simulation = Simulation.warmed_up(scenario)
  simulation.run_until(scenario.duration)
  meters = simulation.read_all_meters()
  link = meters.links[0]
  Standing {
    rates: List.filled_by(scenario.flows.size, flow => {
      bytes = meters.flows[flow].delivered * scenario.flows[flow].packet
      Int(units.rate_of(bytes, scenario.duration - scenario.warmup) / 1000)
    }),
    mean_delay: Int(link.total_wait / link.accepted) / microsecond,
    dropped: link.dropped,
  }
}

// A packet takes 1 ms to send, and the path holds 40 of them.
fn on_one_link(queue: Str, flows: [Str]) -> Standing {
  var text = "run duration=60s warmup=20s\nlink l rate=12Mbps delay=19.5ms queue={queue}\n"
  for index, flow in flows { text.add("flow f{index} path=l controller={flow}\n") }
  contest(text)
}

test "a loss-driven flow fills a link whose queue holds a round trip's worth" {
  standing = on_one_link("66kB", ["loss"])
  expect standing.rates[0] >= 11_950
  expect 20_000 <= standing.mean_delay <= 30_000
}

test "with a tiny queue, the sawtooth averages about three quarters of the link" {
  expect 8700 <= on_one_link("3kB", ["loss"]).rates[0] <= 9900
}

test "equal loss-driven flows share evenly" {
  expect on_one_link("60kB", ["loss", "loss"]).rates.all(rate => 5000 <= rate <= 7000)
}

test "the shorter round trip wins, whatever the phase between the flows" {
  extra = each(80_000, 80_250, 80_500, 80_750)
  rates = on_one_link("60kB", ["loss", "loss extra-rtt={extra}us"]).rates

  // The round trips are 1 to 3, and theory puts the advantage at no more than the square of that.
  expect 3 * rates[1] / 2 <= rates[0] <= 9 * rates[1]
}

test "a delay-driven flow fills a link with a few packets queued, and loses none" {
  standing = on_one_link("300kB", ["delay"])
  expect standing.rates[0] >= 11_950 and standing.dropped == 0
  expect 1000 <= standing.mean_delay <= 5000
}

test "a delay-driven flow keeps the queue short from its start" {
  standing = contest("""
    run duration=5s
    link l rate=20Mbps delay=20ms queue=200kB
    flow f path=l controller=delay
    """)
  expect standing.mean_delay <= 5000 and standing.dropped == 0
}

test "in a deep queue, a loss-driven flow starves a delay-driven one" {
  expect on_one_link("300kB", ["delay", "loss"]).rates[0] < 1200
}

test "a bandwidth-modeling flow nearly fills a link, and leaves a deep queue almost empty" {
  standing = on_one_link("300kB", ["bandwidth"])
  expect standing.rates[0] >= 11_400 and standing.dropped == 0
  expect standing.mean_delay <= 5000
}

test "bandwidth-modeling flows share about evenly" {
  expect on_one_link("300kB", ["bandwidth", "bandwidth"]).rates.all(rate => 4800 <= rate <= 7200)
}

test "a bandwidth-modeling flow beats a loss-driven one in a shallow queue, but not a deep one" {
  expect on_one_link("15kB", ["bandwidth", "loss"]).rates[0] > 9000
  expect on_one_link("600kB", ["bandwidth", "loss"]).rates[0] < 6000
}

test "each controller takes up the room that another flow leaves" {
  kind = each(ControllerKind.all)
  expect on_one_link("66kB", [kind.name, "loss stop=10s"]).rates[0] >= 11_400
}

test "no size of burst stalls a flow" {
  (kind, burst) = (each(ControllerKind.all), each(2, 5, 11, 64))

  // The least window is two packets in each round trip, which is 600 kbit/s.
  expect on_one_link("300kB", ["{kind.name} burst={burst}"]).rates[0] >= 600
}

test "losing all but the first packet of each burst stalls no flow, though its rate may fade" {
  (kind, burst) = (each(ControllerKind.all), each(2, 5, 11, 64))
  rate = on_one_link("0B", ["{kind.name} burst={burst}"]).rates[0]

  // With the probe that shows the loss, a burst takes four round trips. One packet in that time is
  // 75 kbit/s. Only a pace can make it less, and a flow that loses half keeps halving its pace.
  if kind == :bandwidth and burst == 2 { expect 0 < rate < 75 } else { expect rate >= 75 }
}

const lossy_link = """
  run duration=120s warmup=10s
  link l rate=12Mbps delay=19.5ms queue=60kB loss=1%
  flow f path=l controller=
  """

test "on a lossy link, a loss-driven flow follows the square-root law" {
  // Mathis's formula gives 12,000 bits / 40 ms * 1.22 / sqrt(1%), which is 3660 kbit/s.
  expect 3100 <= contest("{lossy_link}loss").rates[0] <= 4200
}

test "on a lossy link, a bandwidth-modeling flow keeps its rate" {
  expect contest("{lossy_link}bandwidth").rates[0] >= 11_000
}

test "a flow whose packets are all lost backs off, and sends 16 probes in a day" {
  var simulation = Simulation(parser.parse("""
    run duration=86400s
    link l rate=1Mbps delay=0s queue=0B loss=100%
    flow f path=l controller={each(ControllerKind.all).name}
    """))
  simulation.run_until(units.max_time)
  expect simulation.read_all_meters().flows[0].sent == 10 + 16
}
