import random { Rng }
import ./draws { least_wait, random_sharing }
import ./parser
import ./units { millisecond }

fn Simulation.meters_at(edit self, time: Time) -> Meters {
  @run_until(time)
  @read_all_meters()
}

test "the first round trips of a flow, worked by hand" {
  var simulation = Simulation(parser.parse("""
    run duration=1s
    link l rate=12Mbps delay=20ms queue=1MB
    flow f controller=loss path=l jitter=0s
    """))

  // Ten packets are sent at once, take a millisecond each, and arrive from 21 ms to 30 ms.
  first = simulation.meters_at(41 * millisecond)
  expect (first.flows[0].sent, first.flows[0].delivered) == (10, 10)
  expect first.flows[0].total_wait == 45 * millisecond
  expect first.links[0].max_wait == 9 * millisecond

  // Their acknowledgments come from 41 ms to 50 ms, and each lets two more go.
  expect simulation.meters_at(50 * millisecond + 1).flows[0].sent == 20
  expect simulation.ledger()
    == Ledger { sent: 45_000, delivered: 15_000, dropped: 0, queued: 15_000, in_transit: 15_000 }
}

test "a burst is queued, passed on, dropped and delivered, and the ledger follows it" {
  var simulation = Simulation(parser.parse("""
    run duration=1s
    link fast rate=8Mbps delay=10ms queue=2kB
    link slow rate=1Mbps delay=10ms queue=0B
    flow f controller=loss path=fast,slow packet=1000B
    """))

  expect simulation.meters_at(millisecond).links[0].total_wait == 3 * millisecond
  expect simulation.ledger()
    == Ledger { sent: 10_000, delivered: 0, dropped: 7000, queued: 1000, in_transit: 2000 }

  // They come to the slow link at 11, 12 and 13 ms, and the first gets across it at 29 ms.
  slow = simulation.meters_at(29 * millisecond).links[1]
  expect (slow.accepted, slow.dropped, slow.carried_bytes) == (1, 2, 0)
  expect simulation.meters_at(29 * millisecond + 1).flows[0].delivered == 1
  expect simulation.ledger()
    == Ledger { sent: 10_000, delivered: 1000, dropped: 9000, queued: 0, in_transit: 0 }
}

fn simulation_of(lines: Str, edit rng: Rng) -> Simulation {
  sharing = random_sharing(edit rng, busy_from: [0, 1_000_000])  // It's always busy, or never.
  sharing.simulate(parser.parse("run duration=1s\n{lines}"))
}

// The times are in milliseconds.
fn expect_long_epochs(edit simulation: Simulation, start: Int, end: Int) {
  simulation.run_until(start * millisecond)
  before = simulation.epoch_count
  simulation.run_until(end * millisecond)

  // Busy epochs are half as long as others, and a few more finish their work at the end.
  expect simulation.epoch_count - before <= 2 * (end - start) / least_wait + 3
}

test "an epoch lasts as long as a packet takes from one shared link to the next" (seed: Int) {
  var rng = random.new(seed)
  for _ in 0..10 {
    var simulation = simulation_of(draws.with_own_links(edit rng), edit rng)
    expect_long_epochs(edit simulation, 0, 1000)
  }
}

test "flows don't shorten the epochs before they start, or once their packets are gone" (
  seed: Int,
) {
  var rng = random.new(seed)
  for _ in 0..10 {
    lines = draws.with_visitors(draws.with_own_links(edit rng), [0, 500], edit rng)
    var simulation = simulation_of(lines, edit rng)
    expect_long_epochs(edit simulation, 100, 500)
    expect_long_epochs(edit simulation, 600, 1000)
  }
}
