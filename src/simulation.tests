import ./network { Ledger }
import ./parser
import ./units { millisecond }

test "the first round trips of a flow, worked by hand" {
  var simulation = Simulation(parser.parse("""
    run duration=1s
    link l rate=12Mbps delay=20ms queue=1MB
    flow f controller=loss path=l jitter=0s
    """))

  // Ten packets are sent at once, take a millisecond each, and arrive from 21 ms to 30 ms.
  first = simulation.run_until(41 * millisecond)
  expect (first.flows[0].sent, first.flows[0].delivered) == (10, 10)
  expect first.flows[0].total_wait == 45 * millisecond
  expect first.links[0].max_wait == 9 * millisecond

  // Their acknowledgments come from 41 ms to 50 ms, and each lets two more go.
  expect simulation.run_until(50 * millisecond + 1).flows[0].sent == 20
  expect simulation.ledger()
    == Ledger { sent: 45_000, delivered: 15_000, dropped: 0, queued: 15_000, in_transit: 15_000 }
}
