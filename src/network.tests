import ./parser
import ./units { millisecond }

const two_links = """
  run duration=1s
  link fast rate=8Mbps delay=10ms queue=2kB
  link slow rate=1Mbps delay=10ms queue=0B
  flow f controller=loss path=fast,slow
  """

test "a burst is queued, passed on, dropped and delivered, and the ledger follows it" {
  var network = Network(parser.parse(two_links))
  outcomes = [0, 1, 2, 3].map(number => network.send(0, Packet { flow: 0, number, size: 1000 }))
  expect outcomes
    == [:accepted(0, 0), :accepted(0, millisecond), :accepted(0, 2 * millisecond), :dropped(0)]
  expect network.ledger(millisecond)
    == Ledger { sent: 4000, delivered: 0, dropped: 1000, queued: 1000, in_transit: 2000 }

  expect network.pass_on(11 * millisecond, 0).1 == :accepted(1, 0)
  expect network.pass_on(12 * millisecond, 0).1 == :dropped(1)
  expect network.pass_on(13 * millisecond, 0).1 == :dropped(1)
  expect network.next_arrival(1) == 29 * millisecond

  (packet, outcome) = network.pass_on(29 * millisecond, 1)
  expect packet.number == 0 and outcome == :delivered
  expect network.ledger(29 * millisecond)
    == Ledger { sent: 4000, delivered: 1000, dropped: 3000, queued: 0, in_transit: 0 }
}
