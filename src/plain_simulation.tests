// A slow and obvious simulator, and the test that the real one agrees with it. It shares only the
// controllers. It keeps every event in one list, has an event for the end of each transmission, and
// finds the ledger by looking at each packet.
import random { Rng }
import ./draws { Sharing, busy_choices, fast_scenario, pick, random_sharing, random_tuning }
import ./figures
import ./meters { FlowMeter, Ledger, LinkMeter, Meters }
import ./parser
import ./plain_sender { PlainSender }
import ./report
import ./scenario { FlowSpec, LinkSpec, Scenario }
import ./simulation { Simulation }
import ./tuning { ControllerKind }
import ./units { millisecond, second }

type Parcel { flow: Size, number: Size, size: Int, sent_at: Int, step: Size = 0, waited: Int = 0 }

type Happening =
  | link_is_free(link: Size)
  | arrival(link: Size, Parcel)
  | ack(flow: Size, number: Size, held_for: Int)
  | wake(flow: Size)

type Due { at: Int, what: Happening }

fn Due.order(self) -> (Int, Int, Int, Int) {
  match @what {
    :link_is_free(link) => (@at, 0, link, 0)
    :arrival(link, _) => (@at, 1, link, 0)
    :ack(flow, number, _) => (@at, 2, flow, number)
    :wake(flow) => (@at, 2, flow, Int.max_value())
  }
}

type PlainLink { is_busy: Bool = false, waiting: List<Parcel> = [] }

type Plain {
  scenario: Scenario,
  senders: List<PlainSender>,
  link_rngs: List<Rng>,
  flow_rngs: List<Rng>,
  links: List<PlainLink>,
  meters: Meters,
  metered_from: Int = 0,
  pending: List<Due> = [],
  now: Int = 0,
  ledger: Ledger = Ledger { sent: 0, delivered: 0, dropped: 0, queued: 0, in_transit: 0 },
}

fn Plain.new(scenario: Scenario) -> Plain {
  Plain {
    scenario,
    senders: scenario.flows.map(flow => {
      PlainSender(scenario.controllers[flow.controller].tuning, flow.burst)
    }),
    link_rngs: List.filled_by(scenario.links.size, link => scenario.link_rng(link)),
    flow_rngs: List.filled_by(scenario.flows.size, flow => scenario.flow_rng(flow)),
    links: scenario.links.map(_ => PlainLink {}),
    meters: Meters { links: [], flows: [] },
  }
}

fn Plain.run_until(edit self, end: Int) -> Meters {
  @meters = Meters { links: @links.map(_ => LinkMeter {}), flows: @senders.map(_ => FlowMeter {}) }

  loop {
    @pending.retain(due => due.what is not :wake(_))
    for flow, sender in @senders {
      at = max(sender.ready_at(), max(@now, @scenario.flows[flow].start))
      if at < @scenario.flows[flow].stop { @pending.push(Due { at, what: :wake(flow) }) }
    }

    index = @pending.find_min_by(due => due.order()) else break
    if @pending[index].order() >= (end, 1, 0, 0) { break }
    due = @pending.remove(index)
    @now = due.at
    @handle(due.what)
  }

  for flow, sender in @senders {
    if end > @scenario.flows[flow].start { @meters.flows[flow].window = sender.window() }
  }

  @metered_from = end
  @meters
}

fn Plain.handle(edit self, what: Happening) {
  match what {
    :link_is_free(link) => {
      @links[link].is_busy = false
      if not @links[link].waiting.is_empty() { @transmit(link, @links[link].waiting.remove(0)) }
    }
    :arrival(link, parcel) => {
      @meters.links[link].carried_bytes += parcel.size
      if parcel.step + 1 == @scenario.flows[parcel.flow].path.size {
        @deliver(parcel)
      } else {
        @enter(Parcel { ..parcel, step: parcel.step + 1 })
      }
    }
    :ack(flow, number, held_for) => {
      if @now >= @scenario.flows[flow].stop { return }
      @senders[flow].on_ack(@now, number, held_for)
      @send(flow)
    }
    :wake(flow) => @send(flow)
  }
}

fn Plain.send(edit self, flow: Size) {
  while @now < @scenario.flows[flow].stop and @senders[flow].send(@now) is some(sent) {
    size = @scenario.flows[flow].packet
    @ledger.sent += size
    @meters.flows[flow].sent += 1
    @enter(Parcel { flow, number: sent.number, size, sent_at: @now })
  }
}

fn Plain.enter(edit self, parcel: Parcel) {
  link = @scenario.flows[parcel.flow].path[parcel.step]
  queued = @links[link].waiting.sum(other => other.size)
  is_unlucky = @link_rngs[link].below(units.certain) < @scenario.links[link].loss
  if is_unlucky or (@links[link].is_busy and queued + parcel.size > @scenario.links[link].queue) {
    @ledger.dropped += parcel.size
    @meters.links[link].dropped += 1
    @meters.flows[parcel.flow].dropped += 1
    if parcel.sent_at >= @metered_from { @meters.flows[parcel.flow].dropped_of_sent += 1 }
    return
  }

  // It waits for the packet that's being sent, and then for each that's ahead of it.
  free_at = @pending.first_where(due => due.what == :link_is_free(link))?.at else @now
  wait = free_at - @now + @links[link].waiting.sum(other => @time_to_send(link, other))
  edit meter = @meters.links[link]
  meter.accepted += 1
  meter.total_wait += wait
  meter.max_wait = max(meter.max_wait, wait)

  // The time of joining is subtracted here and that of leaving is added, to measure the real wait.
  joined = Parcel { ..parcel, waited: parcel.waited - @now }
  if @links[link].is_busy { @links[link].waiting.push(joined) } else { @transmit(link, joined) }
}

fn Plain.time_to_send(self, link: Size, parcel: Parcel) -> Int {
  (parcel.size * 8 * second).ceil_div(@scenario.links[link].rate)
}

fn Plain.transmit(edit self, link: Size, parcel: Parcel) {
  done_at = @now + @time_to_send(link, parcel)
  @links[link].is_busy = true
  @pending.push(Due { at: done_at, what: :link_is_free(link) })
  @pending.push(Due {
    at: done_at + @scenario.links[link].delay,
    what: :arrival(link, Parcel { ..parcel, waited: parcel.waited + @now }),
  })
}

fn Plain.deliver(edit self, parcel: Parcel) {
  @ledger.delivered += parcel.size
  flow = @scenario.flows[parcel.flow]
  if @now < flow.stop {
    @meters.flows[parcel.flow].delivered += 1
    @meters.flows[parcel.flow].total_wait += parcel.waited
  }

  var at = @now + flow.return_delay + @flow_rngs[parcel.flow].below(flow.jitter + 1)
  for due in @pending {
    if due.what is :ack(other, _, _) and other == parcel.flow { at = max(at, due.at) }
  }

  held_for = at - flow.return_delay - @now
  @pending.push(Due { at, what: :ack(parcel.flow, parcel.number, held_for) })
}

fn Plain.full_ledger(self) -> Ledger {
  Ledger {
    ..@ledger,
    queued: @links.sum(link => link.waiting.sum(parcel => parcel.size)),
    in_transit: @pending.sum(due => if due.what is :arrival(_, parcel) { parcel.size } else { 0 }),
  }
}

fn expect_agreement(scenario: Scenario, sharing: Sharing, interval: Int) {
  var real = sharing.simulate(scenario), plain = Plain(scenario)
  var partly_read = sharing.simulate(scenario)
  some_flows = scenario.all_flows().filter(flow => flow != 1)
  for end in 0..=scenario.duration by interval {
    meters = plain.run_until(end)
    real.run_until(end)
    expect real.read_all_meters() == meters
    expect real.ledger() == plain.full_ledger()
    partly_read.run_until(end)
    expect partly_read.read_flow_meters(some_flows) == some_flows.map(flow => meters.flows[flow])
  }
}

// Small choices make ties common. One rate is prime, so that its times need rounding.
type Choice = Int where 0 <= it < 4
type LinkChoice { rate: Choice, delay: Choice, queue: Choice, loss: Choice }

type FlowChoice {
  controller: ControllerKind,
  path: Choice,
  packet: Choice,
  burst: Choice?,
  delay: Choice,
  jitter: Choice,
  start: Choice,
  stop: Choice,
}

const paths: List<List<Size>> = [[0], [0, 1], [2, 1, 0], [1, 2]]

fn LinkChoice.to_spec(self) -> LinkSpec {
  LinkSpec {
    name: "l",
    rate: [400_000, 800_000, 999_983, 100_000][@rate],
    delay: [5, 0, 10, 40][@delay] * millisecond,
    queue: [4000, 0, 1000, 30_000][@queue],
    loss: [0, 0, 2, 30][@loss] * units.certain / 100,
  }
}

fn FlowChoice.to_spec(self) -> FlowSpec {
  FlowSpec {
    name: "f",
    controller: Int(@controller),
    path: paths[@path],
    packet: [1000, 500, 1500, 999][@packet],
    burst: if @burst is some(burst) { [2, 3, 7, 64][burst] } else { 1 },
    return_delay: [5, 0, 10, 80][@delay] * millisecond,
    jitter: [0, 0, 3, 50][@jitter] * millisecond,
    start: [0, 0, 250, 333][@start] * millisecond,
    stop: [9000, 2000, 1000, 345][@stop] * millisecond,
  }
}

test "the simulation agrees with a plain one" (
  seed: Int,
  links: [LinkChoice; 3],
  first_flow: FlowChoice,
  other_flows: [FlowChoice?; 3],
  shards: [Choice; 2],
  busy_from: Choice,
) {
  var flows: List<FlowSpec> = [first_flow.to_spec()]
  flows.append(other_flows.filter_map(flow => flow.map(choice => choice.to_spec())))
  scenario = Scenario {
    duration: 2 * second,
    warmup: 0,
    seed,
    links: links[..].map(link => link.to_spec()),
    flows,
  }

  sharing = Sharing {
    flow_shards: shards[0] + 1,
    link_shards: shards[1] + 1,
    busy_from: busy_choices[busy_from],
  }

  expect_agreement(scenario, sharing, 250 * millisecond)
}

test "the simulation agrees with a plain one when a probe falls due among routine acknowledgments" {
  scenario = parser.parse("""
    run duration=10ms seed=37
    link a rate=100Mbps delay=1ns queue=10MB
    link b rate=100Mbps delay=0ns queue=20kB
    flow x controller=loss path=b packet=40B start=1ns
    flow y controller=delay path=a,b extra-rtt=1ns start=1ns jitter=0ns
    flow z controller=loss path=b,a start=10us
    """)

  var simulation = Simulation(scenario)
  simulation.run_until(scenario.duration)
  expect simulation.ledger().sent == 188_180
  expect_agreement(scenario, Sharing { busy_from: 1000 }, scenario.duration)
}

// Round trips here start far shorter than the queues make them, which brings probes, and the
// epochs are short.
test "the simulation agrees with a plain one on fast links with hardly any delay" (seed: Int) {
  var rng = random.new(seed)
  for _ in 0..20 {
    expect_agreement(fast_scenario(edit rng), random_sharing(edit rng), 2 * millisecond)
  }
}

test "the simulation agrees with a plain one with defined controllers" (seed: Int) {
  var rng = random.new(seed)
  for _ in 0..5 {
    var scenario = fast_scenario(edit rng)
    for edit controller in scenario.controllers {
      controller.tuning = random_tuning(controller.tuning.base, edit rng)
    }

    expect_agreement(scenario, random_sharing(edit rng), 2 * millisecond)
  }
}

test "the simulation agrees with a plain one with bursts" (seed: Int) {
  var rng = random.new(seed)
  for _ in 0..5 {
    var scenario = fast_scenario(edit rng)
    for edit flow in scenario.flows { flow.burst = 1 + rng.below(pick(edit rng, [4, 16, 64])) }
    for edit controller in scenario.controllers {
      if rng.below(2) == 0 {
        controller.tuning = random_tuning(controller.tuning.base, edit rng)
      }
    }

    expect_agreement(scenario, random_sharing(edit rng), 2 * millisecond)
  }
}

// Readings come at odd times here, so packets are often on their way to such a link at one.
test "the simulation agrees with a plain one with a flow's own links anywhere on its path" (
  seed: Int,
) {
  var rng = random.new(seed)
  for _ in 0..5 {
    scenario = parser.parse("run duration=200ms\n{draws.with_own_links(edit rng)}")
    expect_agreement(scenario, random_sharing(edit rng), pick(edit rng, [1, 7, 66]) * millisecond)
  }
}

test "the simulation agrees with a plain one when flows come and go on short links" (seed: Int) {
  var rng = random.new(seed)
  for _ in 0..5 {
    lines = draws.with_visitors(draws.with_own_links(edit rng), [0, 30, 31, 99], edit rng)
    scenario = parser.parse("run duration=200ms\n{lines}")
    expect_agreement(scenario, random_sharing(edit rng), pick(edit rng, [10, 200]) * millisecond)
  }
}

test "the simulation agrees with a plain one when a slow link spreads packets beyond an epoch" {
  scenario = parser.parse("""
    run duration=60s
    link slow rate=20kbps delay=0s queue=30kB
    link lan rate=16kbps delay=0s queue=3kB
    link last rate=1Mbps delay=1ms queue=0B
    flow x controller=loss path=slow,lan,last
    """)

  expect_agreement(scenario, Sharing { busy_from: each(0, 1000) }, 20 * second)
}

test "the simulation agrees with a plain one when link shards run a lone flow's long links" {
  scenario = parser.parse("""
    run duration=200ms
    link a rate=100Mbps delay=3ms queue=2kB
    link b rate=90Mbps delay=3ms queue=200B
    link c rate=80Mbps delay=0s queue=200B
    link d rate=100Mbps delay=4ms queue=0B
    link e rate=100Mbps delay=4ms queue=0B loss=1%
    link f rate=100Mbps delay=4ms queue=0B
    flow x controller=loss path=d,a,e,f,c,b packet=40B
    """)

  expect_agreement(scenario, Sharing { link_shards: 2, busy_from: each(0, 1000) }, millisecond)
}

test "the report says how many of the packets that a flow sent after the warmup were dropped" (
  seed: Int,
) {
  var rng = random.new(seed)
  for _ in 0..10 {
    scenario = Scenario { ..fast_scenario(edit rng), warmup: rng.below(2 * millisecond) }
    var plain = Plain(scenario)
    _ = plain.run_until(scenario.warmup)
    meters = plain.run_until(scenario.duration)
    summary = report.summary(scenario)
    rows = summary.lines()
    for flow, meter in meters.flows {
      expect rows[3 + flow].words().last()
        == figures.percent(meter.dropped_of_sent, meter.sent, places: 3)
    }
  }
}
