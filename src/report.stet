// Runs a scenario, and words what was measured after its warmup.
import parallel
import unicode
import ./demand as average_share { AverageShare, Demand }
import ./figures
import ./meters { FlowMeter, Ledger, LinkMeter, Meters }
import ./scenario { LinkSpec, Scenario }
import ./simulation { Simulation }
import ./units { Time }

pub fn summary(scenario: Scenario) -> Text {
  proved require scenario.has_valid_paths()

  (meters, ledger) = measure(scenario)
  span = scenario.duration - scenario.warmup
  demand = Demand(scenario, scenario.all_flows())
  (shares, bottlenecks) = parallel.both_complete(
    () => demand.average_shares(scenario.warmup, scenario.duration),
    () => demand.bottlenecks(scenario.warmup, scenario.duration),
  )

  sections: List<Text> = [
    "Measured from {figures.seconds(scenario.warmup)}s to {figures.seconds(scenario.duration)}s\n",
    flow_table(scenario, meters.flows, shares, bottlenecks),
    controller_table(scenario, meters.flows, shares, span),
    link_table(scenario.links, meters.links, span),
    ledger_table(ledger),
  ]

  sections.join("\n")
}

// The simulation ends here, so that the tables can use its memory.
fn measure(scenario: Scenario) -> (Meters, Ledger) {
  var simulation = Simulation.warmed_up(scenario)
  simulation.run_until(scenario.duration)
  meters = simulation.read_all_meters()
  (meters, simulation.ledger())
}

fn flow_table(
  scenario: Scenario,
  meters: [FlowMeter],
  shares: [AverageShare],
  bottlenecks: [List<Size>],
) -> Text {
  var rows: List<List<Text>> = [
    ["flow", "controller", "bottleneck", "rate", "fair share", "of fair", "queue delay", "dropped"],
  ]

  for index, flow in scenario.flows {
    controller = scenario.controllers[flow.controller].name
    meter = meters[index]
    share = shares[index]
    fair_rate = share.rate() else {
      rows.push([flow.name, controller, "(not on)"])
      continue
    }

    rate = units.rate_of(meter.delivered * flow.packet, share.time_on)
    rows.push([
      flow.name,
      controller,
      bottlenecks[index].map(link => scenario.links[link].name).join(","),
      figures.rate(rate),
      figures.rate(fair_rate),
      figures.percent(rate, fair_rate),
      figures.mean_delay(meter.total_wait, meter.delivered),
      figures.percent(meter.dropped_of_sent, meter.sent, places: 3),
    ])
  }

  unicode.format_table(rows, [:left, :left, :left, :right, :right, :right, :right, :right])
}

type Total { flows: Int = 0, bytes: i128 = 0, share: i128 = 0 }

// Adds up the flows of each controller. The totals are averaged over the whole span.
fn controller_table(
  scenario: Scenario,
  meters: [FlowMeter],
  shares: [AverageShare],
  span: Time,
) -> Text {
  var totals = scenario.controllers.map(_ => Total {})
  for index, flow in scenario.flows {
    if shares[index].time_on == 0 { continue }
    edit total = totals[flow.controller]
    total.flows += 1
    total.bytes += meters[index].delivered * flow.packet
    total.share += shares[index].total
  }

  var rows: List<List<Text>> = [["controller", "flows", "total rate", "fair share", "of fair"]]
  for index, total in totals {
    if total.flows == 0 { continue }
    rate = units.rate_of(total.bytes, span)
    fair_rate = total.share / span
    rows.push([
      scenario.controllers[index].name,
      "{total.flows}",
      figures.rate(rate),
      figures.rate(fair_rate),
      figures.percent(rate, fair_rate),
    ])
  }

  unicode.format_table(rows, [:left, :right, :right, :right, :right])
}

fn link_table(links: [LinkSpec], meters: [LinkMeter], span: Time) -> Text {
  var rows: List<List<Text>> = [["link", "rate", "used", "queue delay", "max delay", "dropped"]]
  for index, link in links {
    meter = meters[index]
    rows.push([
      link.name,
      figures.rate(link.rate),
      figures.percent(units.rate_of(meter.carried_bytes, span), link.rate),
      figures.mean_delay(meter.total_wait, meter.accepted),
      if meter.accepted == 0 { figures.unknown } else { figures.delay(meter.max_wait) },
      figures.percent(meter.dropped, meter.accepted + meter.dropped, places: 3),
    ])
  }

  unicode.format_table(rows, [:left, :right, :right, :right, :right, :right])
}

fn ledger_table(ledger: Ledger) -> Text {
  counts = [ledger.sent, ledger.delivered, ledger.dropped, ledger.queued, ledger.in_transit]
  var row: List<Text> = ["bytes"]
  for count in counts { row.push(count.with_commas()) }
  unicode.format_table(
    [["whole run", "sent", "delivered", "dropped", "queued", "in transit"], row],
    [:left, :right, :right, :right, :right, :right],
  )
}
