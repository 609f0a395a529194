// Runs a scenario, and writes how each flow fares over time, as CSV for plotting.
import parallel
import ./demand as average_share { Demand }
import ./figures
import ./meters { FlowMeter }
import ./roster { Roster }
import ./scenario { Scenario }
import ./simulation { Simulation }
import ./units { Time }

const header = "seconds,flow,controller,rate_bps,fair_share_bps,queue_delay_ns,dropped,window\n"

// So many intervals are run, and then their rows are written on several cores.
const intervals_at_once = 4

// With fewer flows on than this, one core writes them sooner.
const fewest_flows_for_cores = 32

// The flows that were on in an interval, and their meters.
type Interval { start: Time, end: Time, flows: List<Size>, meters: List<FlowMeter> }

// Each interval after the warmup has a row for each flow that was on, labeled by its end.
pub fn write<E>(scenario: Scenario, interval: Time, print: fn([u8]) fails E) {
  require interval > 0
  proved require scenario.has_valid_paths()

  var simulation = Simulation.warmed_up(scenario), roster = Roster(scenario.flows)
  var finished = List<Interval>(), start = scenario.warmup
  print(header)
  while start < scenario.duration {
    end = min(start + interval, scenario.duration)
    flows = roster.on_between(start, end)
    if flows.is_empty() {
      // This goes on to the interval in which a flow next starts.
      next_start = roster.next_start() else break
      if next_start >= scenario.duration { break }
      start += (next_start - start).round_down(interval)
      continue
    }

    is_small = flows.size < fewest_flows_for_cores
    simulation.run_until(end)
    meters = simulation.read_flow_meters(flows)
    finished.push(Interval { start, end, flows, meters })
    if is_small or finished.size == intervals_at_once { flush(scenario, edit finished, print) }
    start = end
  }

  flush(scenario, edit finished, print)
}

fn flush<E>(scenario: Scenario, edit finished: List<Interval>, print: fn([u8]) fails E) {
  proved require scenario.has_valid_paths()

  if finished is [one] {
    print(rows(scenario, one))
  } else {
    for text in parallel.map(finished, one => rows(scenario, one)) { print(text) }
  }

  finished.clear()
}

fn rows(scenario: Scenario, interval: Interval) -> Text {
  proved require scenario.has_valid_paths()

  var text = ""
  seconds = figures.seconds(interval.end)
  shares = Demand(scenario, interval.flows).average_shares(interval.start, interval.end)
  for position, share in shares {
    fair_rate = share.rate() else panic("the roster lists only flows that are on")
    flow = scenario.flows[interval.flows[position]]
    meter = interval.meters[position]

    text.add("{seconds},{flow.name},{scenario.controllers[flow.controller].name},")
    add_number(units.rate_of(meter.delivered * flow.packet, share.time_on), edit text)
    text.add(",{fair_rate},")
    if meter.delivered > 0 {
      add_number(meter.total_wait / (i128(meter.delivered) * units.nanosecond), edit text)
    }

    text.add(",{meter.dropped},{meter.window}\n")
  }

  text
}

// An Int is much quicker to print than an i128.
fn add_number(number: i128, edit text: Text) {
  if Int.of(number) is some(small) { text.add_int(small) } else { text.add("{number}") }
}
