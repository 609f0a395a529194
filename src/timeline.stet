// Runs a scenario, and writes how each flow fares over time, as CSV for plotting.
import parallel
import ./average_share { Demand }
import ./figures
import ./meters { FlowMeter }
import ./scenario { Scenario }
import ./simulation { Simulation }
import ./units { Time }

const header = "seconds,flow,controller,rate_bps,fair_share_bps,queue_delay_ns,dropped,window\n"

// So many intervals are run, and then their rows are written on several cores.
const intervals_at_once = 4

// With fewer flows than this, one core writes them sooner.
const fewest_flows_for_cores = 32

type Interval { start: Time, end: Time, meters: List<FlowMeter> }

// Each interval after the warmup has a row for each flow that was on, labeled by its end.
pub fn write<E>(scenario: Scenario, interval: Time, print: fn([u8]) fails E) {
  require interval > 0
  proved require scenario.has_valid_paths()

  demand = Demand(scenario)
  var simulation = Simulation(scenario), finished = List<Interval>()
  _ = simulation.run_until(scenario.warmup)
  print(header)
  for start in scenario.warmup..scenario.duration by interval {
    end = min(start + interval, scenario.duration)
    finished.push(Interval { start, end, meters: simulation.run_until(end).flows })
    if scenario.flows.size < fewest_flows_for_cores {
      print(rows(scenario, demand, finished.remove(0)))
    } else if finished.size == intervals_at_once or end == scenario.duration {
      for text in parallel.map(finished, one => rows(scenario, demand, one)) { print(text) }
      finished.clear()
    }
  }
}

fn rows(scenario: Scenario, demand: Demand, interval: Interval) -> Text {
  var text = ""
  seconds = figures.seconds(interval.end)
  for index, share in demand.between(interval.start, interval.end).flows {
    fair_rate = share.rate() else continue
    flow = scenario.flows[index]
    meter = interval.meters[index]

    text.add("{seconds},{flow.name},{flow.controller.name},")
    add_number(units.rate_of(meter.delivered * flow.packet, share.time_on), edit text)
    text.add(",{fair_rate},")
    if meter.delivered > 0 {
      add_number(meter.total_wait / (i128(meter.delivered) * units.nanosecond), edit text)
    }

    text.add(",{meter.dropped},{meter.window}\n")
  }

  text
}

// An Int is much quicker to print than an i128.
fn add_number(number: i128, edit text: Text) {
  if Int.of(number) is some(small) { text.add_int(small) } else { text.add("{number}") }
}
