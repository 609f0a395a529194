// Runs a scenario, and writes how each flow fares over time, as CSV for plotting.
import ./average_share { Demand }
import ./figures
import ./scenario { Scenario }
import ./simulation { Simulation }
import ./units { Time }

const header = "seconds,flow,controller,rate_bps,fair_share_bps,queue_delay_ns,dropped,window\n"

// Each interval after the warmup has a row for each flow that was on, labeled by its end.
pub fn write<E>(scenario: Scenario, interval: Time, print: fn([u8]) fails E) {
  require interval > 0

  demand = Demand(scenario)
  var simulation = Simulation(scenario)
  _ = simulation.run_until(scenario.warmup)
  print(header)
  for start in scenario.warmup..scenario.duration by interval {
    end = min(start + interval, scenario.duration)
    meters = simulation.run_until(end)
    seconds = figures.seconds(end)
    for index, share in demand.between(start, end).flows {
      fair_rate = share.rate() else continue
      flow = scenario.flows[index]
      meter = meters.flows[index]
      rate = units.rate_of(meter.delivered * flow.packet, share.time_on)
      delay: Text = if meter.delivered == 0 {
        ""
      } else {
        "{meter.total_wait / meter.delivered / units.nanosecond}"
      }

      print("{seconds},{flow.name},{flow.controller.name},{rate},{fair_rate},{delay},")
      print("{meter.dropped},{simulation.window(index)}\n")
    }
  }
}
