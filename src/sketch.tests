// Builds scenarios from only what fair shares depend on: links' rates, and flows' paths and times.
import ./scenario { FlowSpec, LinkSpec, Scenario }
import ./units { Time, max_time }

pub data FlowSketch { path: List<Size>, start: Time = 0, stop: Time = max_time }

pub fn scenario_of(rates: [Int], flows: [FlowSketch]) -> Scenario {
  Scenario {
    duration: max_time,
    warmup: 0,
    seed: 0,
    links: rates.map(rate => LinkSpec { name: "l", rate, delay: 0, queue: 0, loss: 0 }),
    flows: flows.map(flow => FlowSpec {
      name: "f",
      controller: 0,
      path: flow.path,
      packet: 1500,
      burst: 1,
      return_delay: 0,
      jitter: 0,
      start: flow.start,
      stop: flow.stop,
    }),
  }
}
