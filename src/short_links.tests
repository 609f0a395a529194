// Short links that mustn't make the windows of time short, or change any figure.
import random { Rng }
import server/scenarios { CommandResult, run_command }
import ./layout { Division }
import ./main
import ./networks { least_wait }
import ./parser
import ./simulation { Simulation }

fn expect_result(arguments: Str, input: Str, expected: CommandResult) {
  scenarios.run(main.main, autostart: false, () => {
    expect run_command(arguments, input: input) == expected
  })
}

test "a flow's own links may be anywhere on its path" with scenarios {
  input = """
    run duration=2s
    link core rate=12Mbps delay=10ms queue=30kB
    link wan1 rate=100Mbps delay=1ms queue=1MB
    link lan1 rate=4Mbps delay=1us queue=6kB
    link wan2 rate=100Mbps delay=1ms queue=1MB
    link lan2 rate=100Mbps delay=0s queue=1MB
    flow f1 controller=loss path=wan1,lan1,core jitter=0s
    flow f2 controller=bandwidth path=core,lan2,wan2 jitter=0s
    """
  expected = """
    Measured from 0s to 2s

    flow  controller  bottleneck        rate  fair share  of fair  queue delay  dropped
    f1    loss        lan1        3.048 Mbps  4.000 Mbps    76.2%    20.738 ms   2.602%
    f2    bandwidth   core        8.832 Mbps  8.000 Mbps   110.4%    17.330 ms  14.187%

    controller  flows  total rate  fair share  of fair
    loss            1  3.048 Mbps  4.000 Mbps    76.2%
    bandwidth       1  8.832 Mbps  8.000 Mbps   110.4%

    link          rate   used  queue delay  max delay  dropped
    core   12.000 Mbps  99.1%    17.586 ms  19.994 ms  11.131%
    wan1  100.000 Mbps   3.2%     0.020 ms   1.080 ms   0.000%
    lan1    4.000 Mbps  78.5%     2.695 ms  11.880 ms   1.676%
    wan2  100.000 Mbps   8.8%     0.000 ms   0.000 ms   0.000%
    lan2  100.000 Mbps   8.8%     0.000 ms   0.000 ms   0.000%

    whole run       sent  delivered  dropped  queued  in transit
    bytes      3,418,500  2,970,000  391,500  36,000      21,000

    """

  expect_result("-", input, CommandResult { stdout: expected })
}

// Busy windows are half as long as others, and a few more finish their work at the end.
const most_windows_in_a_second = 2 * 1000 / least_wait + 3

fn windows_in_a_second(lines: Str, edit rng: Rng) -> Int {
  scenario = parser.parse("run duration=1s\n{lines}")
  division = Division { flow_shards: 1 + rng.below(4), link_shards: 1 + rng.below(3) }
  var simulation = Simulation.divided(scenario, division, [0, 1_000_000][rng.below(2)])
  _ = simulation.run_until(scenario.duration)
  simulation.window_count
}

test "a window lasts as long as a packet takes from one shared link to the next" (seed: Int) {
  var rng = random.new(seed)
  for _ in 0..10 {
    lines = networks.with_own_links(edit rng)
    expect windows_in_a_second(lines, edit rng) <= most_windows_in_a_second
  }
}
