// Short links that mustn't make the windows of time short, or change any figure.
import server/scenarios { CommandResult, run_command }
import ./main

fn expect_result(arguments: Str, input: Str, expected: CommandResult) {
  scenarios.run(main.main, autostart: false, () => {
    expect run_command(arguments, input: input) == expected
  })
}

test "a flow's own links may be anywhere on its path" with scenarios {
  input = """
    run duration=2s
    link core rate=12Mbps delay=10ms queue=30kB
    link wan1 rate=100Mbps delay=1ms queue=1MB
    link lan1 rate=4Mbps delay=1us queue=6kB
    link wan2 rate=100Mbps delay=1ms queue=1MB
    link lan2 rate=100Mbps delay=0s queue=1MB
    flow f1 controller=loss path=wan1,lan1,core jitter=0s
    flow f2 controller=bandwidth path=core,lan2,wan2 jitter=0s
    """
  expected = """
    Measured from 0s to 2s

    flow  controller  bottleneck        rate  fair share  of fair  queue delay  dropped
    f1    loss        lan1        3.048 Mbps  4.000 Mbps    76.2%    20.738 ms   2.602%
    f2    bandwidth   core        8.832 Mbps  8.000 Mbps   110.4%    17.330 ms  14.187%

    controller  flows  total rate  fair share  of fair
    loss            1  3.048 Mbps  4.000 Mbps    76.2%
    bandwidth       1  8.832 Mbps  8.000 Mbps   110.4%

    link          rate   used  queue delay  max delay  dropped
    core   12.000 Mbps  99.1%    17.586 ms  19.994 ms  11.131%
    wan1  100.000 Mbps   3.2%     0.020 ms   1.080 ms   0.000%
    lan1    4.000 Mbps  78.5%     2.695 ms  11.880 ms   1.676%
    wan2  100.000 Mbps   8.8%     0.000 ms   0.000 ms   0.000%
    lan2  100.000 Mbps   8.8%     0.000 ms   0.000 ms   0.000%

    whole run       sent  delivered  dropped  queued  in transit
    bytes      3,418,500  2,970,000  391,500  36,000      21,000

    """

  expect_result("-", input, CommandResult { stdout: expected })
}
