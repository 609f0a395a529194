import server/scenarios
import ./tool { output_of }

test "of two links that tie at a third of their rate, the first is listed" with scenarios {
  input = """
    run duration=1s
    link a rate=10Mbps delay=1ms queue=30kB
    link b rate=10Mbps delay=1ms queue=30kB
    link c rate=10Mbps delay=1ms queue=30kB
    flow ab1 controller=loss path=a,b jitter=0s
    flow ab2 controller=loss path=a,b jitter=0s
    flow a1 controller=loss path=a jitter=0s
    flow bc controller=loss path=b,c jitter=0s
    flow c1 controller=loss path=c jitter=0s
    flow c2 controller=loss path=c jitter=0s
    """
  expected = """
    Measured from 0s to 1s

    flow  controller  bottleneck        rate  fair share  of fair  queue delay  dropped
    ab1   loss        a           5.616 Mbps  3.333 Mbps   168.5%    28.709 ms   3.945%
    ab2   loss        a           2.844 Mbps  3.333 Mbps    85.3%    28.598 ms   5.703%
    a1    loss        a           1.356 Mbps  3.333 Mbps    40.7%    18.737 ms  22.000%
    bc    loss        b           1.116 Mbps  3.333 Mbps    33.5%    27.194 ms  16.935%
    c1    loss        c           5.160 Mbps  3.333 Mbps   154.8%    18.687 ms   3.509%
    c2    loss        c           3.708 Mbps  3.333 Mbps   111.2%    19.086 ms   5.723%

    controller  flows   total rate   fair share  of fair
    loss            6  19.800 Mbps  20.000 Mbps    99.0%

    link         rate   used  queue delay  max delay  dropped
    a     10.000 Mbps  99.8%    18.838 ms  24.000 ms   7.391%
    b     10.000 Mbps  99.0%    10.109 ms  21.600 ms   0.000%
    c     10.000 Mbps  99.8%    18.847 ms  23.200 ms   6.167%

    whole run       sent  delivered  dropped  queued  in transit
    bytes      2,748,000  2,475,000  186,000  78,000       9,000

    """

  expect output_of("-", input) == expected
}

test "so it is when rounding on another link has left it more to share" with scenarios {
  input = """
    run duration=1s
    link a rate=20Mbps delay=1ms queue=30kB
    link b rate=10Mbps delay=1ms queue=30kB
    link c rate=20Mbps delay=1ms queue=30kB
    flow b1 controller=loss path=b jitter=0s
    flow b2 controller=loss path=b jitter=0s
    flow ab1 controller=loss path=a,b jitter=0s
    flow ab2 controller=loss path=a,b jitter=0s
    flow ab3 controller=loss path=a,b jitter=0s
    flow ab4 controller=loss path=a,b jitter=0s
    flow ca1 controller=loss path=c,a jitter=0s
    flow ca2 controller=loss path=c,a jitter=0s
    flow c1 controller=loss path=c jitter=0s
    """
  expected = """
    Measured from 0s to 1s

    flow  controller  bottleneck        rate  fair share  of fair  queue delay   dropped
    b1    loss        b           1.284 Mbps  1.667 Mbps    77.0%    18.581 ms   31.013%
    b2    loss        b           1.932 Mbps  1.667 Mbps   115.9%    19.771 ms   15.183%
    ab1   loss        b           2.172 Mbps  1.667 Mbps   130.3%    25.566 ms    5.025%
    ab2   loss        b           2.028 Mbps  1.667 Mbps   121.7%    25.737 ms    7.027%
    ab3   loss        b           2.568 Mbps  1.667 Mbps   154.1%    25.296 ms    6.009%
    ab4   loss        b           0.000 kbps  1.667 Mbps     0.0%            -  100.000%
    ca1   loss        a           6.852 Mbps  6.667 Mbps   102.8%    14.190 ms    4.262%
    ca2   loss        a           5.808 Mbps  6.667 Mbps    87.1%    14.082 ms    4.519%
    c1    loss        c           7.068 Mbps  6.667 Mbps   106.0%     8.516 ms    7.020%

    controller  flows   total rate   fair share  of fair
    loss            9  29.712 Mbps  30.000 Mbps    99.0%

    link         rate   used  queue delay  max delay  dropped
    a     20.000 Mbps  99.4%     5.094 ms  12.000 ms   1.708%
    b     10.000 Mbps  99.8%    20.241 ms  23.800 ms  11.041%
    c     20.000 Mbps  99.6%     8.753 ms  12.000 ms   4.830%

    whole run       sent  delivered  dropped  queued  in transit
    bytes      4,104,000  3,714,000  328,500  49,500      12,000

    """

  expect output_of("-", input) == expected
}

test "a link that's only a little faster doesn't tie" with scenarios {
  input = """
    run duration=1s
    link a rate=10Mbps delay=1ms queue=30kB
    link b rate=10.001Mbps delay=1ms queue=30kB
    link c rate=10Mbps delay=1ms queue=30kB
    flow ab1 controller=loss path=a,b jitter=0s
    flow ab2 controller=loss path=a,b jitter=0s
    flow a1 controller=loss path=a jitter=0s
    flow bc controller=loss path=b,c jitter=0s
    flow c1 controller=loss path=c jitter=0s
    flow c2 controller=loss path=c jitter=0s
    """
  expected = """
    Measured from 0s to 1s

    flow  controller  bottleneck        rate  fair share  of fair  queue delay  dropped
    ab1   loss        a           5.616 Mbps  3.333 Mbps   168.5%    28.707 ms   3.945%
    ab2   loss        a           2.844 Mbps  3.333 Mbps    85.3%    28.597 ms   5.703%
    a1    loss        a           1.356 Mbps  3.333 Mbps    40.7%    18.737 ms  22.000%
    bc    loss        c           1.116 Mbps  3.333 Mbps    33.5%    27.194 ms  16.935%
    c1    loss        c           5.160 Mbps  3.333 Mbps   154.8%    18.687 ms   3.509%
    c2    loss        c           3.708 Mbps  3.333 Mbps   111.2%    19.086 ms   5.723%

    controller  flows   total rate   fair share  of fair
    loss            6  19.800 Mbps  20.000 Mbps    99.0%

    link         rate   used  queue delay  max delay  dropped
    a     10.000 Mbps  99.8%    18.861 ms  24.000 ms   7.391%
    b     10.001 Mbps  99.0%    10.081 ms  21.581 ms   0.000%
    c     10.000 Mbps  99.8%    18.850 ms  23.221 ms   6.167%

    whole run       sent  delivered  dropped  queued  in transit
    bytes      2,748,000  2,475,000  186,000  78,000       9,000

    """

  expect output_of("-", input) == expected
}
