import random
import server/scenarios
import ./demand { Demand }
import ./draws { pick, random_path }
import ./exact_shares { exact_bottlenecks }
import ./sketch { FlowSketch, scenario_of }
import ./tool { output_of }

test "of two links that tie at a third of their rate, the first is listed" with scenarios {
  input = """
    run duration=1s
    link a rate=10Mbps delay=1ms queue=30kB
    link b rate=10Mbps delay=1ms queue=30kB
    link c rate=10Mbps delay=1ms queue=30kB
    flow ab1 controller=loss path=a,b jitter=0s
    flow ab2 controller=loss path=a,b jitter=0s
    flow a1 controller=loss path=a jitter=0s
    flow bc controller=loss path=b,c jitter=0s
    flow c1 controller=loss path=c jitter=0s
    flow c2 controller=loss path=c jitter=0s
    """
  expected = """
    Measured from 0s to 1s

    flow  controller  bottleneck        rate  fair share  of fair  queue delay  dropped
    ab1   loss        a           5.616 Mbps  3.333 Mbps   168.5%    28.709 ms   3.945%
    ab2   loss        a           2.844 Mbps  3.333 Mbps    85.3%    28.598 ms   5.703%
    a1    loss        a           1.356 Mbps  3.333 Mbps    40.7%    18.737 ms  22.000%
    bc    loss        b           1.116 Mbps  3.333 Mbps    33.5%    27.194 ms  16.935%
    c1    loss        c           5.160 Mbps  3.333 Mbps   154.8%    18.687 ms   3.509%
    c2    loss        c           3.708 Mbps  3.333 Mbps   111.2%    19.086 ms   5.723%

    controller  flows   total rate   fair share  of fair
    loss            6  19.800 Mbps  20.000 Mbps    99.0%

    link         rate   used  queue delay  max delay  dropped
    a     10.000 Mbps  99.8%    18.838 ms  24.000 ms   7.391%
    b     10.000 Mbps  99.0%    10.109 ms  21.600 ms   0.000%
    c     10.000 Mbps  99.8%    18.847 ms  23.200 ms   6.167%

    whole run       sent  delivered  dropped  queued  in transit
    bytes      2,748,000  2,475,000  186,000  78,000       9,000

    """

  expect output_of("-", input) == expected
}

test "the first link that ties is listed, though rounding has left it more to share"
    with scenarios {
  input = """
    run duration=1s
    link a rate=20Mbps delay=1ms queue=30kB
    link b rate=10Mbps delay=1ms queue=30kB
    link c rate=20Mbps delay=1ms queue=30kB
    flow b1 controller=loss path=b jitter=0s
    flow b2 controller=loss path=b jitter=0s
    flow ab1 controller=loss path=a,b jitter=0s
    flow ab2 controller=loss path=a,b jitter=0s
    flow ab3 controller=loss path=a,b jitter=0s
    flow ab4 controller=loss path=a,b jitter=0s
    flow ca1 controller=loss path=c,a jitter=0s
    flow ca2 controller=loss path=c,a jitter=0s
    flow c1 controller=loss path=c jitter=0s
    """
  expected = """
    Measured from 0s to 1s

    flow  controller  bottleneck        rate  fair share  of fair  queue delay   dropped
    b1    loss        b           1.284 Mbps  1.667 Mbps    77.0%    18.581 ms   31.013%
    b2    loss        b           1.932 Mbps  1.667 Mbps   115.9%    19.771 ms   15.183%
    ab1   loss        b           2.172 Mbps  1.667 Mbps   130.3%    25.566 ms    5.025%
    ab2   loss        b           2.028 Mbps  1.667 Mbps   121.7%    25.737 ms    7.027%
    ab3   loss        b           2.568 Mbps  1.667 Mbps   154.1%    25.296 ms    6.009%
    ab4   loss        b           0.000 kbps  1.667 Mbps     0.0%            -  100.000%
    ca1   loss        a           6.852 Mbps  6.667 Mbps   102.8%    14.190 ms    4.262%
    ca2   loss        a           5.808 Mbps  6.667 Mbps    87.1%    14.082 ms    4.519%
    c1    loss        c           7.068 Mbps  6.667 Mbps   106.0%     8.516 ms    7.020%

    controller  flows   total rate   fair share  of fair
    loss            9  29.712 Mbps  30.000 Mbps    99.0%

    link         rate   used  queue delay  max delay  dropped
    a     20.000 Mbps  99.4%     5.094 ms  12.000 ms   1.708%
    b     10.000 Mbps  99.8%    20.241 ms  23.800 ms  11.041%
    c     20.000 Mbps  99.6%     8.753 ms  12.000 ms   4.830%

    whole run       sent  delivered  dropped  queued  in transit
    bytes      4,104,000  3,714,000  328,500  49,500      12,000

    """

  expect output_of("-", input) == expected
}

test "a link that's only a little faster doesn't tie" with scenarios {
  input = """
    run duration=1s
    link a rate=10Mbps delay=1ms queue=30kB
    link b rate=10.001Mbps delay=1ms queue=30kB
    link c rate=10Mbps delay=1ms queue=30kB
    flow ab1 controller=loss path=a,b jitter=0s
    flow ab2 controller=loss path=a,b jitter=0s
    flow a1 controller=loss path=a jitter=0s
    flow bc controller=loss path=b,c jitter=0s
    flow c1 controller=loss path=c jitter=0s
    flow c2 controller=loss path=c jitter=0s
    """
  expected = """
    Measured from 0s to 1s

    flow  controller  bottleneck        rate  fair share  of fair  queue delay  dropped
    ab1   loss        a           5.616 Mbps  3.333 Mbps   168.5%    28.707 ms   3.945%
    ab2   loss        a           2.844 Mbps  3.333 Mbps    85.3%    28.597 ms   5.703%
    a1    loss        a           1.356 Mbps  3.333 Mbps    40.7%    18.737 ms  22.000%
    bc    loss        c           1.116 Mbps  3.333 Mbps    33.5%    27.194 ms  16.935%
    c1    loss        c           5.160 Mbps  3.333 Mbps   154.8%    18.687 ms   3.509%
    c2    loss        c           3.708 Mbps  3.333 Mbps   111.2%    19.086 ms   5.723%

    controller  flows   total rate   fair share  of fair
    loss            6  19.800 Mbps  20.000 Mbps    99.0%

    link         rate   used  queue delay  max delay  dropped
    a     10.000 Mbps  99.8%    18.861 ms  24.000 ms   7.391%
    b     10.001 Mbps  99.0%    10.081 ms  21.581 ms   0.000%
    c     10.000 Mbps  99.8%    18.850 ms  23.221 ms   6.167%

    whole run       sent  delivered  dropped  queued  in transit
    bytes      2,748,000  2,475,000  186,000  78,000       9,000

    """

  expect output_of("-", input) == expected
}

// Multiplies all the rates by each scale in turn, and finds the bottlenecks as the report does.
fn expect_exact_bottlenecks(rates: [Int], paths: [List<Size>], scales: [Int]) {
  flows = paths.map(path => FlowSketch { path })
  expected = exact_bottlenecks(scenario_of(rates, flows).links, paths)
  for scale in scales {
    scaled = scenario_of(rates.map(rate => rate * scale), flows)
    found = Demand(scaled, scaled.all_flows()).bottlenecks(0, 1)
    expect found == expected.map(link => List.filled(1, link))
  }
}

test "the bottlenecks are those of exact shares, at any scale" (seed: Int) {
  var rng = random.new(seed)
  for _ in 0..50 {
    rates = List.filled_by(2 + rng.below(5), _ => pick(edit rng, [1000, 1000, 1000, 2000, 1001]))
    copies = pick(edit rng, [1, 1, 7, 101])
    var paths = List<List<Size>>()
    for _ in 0..1 + rng.below(12) {
      paths.grow_by(copies, random_path(edit rng, rates.size, longest: 2))
    }

    expect_exact_bottlenecks(rates, paths, scales: [1, 3, 10_000, 499_999_993])
  }
}

// A flow's rounding goes to a flow on each of two links, and both of those pass it on to the next
// stage's. So it doubles at each stage, until it's far more than a bit per second for each flow.
test "the bottlenecks are those of exact shares when rounding adds up from link to link" {
  var rates: List<Int> = [1_000_000], paths: List<List<Size>> = [[0], [0], [0]]
  var thirds = 1_000_000  // The last flow's exact share, in thirds of a bit per second.
  for _ in 0..12 {
    (left, right, next) = (rates.size, rates.size + 1, rates.size + 2)
    rates.extend([thirds * 2 / 3 + 100_000, thirds * 2 / 3 + 100_000, thirds + 500_000])
    thirds = 3 * rates[next] - 2 * (3 * rates[left] - thirds)
    paths[paths.size - 1].extend([left, right])
    paths.extend([[left, next], [right, next], [next]])
  }

  // The last flow and two more fill another link, which is the last or the first in the scenario.
  tied = rates.size
  rates.push(thirds)
  paths[paths.size - 1].push(tied)
  paths.extend([[tied], [tied]])
  if each(false, true) {
    rates.reverse()
    paths = paths.map(path => path.map(link => tied - link))
  }

  expect_exact_bottlenecks(rates, paths, scales: [1, 3, 10_000])
}
