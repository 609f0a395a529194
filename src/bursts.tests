// What flows that send in bursts do in whole runs.
import server/scenarios
import ./tool { output_of }

test "a flow starts with as many whole bursts as fit in its window" with scenarios {
  input = """
    run duration=15ms
    link core rate=12Mbps delay=10ms queue=30kB
    flow a controller=loss path=core jitter=0s burst=4
    """
  expected = """
    Measured from 0s to 0.015s

    flow  controller  bottleneck        rate   fair share  of fair  queue delay  dropped
    a     loss        core        3.200 Mbps  12.000 Mbps    26.7%     1.500 ms   0.000%

    controller  flows  total rate   fair share  of fair
    loss            1  3.200 Mbps  12.000 Mbps    26.7%

    link         rate   used  queue delay  max delay  dropped
    core  12.000 Mbps  26.7%     3.500 ms   7.000 ms   0.000%

    whole run    sent  delivered  dropped  queued  in transit
    bytes      12,000      6,000        0       0       6,000

    """

  expect output_of("-", input) == expected
}

test "a flow's bursts wait for room as its window grows" with scenarios {
  input = """
    run duration=90ms
    link core rate=12Mbps delay=10ms queue=300kB
    flow a controller=loss path=core jitter=0s burst=7
    """
  expected = """
    seconds,flow,controller,rate_bps,fair_share_bps,queue_delay_ns,dropped,window
    0.015,a,loss,3200000,12000000,1500000,0,10
    0.03,a,loss,2400000,12000000,5000000,0,17
    0.045,a,loss,9600000,12000000,3833333,0,19
    0.06,a,loss,5600000,12000000,3857142,0,31
    0.075,a,loss,12000000,12000000,7333333,0,41
    0.09,a,loss,12000000,12000000,11133333,0,56

    """

  expect output_of("--every 15ms -", input) == expected
}

test "a flow that's waiting for room sends probes of one packet" with scenarios {
  input = """
    run duration=3500ms
    link far rate=12Mbps delay=2s queue=30kB
    flow a controller=loss path=far jitter=0s burst=6
    """
  expected = """
    Measured from 0s to 3.5s

    flow  controller  bottleneck         rate   fair share  of fair  queue delay  dropped
    a     loss        far         24.000 kbps  12.000 Mbps     0.2%     2.143 ms   0.000%

    controller  flows   total rate   fair share  of fair
    loss            1  24.000 kbps  12.000 Mbps     0.2%

    link         rate  used  queue delay  max delay  dropped
    far   12.000 Mbps  0.2%     1.875 ms   5.000 ms   0.000%

    whole run    sent  delivered  dropped  queued  in transit
    bytes      12,000     10,500        0       0       1,500

    """

  expect output_of("-", input) == expected
}

test "bursts overflow a short queue" with scenarios {
  input = """
    run duration=20s warmup=5s
    link core rate=24Mbps delay=30ms queue=30kB
    flow smooth controller=loss path=core jitter=0s burst=1
    flow bursty controller=loss path=core jitter=0s burst=4 start=3s
    """
  expected = """
    Measured from 5s to 20s

    flow    controller  bottleneck         rate   fair share  of fair  queue delay  dropped
    smooth  loss        core        14.091 Mbps  12.000 Mbps   117.4%     3.246 ms   0.023%
    bursty  loss        core         7.398 Mbps  12.000 Mbps    61.6%     3.130 ms   0.227%

    controller  flows   total rate   fair share  of fair
    loss            2  21.489 Mbps  24.000 Mbps    89.5%

    link         rate   used  queue delay  max delay  dropped
    core  24.000 Mbps  89.5%     3.223 ms  10.000 ms   0.093%

    whole run        sent   delivered  dropped  queued  in transit
    bytes      51,033,000  50,758,500  160,500  21,000      93,000

    """

  expect output_of("-", input) == expected
}

test "a paced flow keeps its rate in bursts, but queues for longer" with scenarios {
  input = """
    run duration=12s warmup=2s
    link one rate=12Mbps delay=10ms queue=150kB
    link two rate=12Mbps delay=10ms queue=150kB
    flow smooth controller=bandwidth path=one jitter=0s
    flow bursty controller=bandwidth path=two jitter=0s burst=4
    """
  expected = """
    Measured from 2s to 12s

    flow    controller  bottleneck         rate   fair share  of fair  queue delay  dropped
    smooth  bandwidth   one         11.776 Mbps  12.000 Mbps    98.1%     1.503 ms   0.000%
    bursty  bandwidth   two         11.764 Mbps  12.000 Mbps    98.0%     3.474 ms   0.000%

    controller  flows   total rate   fair share  of fair
    bandwidth       2  23.539 Mbps  24.000 Mbps    98.1%

    link         rate   used  queue delay  max delay  dropped
    one   12.000 Mbps  98.1%     1.502 ms   6.533 ms   0.000%
    two   12.000 Mbps  98.0%     3.466 ms  10.467 ms   0.000%

    whole run        sent   delivered  dropped  queued  in transit
    bytes      35,379,000  35,340,000        0   4,500      34,500

    """

  expect output_of("-", input) == expected
}

test "a defined controller sends the largest bursts" with scenarios {
  input = """
    run duration=2s
    controller deep base=delay first-window=200 fewest=80 most=100
    link core rate=48Mbps delay=20ms queue=1MB
    flow a controller=deep path=core jitter=0s burst=64
    """
  expected = """
    seconds,flow,controller,rate_bps,fair_share_bps,queue_delay_ns,dropped,window
    0.5,a,deep,46056000,48000000,28249869,0,276
    1,a,deep,48000000,48000000,21622000,0,284
    1.5,a,deep,48000000,48000000,23466375,0,288
    2,a,deep,48000000,48000000,23889000,0,288

    """

  expect output_of("--every 500ms -", input) == expected
}
