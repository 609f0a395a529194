// What controllers that a scenario defines do in whole runs.
import server/scenarios
import ./tool { output_of }

test "a controller with only a base gives that base's figures" with scenarios {
  base = each("loss", "delay", "bandwidth")
  network = """
    run duration=12s
    link l rate=2Mbps delay=10ms queue=9kB loss=0.1%
    controller twin base={base}
    flow rival controller=loss path=l start=1s
    flow f path=l controller=
    """

  expect output_of("--every 100ms -", "{network}twin").replace("twin", base)
    == output_of("--every 100ms -", "{network}{base}")
}

test "loss-driven controllers follow their own cuts, growth and windows" with scenarios {
  input = """
    run duration=3s
    link p rate=12Mbps delay=20ms queue=30kB
    link q rate=12Mbps delay=20ms queue=30kB
    link r rate=12Mbps delay=20ms queue=30kB
    link s rate=12Mbps delay=20ms queue=30kB
    controller scalable base=loss cut=12.5% growth=1% first-window=4
    controller eager base=loss cut=100% growth=7.25
    controller capped base=loss max-window=64 cut=25%
    controller tiny base=loss max-window=3
    flow a controller=scalable path=p jitter=0s
    flow b controller=eager path=q jitter=0s
    flow c controller=capped path=r jitter=0s
    flow d controller=tiny path=s jitter=0s
    """
  expected = """
    seconds,flow,controller,rate_bps,fair_share_bps,queue_delay_ns,dropped,window
    0.5,a,scalable,9000000,12000000,16040000,100,60
    0.5,b,eager,5184000,12000000,10462962,60,20
    0.5,c,capped,10224000,12000000,9955399,4,52
    0.5,d,tiny,864000,12000000,83333,0,3
    1,a,scalable,12000000,12000000,17542000,1,55
    1,b,eager,8904000,12000000,9568733,7,4
    1,c,capped,12000000,12000000,15112000,0,61
    1,d,tiny,864000,12000000,0,0,3
    1.5,a,scalable,12000000,12000000,15950000,0,60
    1.5,b,eager,8088000,12000000,6379821,4,65
    1.5,c,capped,12000000,12000000,10742000,1,53
    1.5,d,tiny,936000,12000000,0,0,3
    2,a,scalable,12000000,12000000,16710000,1,56
    2,b,eager,6216000,12000000,7305019,3,46
    2,c,capped,12000000,12000000,15494000,0,61
    2,d,tiny,864000,12000000,0,0,3
    2.5,a,scalable,12000000,12000000,16720000,0,61
    2.5,b,eager,6960000,12000000,11293103,7,25
    2.5,c,capped,12000000,12000000,10360000,1,53
    2.5,d,tiny,864000,12000000,0,0,3
    3,a,scalable,12000000,12000000,16050000,1,56
    3,b,eager,8496000,12000000,9757062,7,8
    3,c,capped,12000000,12000000,15890000,1,62
    3,d,tiny,864000,12000000,0,0,3

    """

  expect output_of("--every 500ms -", input) == expected
}

test "delay-driven controllers follow their own ranges, cuts and windows" with scenarios {
  input = """
    run duration=8s
    link p rate=12Mbps delay=10ms queue=150kB
    link q rate=12Mbps delay=10ms queue=15kB
    link r rate=12Mbps delay=10ms queue=150kB
    controller deep base=delay fewest=20 most=24
    controller timid base=delay fewest=20 most=20 cut=60% first-window=2
    controller held base=delay fewest=30 most=40 max-window=26
    flow a controller=deep path=p jitter=0s
    flow b controller=timid path=q jitter=0s
    flow c controller=held path=r jitter=0s
    flow d controller=loss path=p start=4s jitter=0s
    """
  expected = """
    seconds,flow,controller,rate_bps,fair_share_bps,queue_delay_ns,dropped,window
    2,a,deep,11856000,12000000,21692813,0,41
    2,b,timid,10248000,12000000,3922716,12,26
    2,c,held,11856000,12000000,4941801,0,26
    4,a,deep,12000000,12000000,20000000,0,41
    4,b,timid,10896000,12000000,4444933,8,27
    4,c,held,12000000,12000000,5000000,0,26
    6,a,deep,3924000,6000000,83868501,0,30
    6,b,timid,10896000,12000000,4452643,8,28
    6,c,held,12000000,12000000,5000000,0,26
    6,d,loss,8076000,6000000,93268945,82,46
    8,a,deep,4176000,6000000,65344827,0,30
    8,b,timid,10896000,12000000,4459801,8,28
    8,c,held,12000000,12000000,5000000,0,26
    8,d,loss,7824000,6000000,66081288,0,68

    """

  expect output_of("--every 2s -", input) == expected
}

test "controllers may spell out their bases' settings" with scenarios {
  input = """
    run duration=12s warmup=1s
    link core rate=12Mbps delay=10ms queue=60kB
    controller z base=bandwidth
    controller y base=delay cut=25% fewest=2 most=4
    controller x base=loss first-window=10 cut=50% growth=1
    flow a controller=x path=core jitter=0s
    flow b controller=y path=core extra-rtt=3.3ms jitter=0s
    flow c controller=z path=core extra-rtt=7.7ms jitter=0s
    """
  expected = """
    Measured from 1s to 12s

    flow  controller  bottleneck        rate  fair share  of fair  queue delay  dropped
    a     x           core        1.018 Mbps  4.000 Mbps    25.4%    33.514 ms   3.597%
    b     y           core        1.107 Mbps  4.000 Mbps    27.7%    32.038 ms   1.362%
    c     z           core        9.820 Mbps  4.000 Mbps   245.5%    35.004 ms   1.930%

    controller  flows  total rate  fair share  of fair
    z               1  9.820 Mbps  4.000 Mbps   245.5%
    y               1  1.107 Mbps  4.000 Mbps    27.7%
    x               1  1.018 Mbps  4.000 Mbps    25.4%

    link         rate   used  queue delay  max delay  dropped
    core  12.000 Mbps  99.5%    34.607 ms  40.000 ms   2.023%

    whole run        sent   delivered    dropped  queued  in transit
    bytes      18,994,500  17,908,500  1,017,000  52,500      16,500

    """

  expect output_of("-", input) == expected
}

test "bandwidth-modeling controllers may react to loss, or surge less" with scenarios {
  input = """
    run duration=12s
    link p rate=12Mbps delay=20ms queue=18kB
    link q rate=12Mbps delay=20ms queue=150kB
    controller polite base=bandwidth cut=30% growth=2
    controller calm base=bandwidth surge=10% headroom=1.5 first-window=20
    flow a controller=polite path=p jitter=0s
    flow b controller=loss path=p start=2s jitter=0s
    flow c controller=calm path=q jitter=0s
    """
  expected = """
    seconds,flow,controller,rate_bps,fair_share_bps,queue_delay_ns,dropped,window
    2,a,polite,11394000,12000000,2846732,92,82
    2,c,calm,11742000,12000000,15187498,0,61
    4,a,polite,9942000,6000000,5474534,46,37
    4,b,loss,1818000,6000000,6200321,16,6
    4,c,calm,12000000,12000000,1535904,0,61
    6,a,polite,9834000,6000000,4645557,13,45
    6,b,loss,1914000,6000000,5367669,6,5
    6,c,calm,12000000,12000000,1525530,0,61
    8,a,polite,9996000,6000000,5000950,21,33
    8,b,loss,1812000,6000000,5632359,6,4
    8,c,calm,12000000,12000000,1508596,0,61
    10,a,polite,9870000,6000000,4292666,12,41
    10,b,loss,1830000,6000000,5016916,5,10
    10,c,calm,12000000,12000000,1506035,0,61
    12,a,polite,8712000,6000000,4890740,18,38
    12,b,loss,1998000,6000000,5093751,6,7
    12,c,calm,10668000,12000000,1519349,0,61

    """

  expect output_of("--every 2s -", input) == expected
}
