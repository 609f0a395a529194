import server/scenarios
import ./tool { output_of }

test "a flow's own links may be anywhere on its path" with scenarios {
  input = """
    run duration=2s
    link core rate=12Mbps delay=10ms queue=30kB
    link wan1 rate=100Mbps delay=1ms queue=1MB
    link lan1 rate=4Mbps delay=1us queue=6kB
    link wan2 rate=100Mbps delay=1ms queue=1MB
    link lan2 rate=100Mbps delay=0s queue=1MB
    flow f1 controller=loss path=wan1,lan1,core jitter=0s
    flow f2 controller=bandwidth path=core,lan2,wan2 jitter=0s
    """
  expected = """
    Measured from 0s to 2s

    flow  controller  bottleneck        rate  fair share  of fair  queue delay  dropped
    f1    loss        lan1        3.048 Mbps  4.000 Mbps    76.2%    20.738 ms   2.602%
    f2    bandwidth   core        8.832 Mbps  8.000 Mbps   110.4%    17.330 ms  14.187%

    controller  flows  total rate  fair share  of fair
    loss            1  3.048 Mbps  4.000 Mbps    76.2%
    bandwidth       1  8.832 Mbps  8.000 Mbps   110.4%

    link          rate   used  queue delay  max delay  dropped
    core   12.000 Mbps  99.1%    17.586 ms  19.994 ms  11.131%
    wan1  100.000 Mbps   3.2%     0.020 ms   1.080 ms   0.000%
    lan1    4.000 Mbps  78.5%     2.695 ms  11.880 ms   1.676%
    wan2  100.000 Mbps   8.8%     0.000 ms   0.000 ms   0.000%
    lan2  100.000 Mbps   8.8%     0.000 ms   0.000 ms   0.000%

    whole run       sent  delivered  dropped  queued  in transit
    bytes      3,418,500  2,970,000  391,500  36,000      21,000

    """

  expect output_of("-", input) == expected
}

test "flows on a short link may be on briefly, or never" with scenarios {
  input = """
    run duration=2s
    link core rate=12Mbps delay=10ms queue=30kB
    link lan rate=60Mbps delay=0s queue=6kB
    flow a controller=bandwidth path=core jitter=0s
    flow brief controller=loss path=lan,core start=700ms stop=1200ms jitter=0s
    flow local controller=loss path=lan start=1100ms stop=1101ms jitter=0s
    flow never controller=loss path=lan start=1000s jitter=0s
    """
  expected = """
    seconds,flow,controller,rate_bps,fair_share_bps,queue_delay_ns,dropped,window
    0.5,a,bandwidth,11448000,12000000,6686410,57,42
    1,a,bandwidth,11376000,8400000,9690014,7,42
    1,brief,loss,1040000,6000000,12635941,13,4
    1.5,a,bandwidth,11616000,9600000,17071625,8,42
    1.5,brief,loss,840000,6000000,18728571,1,2
    1.5,local,loss,36000000,54000000,400000,8,13
    2,a,bandwidth,12000000,12000000,14684133,0,42

    """

  expect output_of("--every 500ms -", input) == expected
}

test "a lone flow's links may be long or short" with scenarios {
  input = """
    run duration=300ms
    link a rate=100Mbps delay=7ms queue=2kB
    link b rate=80Mbps delay=7ms queue=400B
    link c rate=64Mbps delay=0s queue=400B
    link d rate=100Mbps delay=9ms queue=1kB
    flow lone controller=bandwidth path=a,b,c,d packet=40B burst=3 jitter=0s
    """
  expected = """
    seconds,flow,controller,rate_bps,fair_share_bps,queue_delay_ns,dropped,window
    0.037,lone,bandwidth,77837,64000000,20000,0,10
    0.074,lone,bandwidth,51891,64000000,5000,0,19
    0.111,lone,bandwidth,103783,64000000,5000,0,31
    0.148,lone,bandwidth,207567,64000000,5000,0,42
    0.185,lone,bandwidth,337297,64000000,5000,0,69
    0.222,lone,bandwidth,544864,64000000,5000,0,114
    0.259,lone,bandwidth,960000,64000000,5000,0,195
    0.296,lone,bandwidth,1712432,64000000,5000,0,333
    0.3,lone,bandwidth,2400000,64000000,5000,0,351

    """

  expect output_of("--every 37ms -", input) == expected
}
