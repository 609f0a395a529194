// The owner's examples of defined controllers, run through the real main.
import server/scenarios { CommandResult, run_command }
import ./main

fn expect_output(arguments: Str, input: Str, expected: Str) {
  scenarios.run(main.main, autostart: false, () => {
    expect run_command(arguments, input: input) == CommandResult { stdout: expected }
  })
}

test "loss-driven controllers with their own cuts, growth and windows" with scenarios {
  input = """
    run duration=3s
    link p rate=12Mbps delay=20ms queue=30kB
    link q rate=12Mbps delay=20ms queue=30kB
    link r rate=12Mbps delay=20ms queue=30kB
    link s rate=12Mbps delay=20ms queue=30kB
    controller scalable base=loss cut=12.5% growth=1% first-window=4
    controller eager base=loss cut=100% growth=7.25
    controller capped base=loss max-window=64 cut=25%
    controller tiny base=loss max-window=3
    flow a controller=scalable path=p jitter=0s
    flow b controller=eager path=q jitter=0s
    flow c controller=capped path=r jitter=0s
    flow d controller=tiny path=s jitter=0s
    """
  expected = """
    seconds,flow,controller,rate_bps,fair_share_bps,queue_delay_ns,dropped,window
    0.5,a,scalable,9000000,12000000,16040000,100,60
    0.5,b,eager,5184000,12000000,10462962,60,20
    0.5,c,capped,10224000,12000000,9955399,4,52
    0.5,d,tiny,864000,12000000,83333,0,3
    1,a,scalable,12000000,12000000,17542000,1,55
    1,b,eager,8904000,12000000,9568733,7,4
    1,c,capped,12000000,12000000,15112000,0,61
    1,d,tiny,864000,12000000,0,0,3
    1.5,a,scalable,12000000,12000000,15950000,0,60
    1.5,b,eager,8088000,12000000,6379821,4,65
    1.5,c,capped,12000000,12000000,10742000,1,53
    1.5,d,tiny,936000,12000000,0,0,3
    2,a,scalable,12000000,12000000,16710000,1,56
    2,b,eager,6216000,12000000,7305019,3,46
    2,c,capped,12000000,12000000,15494000,0,61
    2,d,tiny,864000,12000000,0,0,3
    2.5,a,scalable,12000000,12000000,16720000,0,61
    2.5,b,eager,6960000,12000000,11293103,7,25
    2.5,c,capped,12000000,12000000,10360000,1,53
    2.5,d,tiny,864000,12000000,0,0,3
    3,a,scalable,12000000,12000000,16050000,1,56
    3,b,eager,8496000,12000000,9757062,7,8
    3,c,capped,12000000,12000000,15890000,1,62
    3,d,tiny,864000,12000000,0,0,3

    """

  expect_output("--every 500ms -", input, expected)
}
