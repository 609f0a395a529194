# Congestion Control Proving Ground

A sender on a network has to slow down when a link is crowded, and its rules for doing so are called a congestion controller. This command shows how different controllers behave when they share links. It's for people who design such rules.

You describe some links, and some flows of data that cross them. Each flow has a controller that reacts to lost packets, to rising delay, or to the rate that it measures. The command simulates every packet, and reports the rate that each flow got beside the rate that would have been fair.

## Running a scenario
Build the command, and give it a scenario's file:

    stet build -o tmp/proving-ground
    tmp/proving-ground examples/three-way.txt

That file has three flows on one link, and runs them for a simulated minute:

```text
# One flow of each kind on one link, whose queue holds four round trips of data.
run duration=60s warmup=10s
link core rate=100Mbps delay=10ms queue=1MB
flow reno  controller=loss      path=core
flow vegas controller=delay     path=core
flow bbr   controller=bandwidth path=core
```

It prints:

```text
Measured from 10s to 60s

flow   controller  bottleneck         rate   fair share  of fair  queue delay  dropped
reno   loss        core        54.805 Mbps  33.333 Mbps   164.4%    49.971 ms   0.025%
vegas  delay       core         1.331 Mbps  33.333 Mbps     4.0%    40.205 ms   0.036%
bbr    bandwidth   core        43.518 Mbps  33.333 Mbps   130.6%    50.177 ms   0.082%

controller  flows   total rate   fair share  of fair
loss            1  54.805 Mbps  33.333 Mbps   164.4%
delay           1   1.331 Mbps  33.333 Mbps     4.0%
bandwidth       1  43.518 Mbps  33.333 Mbps   130.6%

link          rate   used  queue delay  max delay  dropped
core  100.000 Mbps  99.7%    49.889 ms  79.920 ms   0.050%

whole run         sent    delivered    dropped   queued  in transit
bytes      749,250,000  747,205,500  1,320,000  598,500     126,000
```

In this run, the flow that reacts to loss keeps the queue long and takes 164% of its fair share. The one that reacts to delay backs away from that queue, and gets 4%.

The folder examples/ has more to try. parking-lot.txt has several bottlenecks, own-rules.txt defines its own controllers, and bursts.txt has a flow that sends in bursts. A file named `-` is standard input.

The exit code is 1 for a mistake in the scenario, 2 for a wrong command line or a file that can't be read, and 3 if output was lost. A closed pipe, as with `| head`, ends the command quietly with 141.

## Reading the report
The first three tables leave out the warmup. The first has a row for each flow, and says "(not on)" for one that's never on after the warmup.

| Column | Meaning |
|-|-|
| `bottleneck` | This is the link that limits the flow's fair share. If that changes as other flows start and stop, each is listed in turn. |
| `rate` | This is how fast the flow's packets reached its receiver, averaged over the time that it was on. |
| `fair share` | This is its max-min fair rate, averaged over the same time. The links are divided so that no flow could gain except from one that's no faster. |
| `of fair` | This is the rate as a percentage of the fair share. |
| `queue delay` | This is how long a delivered packet waited in all the queues on its path, on average. A packet waits until it starts to be sent. |
| `dropped` | This is the part of the packets that it sent after the warmup that had been dropped by the end. |

The second table adds up the flows of each controller, averaged over all of the measured time.

The third has a row for each link. `used` is what the link carried, as a percentage of its rate. `queue delay` and `max delay` are the mean and the longest wait of the packets that it accepted, and `dropped` is the part that it dropped of those that came to it. A `-` in any table means that there was nothing to measure.

The last table says where every byte that was sent is at the end of the run, including those of the warmup.

More than one link may limit a flow equally. Its bottleneck is then the first in the scenario, of the links on its path that the fair shares fill and on which no flow's share is larger. Shares are compared far more finely for this than they're printed, so rounding breaks no tie. Two shares, or a link's rate and its load, count as equal only within a margin of about a trillionth of the fastest link's rate, which is 0.01 bits per second at 10 Gbps.

### A timeline
To see how the flows fare over time, ask for CSV in place of the report:

    tmp/proving-ground --every 5s examples/latecomer.txt

Each interval after the warmup has a row for each flow that's on in it. The row gives the time at the interval's end, and the flow's rate, fair share, mean queue delay and count of dropped packets in the interval. It ends with the flow's window at that time, which is the most packets that its controller lets it have in flight.

## Scenarios
A scenario has one `run` line, and a line for each link and each flow. It may also [define controllers](#your-own-controllers). A link or a controller has to come before the flows that use it. `#` starts a comment.

| Line | Field | Meaning | Default |
|-|-|-|-|
| `run` | `duration` | How long to simulate | |
| | `warmup` | How much of the start to leave out of the measurements | `0s` |
| | `seed` | The whole number that decides jitter and random loss, from -9223372036854775808 to 18446744073709551615 | `1` |
| `link NAME` | `rate` | How fast it sends | |
| | `delay` | How long a bit takes to cross it | |
| | `queue` | How much may wait. A packet that doesn't fit is dropped | |
| | `loss` | The chance of losing a packet anyway, such as `0.1%` | `0%` |
| `flow NAME` | `controller` | `loss`, `delay`, `bandwidth` or one that you've defined | |
| | `path` | The links that it crosses, in order, such as `west,east` | |
| | `packet` | The size of its packets | `1500B` |
| | `burst` | How many packets it [sends at once](#bursts), from 1 to 64 | `1` |
| | `extra-rtt` | Added to its round trip, which is otherwise twice its links' delays | `0s` |
| | `start`, `stop` | When it's on. It always has data to send | the whole run |
| | `jitter` | The longest that its receiver holds back an acknowledgment, at random | one packet's time on its slowest link |

Times are in `ns`, `us`, `ms` or `s`, up to a day. Rates are in `bps`, `kbps`, `Mbps` or `Gbps`, from 1 kbps to 1000 Gbps. Sizes are in `B`, `kB`, `MB` or `GB`: 40 to 65,535 bytes for a packet, and up to 1000 GB for a queue. A kilo is 1000, and fractions such as `1.5ms` are allowed. A seed above 9223372036854775807 gives the figures of the one that's 18446744073709551616 less.

With `jitter=0s`, a few microseconds of delay can decide which flow finds the queue full for a whole run. Even with jitter, try a few seeds before you trust a close result. Jitter also makes packets leave in small bursts, so with a queue of one or two packets, try `jitter=0s` as well.

## Bursts
    flow a controller=loss path=core burst=4

Real senders hand packets to their network card in batches, which overflow short queues that evenly spaced packets would fit. With `burst`, a flow of any controller sends new data that many packets at a time, all at the same instant. Each packet is still queued, dropped, acknowledged and counted on its own.

- **With room for fewer** in its window, the flow holds them back until acknowledgments make room for a whole burst. With nothing in flight, it sends as soon as its pace allows: a burst, or its whole window if that's smaller.
- **An unpaced flow** may send several bursts at one instant. The one above starts with eight packets, of its window of ten.
- **A paced flow** waits after a burst for the pacing gap that it had then, once for each packet.
- **A probe** is one packet. A flow that's waiting for room sends one after a silence. It starts the pace afresh, even if some of a burst's wait was left.

A burst that's large beside the window can leave the link idle while the flow waits. One that doesn't fit in the queue loses its last packets, which can make a `bandwidth` flow's measured rate fade away.

## The controllers
| Name | After | How it slows down |
|-|-|-|
| `loss` | NewReno | Adds a packet to its window each round trip, and halves it on a loss. |
| `delay` | Vegas | Moves its window to keep two to four of its own packets queued, and takes a quarter off on a loss. |
| `bandwidth` | BBR, version 1 | Paces at its best delivery rate of the last ten round trips, tries a quarter more in every eighth, and nearly stops for 200 ms every 10 s to measure the bare round trip. It doesn't react to a loss, though its measured rate fades away if about a fifth of its packets or more are lost. |

Two things can starve a flow in ways that you may not expect:

- **A starved flow can stay silent for tens of seconds after its rivals leave.** A flow that hears nothing sends a probe, and the wait before the next doubles each time, with no cap.
- **Jitter of more than a round trip can starve a `bandwidth` flow.** Alone on `rate=100Mbps delay=1ms queue=10MB`, one gets 97% of the link with `jitter=2ms`, and 21% with `jitter=5ms`.

## Your own controllers
    controller gentle base=loss cut=30% growth=0.53
    flow a controller=gentle path=core

`base` is `loss`, `delay` or `bandwidth`. The controller acts as its base does, with each setting in place of the base's constant. A window's floor is 2 packets, or 4 for `bandwidth`.

| Setting | Bases | Meaning | Range | Default |
|-|-|-|-|-|
| `first-window` | all | The window at the start | floor to 1000000 | 10, or `max-window` if less |
| `max-window` | all | Where the window stops growing | floor to 1000000 | none |
| `cut` | all | What a loss takes off | 0% to 100% | 50% for `loss`, 25% for `delay`, none for `bandwidth` |
| `growth` | `loss`, or `bandwidth` with a `cut` | Packets added each round trip, or a percentage of the window | 0.01 to 100, or 0.01% to 100% | 1 |
| `fewest`, `most` | `delay` | How many of its packets to keep queued | 1 to 1000000 | 2, 4 |
| `surge` | `bandwidth` | How much faster it tries in every eighth round, and how much slower in the next | 1% to 90% | 25% |
| `headroom` | `bandwidth` | Its steady window, as a multiple of what the path holds | 1 to 10 | 2 |

Windows, `fewest` and `most` are whole numbers, and the others may have two decimal places. `first-window` can't be above `max-window`, nor `fewest` above `most`, counting defaults. The name can't be another controller's, but a link or a flow may share it.

- **A cut** is taken from the window in use, is rounded down, and leaves at least the floor. Even at 0%, a loss ends the doubling with which `loss` and `delay` start.
- **Growth** follows that doubling. The window gains one packet when its count of acknowledgments reaches the window divided by `growth`, or 100% divided by it for a percentage. The count then returns to zero.
- **A `bandwidth` controller with a `cut` reacts to loss.** The first loss from each flight sets a limit, by cutting the window that it had just before. While it holds 4 packets to measure the bare round trip, the cut is from the window that it would otherwise have. The limit then grows as a loss-driven window does after a cut. The window is the smaller of the limit and the one that it would have without, and the pacing rules stay the same.
- **Too little `headroom` for the `surge` can lengthen the queue.** A surge lasts until the flow has a loss, or has `surge` more in flight than the path holds. If the window can't hold that, as with `headroom=1.2` and the default `surge`, the flow keeps the faster pace until a loss or its next measurement of the bare round trip. A low `max-window`, or the limit from a cut, can do the same.

The report and the timeline show a controller's own name. The totals have a row for each controller with a flow that's on: the built-in three, and then the defined ones in the order of their lines.

## Speed and memory
The simulation uses only integers. Over links with a few milliseconds of delay, it runs about 30 million packets a second on four cores. `STET_CORES=1` keeps it to one core. test/load.sh has the scenarios that it was tuned on.

A packet at a shared link affects nothing until it comes to the next one, or its acknowledgment is back. So the flows run ahead for a stretch of time, which is called an epoch. Each shared link then sorts and answers all of that epoch's packets at once, and busy epochs are divided among the cores. The result is exactly that of taking one event at a time, on any number of cores.

### Slow networks
The epochs are the same for the whole network, and it's fastest when they're long. A flow's own links, which no other flow uses, may be as short as you like, anywhere on its path. These networks have short epochs:

- **A flow goes from one shared link to the next with little delay,** and the first has no standing queue. The delays of its own links in between count toward that.
- **A flow's whole round trip is short,** and its last shared link has no standing queue. If it shares none, that goes for its last link, and it still slows the other flows.

With no delay at all, an epoch has about one packet, and the speed falls to a few million a second. That lasts while such a flow is on, and until its packets are through. But a link counts as shared for the whole run if two flows that start in the run cross it, even at different times. So one brief flow on another's short link can slow all of the run. Likewise, flows with different packet sizes on a busy link can make a run three times as long, even if one of them is brief.

A dropped packet takes time too. So a controller that hardly slows down, such as one with `cut=0%` and a huge window, can make even a slow link's run a long one.

Otherwise, flows that aren't on cost almost nothing. But the fair shares and the bottlenecks are found afresh at each moment when a flow starts or stops, which takes time for every different path that's on. So 10,000 flows that start one after another and stay on, each with a link of its own, take 2 s, and 100,000 take three minutes, or twice that on one core. Starting them in groups avoids that.

### Memory
Memory grows with the packets in flight, which are those queued, in transit, or lost but not yet missed. Each takes 45 to 90 bytes, whatever its size. A flow also takes under 2 kB, and room in a queue takes none until it's used.

A huge queue, written to mean "never drop", never tells a `loss` flow to slow down, so its packets pile up for the whole run. One such flow on `rate=10Gbps delay=10ms queue=1000GB` has 50 million packets queued after 60 s, and takes 3 GB. After 120 s it takes 6 GB. Nothing limits that.

To keep it small, give a link a queue of a few round trips, or give the controller a `max-window`. The run above takes 14 MB with `queue=25MB`, and the same with `max-window=100000`. Allow 90 bytes for each packet that the queues and links can hold, or for each in the flows' largest windows if that's fewer.

## What's proved
The compiler proves these rules for every run that doesn't panic. Overflow, indexes and the ranges of numbers are checked at run time where it doesn't rule them out, and a failed check panics. [The next section](#whats-only-tested) says what the proofs leave out.

- **The window.** A sender never sends new data that would put more packets in flight than its window. Only a probe, which repeats old data, may go beyond it, and each needs a silence first. A packet is in flight until it or a later one is acknowledged, so every packet at a link counts. The window is the one that the controller would have if it were told of every acknowledgment, though routine ones are skipped for speed. A flow gives its first link just as many packets as its sender sent.
- **Bursts.** With nothing in flight, a sender never waits for room for a burst. New data leaves in whole bursts, or as a whole window if that's smaller and nothing is in flight. A probe is one packet. Unless a routine acknowledgment lets it go, a burst leaves at one instant, and is followed by a wait of one gap for each packet.
- **A window's bounds.** A sender's window is never above its `max-window` or below its floor.
- **One cut for each flight.** Once a controller of any base has taken its `cut`, a loss among the packets sent by then leaves its window as it would be with no loss. The loss of a later packet does take the cut, rounded down and to no less than the floor: from the window for `loss` and `delay`, and to set the limit for `bandwidth`. Nothing else shrinks a loss-driven window or lowers a limit.
- **Bytes.** Bytes sent equal those delivered, dropped, queued or in transit: at the end of the warmup, at the end of the run or of each timeline interval that has rows, and in the report's figures before they're printed. In between, no packet goes missing or is counted twice.
- **Links.** A link accepts or drops each packet once. It sends those that it accepts one at a time, as soon as it's free, and in no stretch of time faster than its rate. If packets come in order of time, its queue never holds more than its size, and a link with no random loss only drops a packet that doesn't fit. The sort that puts each batch of packets in order is proved too.
- **Fair shares.** The shares that are found for a set of flows fit in every link, and no flow could gain except from one that's no faster, apart from rounding. With 100 flows on, that gain is under 100 bits per second. The search for them never panics on a scenario that was accepted.
- **Bottlenecks.** Given the finer shares, which are fair in the same way, the link that's chosen is on the flow's path, is full, and carries no larger share, and no earlier link on the path does all that. That holds within the margin, and for up to 9 million flows at once.

## What's only tested
The proofs leave these jobs to the tests:

- **Settings.** It's only tested that a scenario is read rightly, and that each flow, controller and link is given its own settings from it.
- **Timing.** When things happen is only tested, except where a rule above says so. That includes how long a pacing gap or a silence is, and that each packet is sent when it's due and comes to its links in order of time.
- **Bursts.** It's only tested that nothing but its pace delays a sender with nothing in flight. So is the timing of the bursts that routine acknowledgments let go, which can be most of them.
- **Controllers.** Their rules and settings are only tested, apart from the cut and the window's bounds.
- **Bytes.** It's only tested which of the four figures a packet is counted in.
- **Links.** It's only tested that a link is told each packet's true size, that its verdict goes back to the right packet, and how many it loses at random.
- **Fair shares.** It's only tested that the search ends, that it's given the flows that are on and their links, and that the shares are averaged rightly over time.
- **Bottlenecks.** It's only tested that the margin covers the finer shares' own rounding, so that the link is the one that exact shares give at any scale. So is the listing of bottlenecks over time.
- **Output.** The printed figures and a timeline's rows are only tested, and so is that a scenario always gives the same report.

The tests check them in these ways:

- The simulation has to agree exactly with a plain simulator on generated networks, however its work is divided. They have slow and fast links, built-in and defined controllers, bursts, and flows' own links anywhere on their paths. This is what checks the time of each event.
- The senders, a `bandwidth` controller's limit, the fair shares and their averages have to agree with plain versions, and the bottlenecks with those of exact shares.
- The controllers are followed step by step, and whole runs are held to known behavior, such as the square-root law for loss. A controller with only a base has to give that base's figures.
- Whole reports and timelines have to match recorded ones, with bursts and without. Three of them are runs of tens of millions of packets on several cores.
- Neither a flow's own short links nor flows that aren't on may shorten the epochs, or double a run's time.
- Runs at the ends of the ranges, and with thousands of flows at once, have to finish. So do 100,000 short flows, within seconds, even with a controller each.

`stet prove` checks the proofs, and `stet test --scripts` runs the tests.
