# Notes

## Open questions about the spec
- **Which three controllers?** The spec gives only their families. They follow the best-known member of each: NewReno, Vegas and the first BBR.
- **What is "new data"?** Every packet but a probe. Data that replaces a lost packet waits for the window as new data does. A probe is a copy of old data, sent when a full window has gone unanswered for too long, and only it may exceed the window.
- **What is a "flight"?** All the packets that had been sent when the window was cut. Only the loss of a later packet cuts it again.
- **Must tens of thousands of different paths be quick when they're all on at once?** Today the fair shares of 40,000 such flows, which start one by one, take 27 s. Merging flows whose own links are alike would mend the usual case, but would put more unproved code before the proved search.
- **Should the wait between probes have a limit?** It has none, so a flow that was shut out for two minutes may stay silent for two more after its rival has left. TCP's usually stops doubling at a minute or two.
- **Should a packet that arrives after its flow stops count in its rate?** It doesn't, so a flow that's on for less than its path's delay has a rate of 0, even if nothing was lost.
- **Should the default jitter be smaller when a queue is tiny?** A lone loss-driven flow on 10 Mbps, 50 ms and a one-packet queue gets 4% of the link with it, and 77% without. With none, timing alone can pick the winner.

## Rules that must always hold
1. No sender adds new data beyond its current window.
2. The loss-driven sender cuts its window only once for losses from the same flight of packets.
3. Bytes sent always equal bytes delivered, dropped, queued or in transit.
4. The fair shares fit in every link, and no flow's share can grow except at the cost of a flow that is no faster.
5. No link sends faster than its rate, or queues more than its queue holds.
6. The same scenario always gives the same report.

## Other rules that a user would notice
- A flow's rate and fair share are averaged over the part of the measured time for which it's on. A flow that's never on in that time is shown as "(not on)", and has no timeline rows. Controllers' totals are averaged over all of the measured time.
- A rate counts whole packets that reach the receiver before the flow stops, including a probe that turns out to be a duplicate. So over a short interval it can exceed the link's rate by a packet.
- A flow's dropped figure is the share of the packets that it sent after the warmup that had been dropped by the end. A link's is the share of those that came to it after the warmup. A timeline counts each drop in the interval in which it happens, so it leaves out one that comes after the flow's last row.
- Fair shares depend only on link rates, paths and which flows are on. They ignore random loss. The bottleneck column lists each link that set the flow's share at some time. Of links that tie, it lists the first in the scenario.
- Queue delay is the wait before a packet starts to be sent. A flow's is the mean, over its delivered packets, of the waits along its path. A link's covers the packets that it accepted.
- The packet that a link is sending counts as in transit, and takes no room in the queue. So `queue=0B` still carries packets that find the link idle.
- A packet that's lost at random is lost before the queue, uses none of the link's time, and counts as dropped.
- Every packet is acknowledged. Acknowledgments are never queued, lost or reordered, and aren't counted as bytes. Each reports its jitter, which controllers leave out of their measurements.
- A sender learns of a loss from the next acknowledgment that follows the gap. With a full window and no acknowledgment for two smoothed round trips (one second at first), it sends a probe and doubles that wait. The silence itself cuts no window.
- Windows start at 10 packets, and never fall below 2, or 4 for the bandwidth-modeling controller.
- Events at the same instant go in a fixed order: links and then flows, each in the scenario's order. An event exactly at the end of an interval belongs to the next.
- A name has only ASCII letters, digits, `-` and `_`. A path can't cross a link twice.
- The limits on quantities keep picoseconds within 64 bits. For the same reason, a full queue must take at most a day to send, and a flow's `extra-rtt` and link delays must add up to at most a day.
