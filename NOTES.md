# Notes

## Open questions about the spec
None.

## Rules that must always hold
1. No sender adds new data beyond its current window, even in a burst. New data is every packet but a probe, so it includes data that replaces a lost packet.
2. Whatever its base and settings, a controller takes its `cut` only once for losses from the same flight, which is all the packets that had been sent when it last took the cut.
3. Bytes sent always equal bytes delivered, dropped, queued or in transit.
4. The fair shares fit in every link, and no flow's share can grow except at the cost of a flow that is no faster.
5. No link sends faster than its rate, or queues more than its queue holds.
6. The same scenario always gives the same report, on any number of cores.
7. A window is never above its `max-window` or below its floor.
8. A controller with only a base gives exactly that base's figures.
9. Waiting for a burst never stalls a flow: with nothing in flight, only its pace delays new data.
10. Multiplying all the links' rates by one number changes no flow's bottleneck, unless different shares come within rounding of each other.

## Other rules that a user would notice
- The count toward a packet of growth is compared with the exact quotient. So `growth=3` adds to a window of 10 after four acknowledgments, and no `growth` adds more than one packet for each.
- A `bandwidth` controller's first pace is worked out from its `first-window`. Its `headroom` applies once it cruises, and not while it starts or drains. With `cut=0%` a loss still sets a limit, which it doesn't with no `cut`.
- A setting or a `burst` can't be written with more decimal places than it may have, even if they're zeros. `none` isn't a value: leave the setting out.
- A rate counts whole packets that reach the receiver before the flow stops, including a probe that turns out to be a duplicate. So over a short interval it can exceed the link's rate by a packet, and a flow that's on for less than its path's delay has a rate of 0.
- A timeline counts each drop in the interval in which it happens, so it leaves out one that comes after the flow's last row.
- Fair shares depend only on link rates, paths and which flows are on. They ignore random loss.
- The margin for a tie covers rounding that would move a share by up to about 9 Mbps. It takes millions of flows to go beyond that, or a chain of over 20 bottlenecks that each double the error.
- The packet that a link is sending counts as in transit, and takes no room in the queue. So `queue=0B` still carries packets that find the link idle.
- A packet that's lost at random is lost before the queue, uses none of the link's time, and counts as dropped.
- Every packet is acknowledged. Acknowledgments are never queued, lost or reordered, and aren't counted as bytes. Each reports its jitter, which controllers leave out of their measurements.
- A sender learns of a loss from the next acknowledgment that follows the gap.
- The silence before a first probe is two smoothed round trips, or one second if no acknowledgment has come yet. The silence itself cuts no window, and the probe doesn't wait for the pace.
- Events at the same instant go in a fixed order: links and then flows, each in the scenario's order. An event exactly at the end of an interval belongs to the next.
- A name has only ASCII letters, digits, `-` and `_`. A path can't cross a link twice.
- The limits on quantities keep picoseconds within 64 bits. For the same reason, a full queue must take at most a day to send, and a flow's `extra-rtt` and link delays must add up to at most a day.
