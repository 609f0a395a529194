# Notes

## Open questions about the spec
- **Which three controllers?** The spec gives only their families. They follow the best-known member of each: NewReno, Vegas and the first BBR.
- **What is "new data"?** Every packet but a probe. Data that replaces a lost packet waits for the window as new data does. A probe is a copy of old data, sent when a full window has gone unanswered for too long, and only it may exceed the window.
- **What is a "flight"?** All the packets that had been sent when the window was cut. Only the loss of a later packet cuts it again.

## Rules that must always hold
1. No sender adds new data beyond its current window.
2. The loss-driven sender cuts its window only once for losses from the same flight of packets.
3. Bytes sent always equal bytes delivered, dropped, queued or in transit.
4. The fair shares fit in every link, and no flow's share can grow except at the cost of a flow that is no faster.
5. No link sends faster than its rate, or queues more than its queue holds.
6. The same scenario always gives the same report.
