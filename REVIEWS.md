# Reviews

## 2027-01-07, of b9c8a26
Two bugs. Neither changes a rate, a delay or a count of bytes.

### 1. A flow that isn't on can make a run take minutes in place of seconds
    { echo 'run duration=600s'
      echo 'link core rate=10Gbps delay=10ms queue=25MB'
      for i in $(seq 100); do echo "flow f$i controller=bandwidth path=core"; done
      echo 'link lan rate=10Gbps delay=0s queue=1MB'
      echo 'flow never controller=loss path=lan start=1000s'
    } | tmp/main -

**Right:** about as long as without the last line, which is 14 s on four cores. `never` starts after the run has ended and shares no link, and README.md says "Flows that aren't on cost almost nothing." Its warning about a link with no delay is for shared links, and nothing crosses `lan`.

**Seen:** 130 s, for the same figures. It's 124 s if `lan` has `delay=1us` and its flow has `stop=1ms` in place of its `start`, so that it's on for one millisecond of the 600 s. Those two lines also slowed a lone flow, 100 `loss` flows and a ring of 200 links, by two to five times.

### 2. Of links that tie, the bottleneck column can list a later one
    run duration=1s
    link a rate=10Mbps delay=1ms queue=30kB
    link b rate=10Mbps delay=1ms queue=30kB
    link c rate=10Mbps delay=1ms queue=30kB
    flow ab1 controller=loss path=a,b
    flow ab2 controller=loss path=a,b
    flow a1  controller=loss path=a
    flow bc  controller=loss path=b,c
    flow c1  controller=loss path=c
    flow c2  controller=loss path=c

**Right:** the bottleneck of `bc` is `b`. Both `b` and `c` carry three flows at a third of 10 Mbps each, and NOTES.md says "Of links that tie, it lists the first in the scenario."

**Seen:** `c`. With all three rates at `12Mbps`, it's `b`. Of 1,500 random chains of 10, 20 and 100 Mbps links, 6 had a bottleneck that differed from the one by exact fractions. This is minor, since the link that's listed is a true bottleneck.

### For the owner to decide
These follow the rules as written, and README.md or NOTES.md names each. But a designer could take the figures for the controller's own.
- **A lone `bandwidth` flow gets half of its link if its burst is larger than the path holds,** with no loss at all. With `rate=24Mbps delay=10ms queue=1MB`, it gets 51% at `burst=64` and 97% at `burst=32`, and is still there after 300 s.
- **A lone `bandwidth` flow can all but stop.** With `rate=100Mbps delay=10ms queue=0B`, measured from 60 s to 120 s, it gets 88 Mbps at `burst=1`, 3 kbps at `burst=2` and 294 kbps at `burst=4`. Is that within "never stalls a flow"? It's the pace that holds it back.
- **A probe cuts short the wait after a burst,** which is NOTES.md's open question. In a model of 75 lone flows, keeping the longer wait changed the rate by over 3% only with `queue=0B`, and by about 4% at most.

### What was tried
- 3,996 random networks, against a separate simulator in Python that takes one event at a time and finds shares in exact fractions. They had bursts, defined controllers, mixed packet sizes, ties in time and flows that start and stop, but no jitter or random loss. The timelines, the links' figures, the drops and the bytes all agreed.
- 16,000 random scenarios out to the ends of the ranges, with jitter and random loss. None panicked or was slow. A warmup changed no count of bytes, and one core with an unused flow added changed no timeline.
- Odd values of `burst` and of times, CR LF, UTF-16, a file cut short, the same file twice, a report as input, a folder, and a full or closed output. Each was read rightly or refused with the right code.
- A path of 1,000 links, 10,000 flows that start in turn, and 100,000 flows whose bottleneck keeps changing. Each took under 5 s.
- What README.md calls proved, against the claims. One sentence said too much: that with nothing in flight, only its pace delays a sender. In a scratch copy, a sender that idled for two round trips after its last acknowledgment passed `stet prove`, though it failed a test. The committed sender doesn't do that.
