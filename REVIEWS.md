# Reviews

## 2027-01-07, a second look, of 3c21f2b
Two bugs, and neither changes a figure. The code is the same as in the review below, so that one's bugs are still open.

### 1. A short link that only one flow uses can make a run take minutes in place of seconds
    { echo 'run duration=200s'
      echo 'link core rate=10Gbps delay=10ms queue=25MB'
      for i in $(seq 100); do
        echo "link lan$i rate=1Gbps delay=1us queue=1MB"
        echo "link wan$i rate=1Gbps delay=1ms queue=1MB"
        echo "flow f$i controller=bandwidth path=wan$i,lan$i,core"
      done
    } | tmp/main -

**Right:** about as long as with `path=lan$i,wan$i,core`, which is 13 s on four cores, and prints the same figures for every flow and for `core`. README.md warns only about shared links, and `core` has both a long delay and a standing queue.

**Seen:** 128 s, with three of the four cores idle. In a like network, a flow's own link with no delay cost nothing as the first or the last of its path, and 13 times as much in between. Unlike in bug 1 below, every flow is on, so skipping those that aren't won't be enough.

### 2. A seed of 64 bits is refused for not fitting in 64 bits
    run duration=1s seed=18446744073709551615
    link core rate=12Mbps delay=10ms queue=30kB
    flow a controller=loss path=core

**Right:** it runs, or the message gives the true range. Neither README.md nor NOTES.md gives one, and half of all random unsigned 64-bit seeds are above 9223372036854775807.

**Seen:** exit 1, with "seed must be a whole number of at most 64 bits". This is minor.

### For the owner to decide
These follow the rules as written.
- **A flow can stay silent on an idle link for 44 s,** since the wait between probes doubles "with no limit". On `rate=10Mbps delay=10ms queue=30kB` with `seed=5`, list 20 `bandwidth` flows with `stop=70s`, and then a `loss` flow with `start=5s`. It has the link to itself from 70 s, and delivers nothing until after 114 s. The other 19 of 20 seeds were back within 2 s. Should the wait have a cap?
- **Jitter of more than a round trip starves a lone `bandwidth` flow.** With `rate=100Mbps delay=1ms queue=10MB`, it gets 97% at `jitter=2ms`, 21% at `5ms` and 5% at `10ms`, while `loss` and `delay` keep over 99%. NOTES.md says that controllers leave jitter out of their measurements, so a designer may expect it not to matter.
- **A huge queue, written to mean "never drop", takes memory without limit.** One `loss` flow on `rate=10Gbps delay=10ms queue=1000GB` took 2.8 GB for 60 s, and 5.6 GB for 120 s. At that pace, ten minutes would need 28 GB. README.md warns of slow runs, but not of memory.

### What was tried
- 2,995 random networks **with jitter and random loss,** which the last comparison left out, against a separate simulator in Go that takes one event at a time. They had up to 2,000 flows and 10 million packets, on two to four cores, with 886 million packets in all. The timelines, the flows' and the links' figures and the bytes all agreed. Fair shares and the controllers' totals weren't compared, and the model's controllers follow the code where README.md gives no detail.
- Lone flows of each kind from 64 kbps to 1 Gbps, with delays from 10 us to 300 ms, and each kind after its rivals leave. A `bandwidth` flow's rate fades at about a fifth of its packets lost, as README.md says, and README.md's first example prints what it shows.
- Eight runs at once, a run held to one or two cores, 100 packet sizes on one link, 10,000 separate links, and 100,000 flows on one link. None was slow.
- Odd settings, seeds, `loss` and `--every`; Latin-1, lone CRs and control characters; and a file reached by a link, a pipe or a name that isn't UTF-8. Apart from bug 2, each was read rightly or refused. A lone CR doesn't end a line, or a comment.
- What README.md calls proved wasn't checked again.

## 2027-01-07, of b9c8a26
Two bugs. Neither changes a rate, a delay or a count of bytes.

### 1. A flow that isn't on can make a run take minutes in place of seconds
    { echo 'run duration=600s'
      echo 'link core rate=10Gbps delay=10ms queue=25MB'
      for i in $(seq 100); do echo "flow f$i controller=bandwidth path=core"; done
      echo 'link lan rate=10Gbps delay=0s queue=1MB'
      echo 'flow never controller=loss path=lan start=1000s'
    } | tmp/main -

**Right:** about as long as without the last line, which is 14 s on four cores. `never` starts after the run has ended and shares no link, and README.md says "Flows that aren't on cost almost nothing." Its warning about a link with no delay is for shared links, and nothing crosses `lan`.

**Seen:** 130 s, for the same figures. It's 124 s if `lan` has `delay=1us` and its flow has `stop=1ms` in place of its `start`, so that it's on for one millisecond of the 600 s. Those two lines also slowed a lone flow, 100 `loss` flows and a ring of 200 links, by two to five times.

### 2. Of links that tie, the bottleneck column can list a later one
    run duration=1s
    link a rate=10Mbps delay=1ms queue=30kB
    link b rate=10Mbps delay=1ms queue=30kB
    link c rate=10Mbps delay=1ms queue=30kB
    flow ab1 controller=loss path=a,b
    flow ab2 controller=loss path=a,b
    flow a1  controller=loss path=a
    flow bc  controller=loss path=b,c
    flow c1  controller=loss path=c
    flow c2  controller=loss path=c

**Right:** the bottleneck of `bc` is `b`. Both `b` and `c` carry three flows at a third of 10 Mbps each, and NOTES.md says "Of links that tie, it lists the first in the scenario."

**Seen:** `c`. With all three rates at `12Mbps`, it's `b`. Of 1,500 random chains of 10, 20 and 100 Mbps links, 6 had a bottleneck that differed from the one by exact fractions. This is minor, since the link that's listed is a true bottleneck.

### For the owner to decide
These follow the rules as written, and README.md or NOTES.md names each. But a designer could take the figures for the controller's own.
- **A lone `bandwidth` flow gets half of its link if its burst is larger than the path holds,** with no loss at all. With `rate=24Mbps delay=10ms queue=1MB`, it gets 51% at `burst=64` and 97% at `burst=32`, and is still there after 300 s.
- **A lone `bandwidth` flow can all but stop.** With `rate=100Mbps delay=10ms queue=0B`, measured from 60 s to 120 s, it gets 88 Mbps at `burst=1`, 3 kbps at `burst=2` and 294 kbps at `burst=4`. Is that within "never stalls a flow"? It's the pace that holds it back.
- **A probe cuts short the wait after a burst,** which is NOTES.md's open question. In a model of 75 lone flows, keeping the longer wait changed the rate by over 3% only with `queue=0B`, and by about 4% at most.

### What was tried
- 3,996 random networks, against a separate simulator in Python that takes one event at a time and finds shares in exact fractions. They had bursts, defined controllers, mixed packet sizes, ties in time and flows that start and stop, but no jitter or random loss. The timelines, the links' figures, the drops and the bytes all agreed.
- 16,000 random scenarios out to the ends of the ranges, with jitter and random loss. None panicked or was slow. A warmup changed no count of bytes, and one core with an unused flow added changed no timeline.
- Odd values of `burst` and of times, CR LF, UTF-16, a file cut short, the same file twice, a report as input, a folder, and a full or closed output. Each was read rightly or refused with the right code.
- A path of 1,000 links, 10,000 flows that start in turn, and 100,000 flows whose bottleneck keeps changing. Each took under 5 s.
- What README.md calls proved, against the claims. One sentence said too much: that with nothing in flight, only its pace delays a sender. In a scratch copy, a sender that idled for two round trips after its last acknowledgment passed `stet prove`, though it failed a test. The committed sender doesn't do that.
