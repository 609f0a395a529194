#!/bin/sh
# Runs the built program, $PROGRAM, on three scenarios of tens of millions of packets, which it
# writes to the current folder. They're the ones to time a change on. Each checksum is of what the
# first version printed, which ran one event at a time, but for the bottlenecks that tie in chain.
set -eu

check() {
  expected=$1
  shift
  if [ "$(timeout 120 "$PROGRAM" "$@" | cksum)" != "$expected" ]; then
    echo "$*: the output has changed"
    exit 1
  fi
}

awk 'BEGIN {
  split("loss delay bandwidth", kinds)
  print "run duration=60s"
  print "link core rate=10Gbps delay=5ms queue=25MB"
  for (i = 0; i < 30; i++)
    print "flow f" i " controller=" kinds[i % 3 + 1] " path=core extra-rtt=" int(i * 90000 / 29) "us"
}' > shared

awk 'BEGIN {
  split("loss delay bandwidth", kinds)
  print "run duration=20s"
  print "link core rate=10Gbps delay=5ms queue=25MB"
  for (i = 0; i < 300; i++) {
    print "link a" i " rate=100Mbps delay=" 1000 + int(i * 37 % 300 * 39000 / 299) "us queue=250kB"
    print "flow f" i " controller=" kinds[i % 3 + 1] " path=a" i ",core start=" i * 10 "ms"
  }
}' > access

awk 'function below(n) { seed = seed * 16807 % 2147483647; return seed % n }
BEGIN {
  seed = 12345
  split("loss delay bandwidth", kinds)
  print "run duration=30s"
  for (i = 0; i < 10; i++) print "link l" i " rate=1Gbps delay=2ms queue=2MB" (i == 4 ? " loss=0.01%" : "")
  for (i = 0; i < 3000; i++) {
    hops = 1 + below(5); first = below(11 - hops); path = "l" first
    for (k = 1; k < hops; k++) path = path ",l" first + k
    start = below(28000000)
    print "flow f" i " controller=" kinds[i % 3 + 1] " path=" path " start=" start "us stop=" start + 2000000 + below(13000000) "us"
  }
}' > chain

check '46361954 3244' shared
check '116948190 44102' access
check '1569550990 277123' chain
check '3959143085 8193317' --every 100ms chain
export STET_CORES=1
check '1569550990 277123' chain
