#!/bin/sh
# Runs the built program, $PROGRAM, on many short flows, of which only a few are on at once. Each
# run takes a second or two, and would take minutes if the flows that aren't on cost anything.
set -eu

# Checks that the program prints so many lines in good time.
check() {
  expected=$1
  shift
  if ! timeout 40 "$PROGRAM" "$@" > out; then
    echo "$*: it failed, or took too long"
    exit 1
  fi

  if [ "$(wc -l < out)" -ne "$expected" ]; then
    echo "$*: it printed $(wc -l < out) lines, and not $expected"
    exit 1
  fi
}

# A flow starts every 20 ms, on an access link of its own, and lasts for 100 ms.
awk 'BEGIN {
  print "run duration=2001s"
  print "link core rate=10Mbps delay=10ms queue=50kB"
  for (i = 0; i < 100000; i++) {
    print "link a" i " rate=5Mbps delay=2ms queue=30kB"
    print "flow f" i " controller=loss path=a" i ",core start=" i * 20 "ms stop=" i * 20 + 100 "ms"
  }
}' > access

check 200012 access
check 500001 --every 20ms access
