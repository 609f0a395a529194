#!/bin/sh
# Runs the built program, $PROGRAM, on pairs of scenarios that should take about as long as each
# other. One of each pair has a short link, which mustn't make the epochs short.
set -eu

failures=0

# Checks that the second scenario takes at most twice as long as the first. Other scripts run
# beside this one, so the pair is timed up to five times.
check() {
  for _ in 1 2 3 4 5; do
    start=$(date +%s%N)
    "$PROGRAM" "$1" > "$1.out"
    limit=$((2 * ($(date +%s%N) - start) / 1000000))
    code=0
    timeout "${limit}e-3" "$PROGRAM" "$2" > "$2.out" || code=$?
    if [ "$code" -eq 0 ]; then return; fi
    if [ "$code" -ne 124 ]; then exit 1; fi
  done

  echo "$2 takes more than twice as long as $1"
  failures=1
}

# Writes 100 flows on one path, in which N is the flow's number. lanN has the given delay.
write() {
  awk -v path="$2" -v delay="$3" 'BEGIN {
    print "run duration=10s"
    print "link core rate=10Gbps delay=10ms queue=25MB"
    for (i = 0; i < 100; i++) {
      print "link lan" i " rate=1Gbps delay=" delay " queue=1MB"
      print "link wan" i " rate=1Gbps delay=1ms queue=1MB"
      own = path
      gsub("N", i, own)
      print "flow f" i " controller=bandwidth path=" own
    }
  }' > "$1"
}

# A flow's own short link may be anywhere on its path.
write lan-first lanN,wanN,core 1us
for delay in 1us 0s; do
  for path in wanN,lanN,core core,lanN,wanN; do
    write "$path-$delay" $path $delay
    check lan-first "$path-$delay"
  done
done

# A flow's short link only matters while the flow is on.
write plain core 0s
sed -i '/^link .an/d' plain
add_visitor() {
  cp plain "$1"
  echo "link lan rate=10Gbps delay=$2 queue=1MB" >> "$1"
  echo "flow extra controller=loss path=lan $3" >> "$1"
  check plain "$1"
}

add_visitor never 0s start=1000s
add_visitor brief 0s 'start=5s stop=5001ms'
add_visitor early 1us stop=1ms

exit $failures
