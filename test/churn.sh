#!/bin/sh
# Runs the built program, $PROGRAM, on many short flows, of which only a few are on at once. Each
# run takes a second or two, and would take minutes if the flows that aren't on cost anything.
set -eu

failures=0

# Checks that the program prints so many lines that match a pattern, in good time.
check() {
  pattern=$1 expected=$2
  shift 2
  if ! timeout 30 "$PROGRAM" "$@" > out; then
    echo "$*: it failed, or took too long"
    failures=1
  elif [ "$(grep -c "$pattern" out)" -ne "$expected" ]; then
    echo "$*: it printed $(grep -c "$pattern" out) rows, and not $expected"
    failures=1
  fi
}

# A flow starts every 20 ms, and lasts for 100 ms. The shape says what else there is, and the paths.
write() {
  awk -v shape="$1" 'BEGIN {
    count = 100000
    print "run duration=" (shape == "quiet" ? 86400 : 2001) "s"
    print "link core rate=10Mbps delay=10ms queue=50kB"
    links = shape == "mesh" ? 1000 : shape == "quiet" ? 0 : count
    for (i = 0; i < links; i++) print "link a" i " rate=" 2000 + i % 7919 "kbps delay=2ms queue=30kB"
    for (i = 0; i < count; i++) {
      path = "core"
      if (shape == "access" || shape == "backward") path = "a" i ",core"
      if (shape == "mesh") path = "a" i % 500 ",core,a" 500 + int(i / 500)
      start = 20 * (shape == "backward" ? count - 1 - i : i) + (shape == "quiet" ? 40000000 : 0)
      print "flow f" i " controller=loss path=" path " start=" start "ms stop=" start + 100 "ms"
    }
  }' > "$1"
}

# access: each flow has a link of its own
# backward: the same, with the last flow starting first
# mesh: links are shared, but no two paths are alike
# spare: no flow uses most of the links
# quiet: no flow is on for most of the run
for shape in access backward mesh spare quiet; do
  write $shape
  check '^f[0-9]' 100000 $shape
  check ',f[0-9]' 100000 --every 86400s $shape
  check ',f[0-9]' 500000 --every 20ms $shape
done

exit $failures
