#!/bin/sh
# Runs the built program, $PROGRAM, on the largest windows, and on 100,000 defined controllers.
set -eu

# A million packets of each base leave at once, and the queue has room for them all.
cat > wide <<END
run duration=2s
controller a base=loss first-window=1000000 max-window=1000000 cut=0% growth=100%
controller b base=delay first-window=1000000 max-window=1000000 fewest=1000000 most=1000000
controller c base=bandwidth first-window=1000000 max-window=1000000 cut=0% surge=90% headroom=10
link core rate=100Gbps delay=50ms queue=5GB
flow a controller=a path=core
flow b controller=b path=core
flow c controller=c path=core
END
timeout 60 "$PROGRAM" --every 100ms wide > out
[ "$(grep -c '^0.1,.*,0,1000000$' out)" -eq 3 ]
awk -F, 'NR > 1 && $8 > 1000000 { exit 1 }' out

# This takes a second, and would take minutes if each controller's total looked at every flow.
awk 'BEGIN {
  count = 100000
  split("loss delay bandwidth", bases)
  print "run duration=2001s"
  print "link core rate=10Mbps delay=10ms queue=50kB"
  for (i = 0; i < count; i++) print "controller c" i " base=" bases[i % 3 + 1] " cut=" i % 101 "%"
  for (i = 0; i < count; i++)
    print "flow f" i " controller=c" i " path=core start=" 20 * i "ms stop=" 20 * i + 100 "ms"
}' > many
timeout 30 "$PROGRAM" many > out
[ "$(grep -c '^c[0-9]* *1 ' out)" -eq 100000 ]
