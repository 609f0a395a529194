#!/bin/sh
# Runs the built program, $PROGRAM, on millions of packets and on thousands of flows and links.
set -eu

# Runs a scenario, and checks that it sent at least so many bytes and accounted for them all.
check() {
  timeout 120 "$PROGRAM" "$1" > "$1.out"
  tail -n 1 "$1.out" | tr -d , > ledger
  read -r _ sent delivered dropped queued in_transit < ledger
  if [ "$sent" -lt "$2" ] || [ "$sent" -ne $((delivered + dropped + queued + in_transit)) ]; then
    echo "$1: the ledger is wrong: $(cat ledger)"
    exit 1
  fi
}

cat > fast <<END
run duration=13s
link core rate=10Gbps delay=5ms queue=10MB
flow a controller=loss path=core
flow b controller=delay path=core
flow c controller=bandwidth path=core
END
check fast $((10000000 * 1500))
"$PROGRAM" - < fast | cmp - fast.out

sed '/^flow/s/$/ burst=64/' fast > fast-bursts
check fast-bursts $((10000000 * 1500))

awk 'BEGIN {
  split("loss delay bandwidth", kinds)
  print "run duration=3s"
  for (i = 0; i < 200; i++) print "link l" i " rate=100Mbps delay=2ms queue=100kB"
  for (i = 0; i < 2000; i++)
    print "flow f" i " controller=" kinds[i % 3 + 1] " path=l" i % 200 ",l" (i + 1) % 200 " start=" i "ms"
}' > crowd
check crowd $((1000000 * 1500))
[ "$(grep -c '^f[0-9]' crowd.out)" -eq 2000 ]

# Every flow's first burst comes at the same instant.
awk 'BEGIN {
  split("loss delay bandwidth", kinds)
  print "run duration=2s"
  for (i = 1; i <= 3; i++) print "controller c" i " base=" kinds[i] " first-window=64"
  print "link core rate=100Gbps delay=5ms queue=1GB"
  for (i = 0; i < 20000; i++) print "flow f" i " controller=c" i % 3 + 1 " path=core burst=64"
}' > volley
check volley $((10000000 * 1500))
STET_CORES=1 "$PROGRAM" volley | cmp - volley.out

# Output that can't be written has an exit code of its own.
if [ -w /dev/full ]; then
  code=0
  "$PROGRAM" --every 100ms crowd > /dev/full 2> lost || code=$?
  [ "$code" -eq 3 ]
  grep -q 'the output is incomplete' lost
fi
