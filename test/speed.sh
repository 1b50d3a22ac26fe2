#!/bin/sh
# Splits 26 million samples of 65,536 sensors, which takes seconds.
set -eu

awk 'BEGIN {
  print "rate 1\nslots 1024"
  for (s = 0; s < 65536; s++) print "sensor s" s " i16"
  print "map 1 turns 64"
  for (s = 0; s < 65536; s++) print "s" s, s % 1024 "@" int(s / 1024)
}' > wide.map

"$PROGRAM" simulate wide.map --frames 25600 --out wide.bin

# The limit is on the processor's time, so a busy machine or a slow sync doesn't count against it.
(ulimit -t 70; "$PROGRAM" split wide.map wide.bin --out out > summary)
grep -qx 'samples: *26214400' summary
cd out/series
[ "$(cat s0.csv s199.csv s200.csv s40000.csv s65535.csv | cksum)" = "3621559584 43588" ]
