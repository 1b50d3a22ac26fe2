#!/bin/sh
# Tries the largest map: 65,536 split sensors, in 256 turns of 1,024 slots, at the highest rate.
set -eu

awk 'BEGIN {
  print "rate 500000\nslots 1024"
  for (s = 0; s < 65536; s++) print "sensor s" s " i32"
  print "map 255 turns 256"
  for (s = 0; s < 65536; s++) {
    slot = s % 1024 "@"
    turn = int(s / 1024)
    print "s" s, slot turn "+" slot (turn + 64), slot (turn + 128) "+" slot (turn + 192)
  }
}' > largest.map

[ "$("$PROGRAM" actions largest.map | wc -l)" -eq 262145 ]

ulimit -n 256
"$PROGRAM" simulate largest.map --frames 256 | "$PROGRAM" split largest.map --out out > summary
grep -qx 'samples: *131072' summary
grep -qx 'gaps: *0' summary
[ "$(cut -d, -f1 out/series/s65535.csv | tr '\n' ' ')" = "time 0.000127998 0.000383998 " ]
