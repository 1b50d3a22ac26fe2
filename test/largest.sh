#!/bin/sh
# Tries the largest map: 65,536 split sensors, in 256 turns of 1,024 slots, at the highest rate.
. "$(dirname "$0")/helpers.sh"

awk 'BEGIN {
  print "rate 500000\nslots 1024"
  for (s = 0; s < 65536; s++) print "sensor s" s " i32"
  print "map 255 turns 256"
  for (s = 0; s < 65536; s++) {
    slot = s % 1024 "@"
    turn = int(s / 1024)
    print "s" s, slot turn "+" slot (turn + 64), slot (turn + 128) "+" slot (turn + 192)
  }
}' > largest.map

[ "$("$PROGRAM" actions largest.map | wc -l)" -eq 262145 ]

ulimit -n 256
"$PROGRAM" simulate largest.map --frames 256 | "$PROGRAM" split largest.map --out out > summary
grep -qx 'samples: *131072' summary
grep -qx 'gaps: *0' summary
[ "$(cut -d, -f1 out/series/s65535.csv | tr '\n' ' ')" = "time 0.000127998 0.000383998 " ]

# Three cycles, without frames 256 to 383. That loses one reading of every sensor, which is more
# gaps than are kept unwritten. The last sensor's file is opened again for each of its rows.
frame=$((24 + 2 * 1024))
"$PROGRAM" simulate largest.map --frames 768 --out long.bin
{ head -c $((256 * frame)) long.bin; tail -c $((384 * frame)) long.bin; } |
  "$PROGRAM" split largest.map --out cut > summary
grep -qx 'samples: *327680' summary
[ "$(grep -c ',1,lost_frames$' cut/gaps.csv)" -eq 65536 ]
grep -qx 's65535,0.000639998,0.000639998,1,lost_frames' cut/gaps.csv
[ "$(cut -d, -f1 cut/series/s65535.csv | tr '\n' ' ')" = \
  "time 0.000127998 0.000383998 0.000895998 0.001151998 0.001407998 " ]

# Its statistics, over the longest period.
{ head -c $((256 * frame)) long.bin; tail -c $((384 * frame)) long.bin; } |
  "$PROGRAM" stats largest.map --period 86400 > cut.csv
[ "$(grep -c '^1,0.000000000,0.001536000,s[0-9]*,,5,1,0,' cut.csv)" -eq 65536 ]

# Every gauge is dead. A map with no readings sends only zeros.
sed 's/ i32$/ i32 invalid 0/' largest.map > dead.map
printf 'rate 500000\nslots 1024\nmap 255\n' > zeros.map
"$PROGRAM" simulate zeros.map --frames 256 --out zeros.bin
"$PROGRAM" split dead.map zeros.bin --out dead > summary
grep -qx 'samples: *0' summary
[ "$(grep -c ',1,invalid_count$' dead/gaps.csv)" -eq 131072 ]
"$PROGRAM" stats dead.map zeros.bin > dead.csv
[ "$(grep -c ',s[0-9]*,,0,2,0,,,,,,$' dead.csv)" -eq 65536 ]

# The most parts, each with more series than are kept open. A part's files are closed when it ends.
wide_map 201 1 u16 > wide.map
"$PROGRAM" simulate wide.map --frames 2 --runs 100 --out runs.bin
attempt "$PROGRAM" split wide.map runs.bin --out parts > summary 2> problems
[ "$code" -eq 1 ]
[ "$(wc -l < problems)" -eq 99 ]
grep -qx 'samples: *40200' summary
cmp parts/series/s200.csv parts/part100/series/s200.csv

# A map line with 25 million readings, all for one slot.
awk 'BEGIN {
  printf "rate 1\nslots 4\nsensor sway i16\nmap 1 turns 256\nsway"
  for (i = 0; i < 100000; i++) printf " 0"
}' > repeats.map

attempt "$PROGRAM" actions repeats.map 2> problems
[ "$code" -eq 2 ]
grep -qx 'towersplit: repeats.map:5: slot 0 of turn 0 is used twice' problems
