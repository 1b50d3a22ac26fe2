#!/bin/sh
# Splits 26 million samples of 65,536 sensors, which takes seconds.
. "$(dirname "$0")/helpers.sh"

wide_map 1024 64 i16 > wide.map
"$PROGRAM" simulate wide.map --frames 25600 --out wide.bin

# The limit is on the processor's time, so a busy machine or a slow sync doesn't count against it.
(ulimit -t 70; "$PROGRAM" split wide.map wide.bin --out out > summary)
grep -qx 'samples: *26214400' summary
cd out/series
[ "$(cat s0.csv s199.csv s200.csv s40000.csv s65535.csv | cksum)" = "3621559584 43588" ]
