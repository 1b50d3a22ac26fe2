#!/bin/sh
# Signals a run while nobody is reading its output, for longer than the runtime gives a canceled task.
set -eu
map="$(dirname "$0")/../examples/tower.map"

"$PROGRAM" simulate "$map" --frames 50000 --out long.bin

mkfifo output
"$PROGRAM" stats "$map" long.bin --period 1 > output 2> log &
exec 3< output
sleep 1
kill $!
sleep 7
cat <&3 > rows.csv
code=0
wait $! || code=$?
[ "$code" -eq 143 ]
[ ! -s log ] || { cat log; exit 1; }
