#!/bin/sh
# Splits streams that stay open, through a real pipe.
. "$(dirname "$0")/helpers.sh"

mkfifo link

# The rows of the latest frame are already in the files.
"$PROGRAM" split "$tower" --out live < link > live.txt &
exec 3> link
"$PROGRAM" simulate "$tower" --frames 3 >&3
wait_for_row live/series/sway_x.csv 0.050000000,
exec 3>&-
wait $!

# A pipe from tail follows a file as it grows.
"$PROGRAM" simulate "$tower" --frames 5 --out five.bin
head -c 120 five.bin > growing.bin
tail -c +1 -f growing.bin > link &
follower=$!
"$PROGRAM" split "$tower" --out followed < link > followed.txt &
wait_for_row followed/series/sway_x.csv 0.050000000,
tail -c 80 five.bin >> growing.bin
wait_for_row followed/series/sway_x.csv 0.090000000,
kill $follower
wait $!
grep -qx 'frames used: *5' followed.txt || fail "a growing file wasn't followed"
