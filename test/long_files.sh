#!/bin/sh
# Interrupts runs that are busy with a long file, and so never wait for input.
. "$(dirname "$0")/helpers.sh"

# Makes the file $1 64 GB long, with a hole that takes no space.
lengthen() { dd of="$1" bs=1048576 seek=65536 count=0 2> /dev/null; }

# A signal stops the run, and leaves whole rows.
simulate_hour stops.bin $bad_link
"$PROGRAM" split "$tower" stops.bin --out whole > whole.txt
lengthen stops.bin
"$PROGRAM" split "$tower" stops.bin --out stopped > stopped.txt &
until [ -s stopped/series/sway_x.csv ]; do kill -0 $!; done
kill $!
attempt wait $!
[ "$code" -eq 143 ] || fail "SIGTERM gave the exit code $code"
grep -Eqx 'stray bytes: *[0-9]{1,10}' stopped.txt || fail "SIGTERM didn't end the recording there"
for file in stopped/series/*.csv; do
  head -n "$(wc -l < "$file")" "whole/${file#stopped/}" | cmp -s - "$file" || fail "$file is wrong"
done

# Noise doesn't hold back the rows from before it.
"$PROGRAM" simulate "$tower" --frames 3 --out fades.bin
lengthen fades.bin
"$PROGRAM" split "$tower" fades.bin --out faded > faded.txt 2> faded.log &
wait_for_row faded/series/sway_x.csv 0.050000000,
kill $!
attempt wait $!
stray=$(awk '/^stray/ { print $3 }' faded.txt)
[ "$stray" -lt $((60 << 30)) ] || fail "rows waited for the end of the noise"

# A read that fails, here because the file shrinks, keeps the output and the other problems.
"$PROGRAM" simulate "$tower" --frames 3 --runs 2 --out shrinks.bin
lengthen shrinks.bin
"$PROGRAM" split "$tower" shrinks.bin --out shrunk > shrunk.txt 2> shrunk.log &
until [ -d shrunk/part2 ]; do kill -0 $!; done
: > shrinks.bin
attempt wait $!
[ "$code" -eq 2 ] || fail "a failed read gave the exit code $code"
grep -qx 'frames used: *6' shrunk.txt || fail "a failed read lost the summary"
grep -q part2 shrunk.log && grep -q shrinks.bin shrunk.log || fail "a problem wasn't reported"
