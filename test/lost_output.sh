#!/bin/sh
# Output that can't be printed is a failed write.
. "$(dirname "$0")/helpers.sh"

simulate_hour hour.bin $bad_link

attempt "$PROGRAM" split "$tower" hour.bin --out out >&- 2> log
[ "$code" -eq 3 ] || fail "a lost summary gave the exit code $code"

# That's so even if it's the reader of the statistics that has left.
{ "$PROGRAM" stats "$tower" hour.bin --period 1 2> log || echo $? > code; } | head -n 1 > header
[ "$(cat code)" -eq 3 ] || fail "a closed pipe wasn't a failed write"
