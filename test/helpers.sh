# The scripts share these. Each runs in an empty folder, and tries the built program, $PROGRAM.
set -eu
export LC_ALL=C
tower="$(dirname "$0")/../examples/tower.map"

fail() {
  echo "$1"
  exit 1
}

# Runs a command, and sets `code` to its exit code.
attempt() {
  code=0
  "$@" || code=$?
}

# Waits until the run that was started last has written a row that begins with $2 to the file $1.
wait_for_row() {
  tries=0
  until grep -qs "^$2" "$1"; do
    kill -0 $!
    tries=$((tries + 1))
    [ "$tries" -lt 300 ] || fail "the row $2 of $1 was held back"
    sleep 0.1
  done
}

# Makes the file $1, which is an hour of the example tower. Any other arguments go to `simulate`.
simulate_hour() {
  "$PROGRAM" simulate "$tower" --frames 180000 --change 60000:2 --change 120000:1 --out "$@"
}

bad_link="--drop 0.02 --flip 0.02 --slip 0.02 --glitch 0.02"

# Prints a slot map with $1 slots and $2 turns. Each slot of each turn has a sensor of the type $3.
wide_map() {
  awk -v slots="$1" -v turns="$2" -v type="$3" 'BEGIN {
    print "rate 1\nslots " slots
    for (s = 0; s < slots * turns; s++) print "sensor s" s, type
    print "map 1 turns " turns
    for (s = 0; s < slots * turns; s++) print "s" s, s % slots "@" int(s / slots)
  }'
}
