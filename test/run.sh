#!/bin/sh
# Tries the built program, $PROGRAM, on the example tower. It runs in an empty folder.
set -eu
export LC_ALL=C
map="$(dirname "$0")/../examples/tower.map"

fail() {
  echo "$1"
  exit 1
}

"$PROGRAM" actions "$map" > actions
grep -qx '1,3,7,low,core_strain' actions

# The same hour, over a clean link and over a bad one.
hour="--frames 180000 --change 60000:2 --change 120000:1"
"$PROGRAM" simulate "$map" $hour | "$PROGRAM" split "$map" --out clean > clean.txt
"$PROGRAM" simulate "$map" $hour --drop 0.02 --flip 0.02 --slip 0.02 --glitch 0.02 --out bad.bin
"$PROGRAM" split "$map" bad.bin --out bad > bad.txt
"$PROGRAM" stats "$map" bad.bin --period 1 > bad.csv
grep -qx 'gaps: *0' clean.txt || fail "a clean link left gaps"

for series in clean/series/*.csv; do
  name=$(basename "$series" .csv)
  sort "$series" > sent
  sort "bad/series/$name.csv" > received
  [ -z "$(comm -13 sent received)" ] || fail "$name has a row that was never sent"

  missing=$(comm -23 sent received | wc -l)
  listed=$(awk -F, -v name="$name" '$1 == name { n += $4 } END { print n }' bad/gaps.csv)
  [ "$missing" -eq "$listed" ] || fail "$name lacks $missing readings, but $listed are listed"

  counted=$(awk -F, -v name="$name" '$4 == name { n += $6; m += $7 } END { print n, m }' bad.csv)
  [ "$counted" = "$(($(wc -l < received) - 1)) $listed" ] || fail "stats counts $counted for $name"
done

# A summary that can't be printed is a failed write.
code=0
"$PROGRAM" split "$map" bad.bin --out unsaid >&- 2> unsaid.txt || code=$?
[ "$code" -eq 3 ] || fail "a lost summary gave the exit code $code"

# So are statistics that can't be printed, even if it's their reader that has left.
{ "$PROGRAM" stats "$map" bad.bin --period 1 2> unsaid.txt || echo $? > code; } | head -n 1 > header
[ "$(cat code)" -eq 3 ] || fail "a closed pipe wasn't a failed write"

# A stream that can't be read at all is refused, with no summary and no output folder.
refused() {
  code=0
  "$PROGRAM" split "$map" "$2" --out unread > unread.txt 2> unread.log || code=$?
  [ "$code" -eq 2 ] && [ -s unread.log ] || fail "$1 wasn't refused"
  [ ! -s unread.txt ] && [ ! -e unread ] || fail "$1 left output"

  code=0
  "$PROGRAM" stats "$map" "$2" > unread.txt 2> unread.log || code=$?
  [ "$code" -eq 2 ] && [ -s unread.log ] && [ ! -s unread.txt ] || fail "stats didn't refuse $1"
}

ln -s clean shortcut
refused "a missing file" missing
refused "a name below a file" bad.bin/below
refused "a link to a folder" shortcut
refused "a folder" .
refused "a folder on standard input" - < .
refused "a closed standard input" - <&-
refused "a standard input that's open for writing" - 0> written

# While a live stream is still open, the rows of its latest frame are already in the files.
mkfifo link
"$PROGRAM" split "$map" --out live < link > live.txt &
exec 3> link
"$PROGRAM" simulate "$map" --frames 3 >&3
tries=0
until grep -qs '^0.050000000,' live/series/sway_x.csv; do
  tries=$((tries + 1))
  [ "$tries" -lt 300 ] || fail "the third frame was held back"
  sleep 0.1
done
exec 3>&-
wait $!

# A pipe from tail follows a file as it grows.
"$PROGRAM" simulate "$map" --frames 5 --out five.bin
head -c 120 five.bin > growing.bin
tail -c +1 -f growing.bin > link &
follower=$!
"$PROGRAM" split "$map" --out followed < link > followed.txt &
until grep -qs '^0.050000000,' followed/series/sway_x.csv; do kill -0 $!; sleep 0.1; done
tail -c 80 five.bin >> growing.bin
until grep -qs '^0.090000000,' followed/series/sway_x.csv; do kill -0 $!; sleep 0.1; done
kill $follower
wait $!
grep -qx 'frames used: *5' followed.txt || fail "a growing file wasn't followed"

# A signal stops a run that's busy with a file, and leaves whole rows. The hour is followed by a
# hole of 64 GB, which takes no space.
dd of=bad.bin bs=1048576 seek=65536 count=0 2> /dev/null
"$PROGRAM" split "$map" bad.bin --out stopped > stopped.txt &
until [ -s stopped/series/sway_x.csv ]; do kill -0 $!; done
kill $!
code=0
wait $! || code=$?
[ "$code" -eq 143 ] || fail "SIGTERM gave the exit code $code"
grep -Eqx 'stray bytes: *[0-9]{1,10}' stopped.txt || fail "SIGTERM didn't end the recording there"
for file in stopped/series/*.csv; do
  head -n "$(wc -l < "$file")" "bad/${file#stopped/}" | cmp -s - "$file" || fail "$file is wrong"
done

# Noise that never keeps a run waiting doesn't hold back the rows from before it.
"$PROGRAM" simulate "$map" --frames 3 --out fades.bin
dd of=fades.bin bs=1048576 seek=65536 count=0 2> /dev/null
"$PROGRAM" split "$map" fades.bin --out faded > faded.txt 2> faded.log &
until grep -qs '^0.050000000,' faded/series/sway_x.csv; do kill -0 $!; sleep 0.1; done
kill $!
wait $! || true
stray=$(awk '/^stray/ { print $3 }' faded.txt)
[ "$stray" -lt $((60 << 30)) ] || fail "rows waited for the end of the noise"

# A read that fails later, here because the file shrinks, keeps the output and the other problems.
"$PROGRAM" simulate "$map" --frames 3 --runs 2 --out shrinks.bin
dd of=shrinks.bin bs=1048576 seek=65536 count=0 2> /dev/null
"$PROGRAM" split "$map" shrinks.bin --out shrunk > shrunk.txt 2> shrunk.log &
until [ -d shrunk/part2 ]; do kill -0 $!; done
: > shrinks.bin
code=0
wait $! || code=$?
[ "$code" -eq 2 ] || fail "a failed read gave the exit code $code"
grep -qx 'frames used: *6' shrunk.txt || fail "a failed read lost the summary"
grep -q part2 shrunk.log && grep -q shrinks.bin shrunk.log || fail "a problem wasn't reported"
