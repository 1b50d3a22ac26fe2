#!/bin/sh
# Changes a live run's files on a real disk, which may give a new file a deleted one's inode.
. "$(dirname "$0")/helpers.sh"

wide_map 201 1 u16 > wide.map
frame=$((24 + 2 * 201))
"$PROGRAM" simulate wide.map --frames 5 --out five.bin
"$PROGRAM" split wide.map five.bin --out whole > whole.txt
mkfifo link

# Runs the command $1 after the third frame, and then sends $2 more. Sets `code`.
interrupt() {
  rm -rf out
  "$PROGRAM" split wide.map --out out < link > out.txt 2> out.log &
  exec 3> link
  head -c $((3 * frame)) five.bin >&3
  wait_for_row out/series/s200.csv '2\.'
  sleep 0.05  # A disk's clock only ticks every few milliseconds.
  eval "$1"
  tail -c $((2 * frame)) five.bin | head -c $(($2 * frame)) >&3
  exec 3>&-
  attempt wait $!
}

# The last series isn't kept open, so nothing holds on to its inode.
for file in out/series/s0.csv out/series/s200.csv; do
  for more in 0 2; do
    interrupt "cp -p $file saved; rm $file; cp -p saved $file" $more
    [ "$code" -eq 3 ] && grep -q "$file" out.log && cmp saved "$file" ||
      fail "a copy passed for $file, with $more frames to come"
  done
done

interrupt "cp -R out copy; ln out/series/s0.csv out/series/s200.csv .; mv out moved" 2
[ "$code" -eq 0 ]
cmp whole.txt out.txt
diff -r whole moved
