#!/bin/sh
# Changes a live run's files on a real disk, which may give a new file a deleted one's inode.
set -eu

awk 'BEGIN {
  print "rate 1\nslots 201"
  for (s = 0; s < 201; s++) print "sensor s" s " u16"
  print "map 1"
  for (s = 0; s < 201; s++) print "s" s, s
}' > wide.map

frame=$((24 + 2 * 201))
"$PROGRAM" simulate wide.map --frames 5 --out five.bin
"$PROGRAM" split wide.map five.bin --out whole > whole.txt
mkfifo link

# Runs the command $1 after the third frame, and then sends $2 more. Sets `code`.
interrupt() {
  rm -rf out
  "$PROGRAM" split wide.map --out out < link > out.txt 2> out.log &
  exec 3> link
  head -c $((3 * frame)) five.bin >&3
  until grep -qs '^2\.' out/series/s200.csv; do kill -0 $!; done
  sleep 0.05  # A disk's clock only ticks every few milliseconds.
  eval "$1"
  tail -c $((2 * frame)) five.bin | head -c $(($2 * frame)) >&3
  exec 3>&-
  code=0
  wait $! || code=$?
}

# The last series isn't kept open, so nothing holds on to its inode.
for file in out/series/s0.csv out/series/s200.csv; do
  for more in 0 2; do
    interrupt "cp -p $file saved; rm $file; cp -p saved $file" $more
    [ "$code" -eq 3 ] && grep -q "$file" out.log && cmp saved "$file" ||
      { echo "a copy passed for $file, with $more frames to come"; exit 1; }
  done
done

interrupt "cp -R out copy; ln out/series/s0.csv out/series/s200.csv .; mv out moved" 2
[ "$code" -eq 0 ]
cmp whole.txt out.txt
diff -r whole moved
