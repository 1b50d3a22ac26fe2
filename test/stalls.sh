#!/bin/sh
# Signals runs while nobody is reading their output, for longer than the runtime gives a canceled
# task. Each has to print just what it would have printed anyway, and end by the signal.
. "$(dirname "$0")/helpers.sh"

# One read takes all of it. It has two parts, so there's a message too.
"$PROGRAM" simulate "$tower" --frames 51 --runs 2 --out short.bin
[ "$(wc -c < short.bin)" -le 4096 ]

# Takes the command, the kind of input, the descriptor that stalls, the signal and its exit code.
try() {
  mkdir "$1-$2-$3-$4"
  cd "$1-$2-$3-$4"
  if [ "$1" = split ]; then options="--out out"; else options="--period 1"; fi
  "$PROGRAM" "$1" "$tower" ../short.bin $options > expected.1 2> expected.2 || [ $? -eq 1 ]
  rm -rf out

  # The zeros fill the pipe before the run begins.
  mkfifo "pipe.$3" link
  head -c 1000000 /dev/zero > "pipe.$3" &
  exec 4< "pipe.$3"
  sleep 1

  if [ "$2" = file ]; then input=../short.bin; else input=link; fi
  "$PROGRAM" "$1" "$tower" $options < $input > pipe.1 2> pipe.2 &
  run=$!
  if [ "$2" != file ]; then exec 3> link; cat ../short.bin >&3; fi
  if [ "$2" = ended ]; then exec 3>&-; fi

  sleep 3
  kill -s "$4" $run
  sleep 7
  tr -d '\000' <&4 > drained
  attempt wait $run
  mv drained "pipe.$3"
  [ "$code" -eq "$5" ] && cmp -s expected.1 pipe.1 && cmp -s expected.2 pipe.2 ||
    fail "$*: ended with $code and $(wc -l < pipe.1) lines, after: $(head -n 1 pipe.2)"
}

# Here it's the run's own rows that fill the pipe, with most of the stream still unread.
try_long() {
  "$PROGRAM" simulate "$tower" --frames 50000 --out long.bin
  mkfifo output
  "$PROGRAM" stats "$tower" long.bin --period 1 > output 2> log &
  exec 3< output
  sleep 3
  kill $!
  sleep 7
  cat <&3 > rows.csv
  attempt wait $!
  [ "$code" -eq 143 ] && [ ! -s log ] && [ -z "$(tail -c 1 rows.csv)" ] ||
    fail "a long stream ended with $code, after: $(head -n 1 log)"
}

try_long &
cases=$!
for command in stats split; do
  for input in file live ended; do
    for stalled in 1 2; do
      try $command $input $stalled TERM 143 &
      cases="$cases $!"
    done
  done

  try $command live 1 HUP 129 &
  cases="$cases $!"
done

failed=0
for one in $cases; do wait "$one" || failed=1; done
exit $failed
