#!/bin/sh
# A stream that can't be read at all is refused, with no summary and no output folder.
. "$(dirname "$0")/helpers.sh"

# Takes a description, and the stream's name.
refused() {
  attempt "$PROGRAM" split "$tower" "$2" --out out > printed 2> log
  [ "$code" -eq 2 ] && [ -s log ] || fail "$1 wasn't refused"
  [ ! -s printed ] && [ ! -e out ] || fail "$1 left output"

  attempt "$PROGRAM" stats "$tower" "$2" > printed 2> log
  [ "$code" -eq 2 ] && [ -s log ] && [ ! -s printed ] || fail "stats didn't refuse $1"
}

: > file
mkdir folder
ln -s folder shortcut
refused "a missing file" missing
refused "a name below a file" file/below
refused "a link to a folder" shortcut
refused "a folder" .
refused "a folder on standard input" - < .
refused "a closed standard input" - <&-
refused "a standard input that's open for writing" - 0> written
