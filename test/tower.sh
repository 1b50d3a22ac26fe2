#!/bin/sh
# Compares an hour of the example tower over a bad link with the same hour over a clean one.
. "$(dirname "$0")/helpers.sh"

"$PROGRAM" actions "$tower" > actions
grep -qx '1,3,7,low,core_strain' actions

simulate_hour clean.bin
cat clean.bin | "$PROGRAM" split "$tower" --out clean > clean.txt
grep -qx 'gaps: *0' clean.txt || fail "a clean link left gaps"

simulate_hour bad.bin $bad_link
"$PROGRAM" split "$tower" bad.bin --out bad > bad.txt
"$PROGRAM" stats "$tower" bad.bin --period 1 > bad.csv

for series in clean/series/*.csv; do
  name=$(basename "$series" .csv)
  sort "$series" > sent
  sort "bad/series/$name.csv" > received
  [ -z "$(comm -13 sent received)" ] || fail "$name has a row that was never sent"

  missing=$(comm -23 sent received | wc -l)
  listed=$(awk -F, -v name="$name" '$1 == name { n += $4 } END { print n }' bad/gaps.csv)
  [ "$missing" -eq "$listed" ] || fail "$name lacks $missing readings, but $listed are listed"

  counted=$(awk -F, -v name="$name" '$4 == name { n += $6; m += $7 } END { print n, m }' bad.csv)
  [ "$counted" = "$(($(wc -l < received) - 1)) $listed" ] || fail "stats counts $counted for $name"
done
