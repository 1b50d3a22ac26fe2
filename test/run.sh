#!/bin/sh
# Tries the built program, $PROGRAM. It runs in an empty folder.
set -eu
map="$(dirname "$0")/../examples/tower.map"

"$PROGRAM" actions "$map" > actions
grep -qx '1,3,7,low,core_strain' actions
