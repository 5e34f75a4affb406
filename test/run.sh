#!/bin/sh
# Runs the built program, $PROGRAM, on the example sites. It starts in an empty folder.
set -eu
here=$(dirname "$0")
site=$here/../examples/wharf.json

"$PROGRAM" compare "$site" > out
diff "$here/wharf-compare.txt" out

"$PROGRAM" plan "$here/../examples/seasons.json" --inlet 25 --cleaned 2027-06-01 --spare 14 > out
diff "$here/seasons-plan.txt" out

# README.md's examples of a refusal.
code=0
"$PROGRAM" plan "$here/../examples/seasons.json" --inlet 15 --cleaned 2027-10-10 > out || code=$?
test "$code" -eq 1
grep -q '^No plan: the 15 mm inlet hides the surge on 2027-11-01 (cyclones), too soon' out

sed 's/"inlet_height_m": 1.9/"inlet_height_m": 3.0/' "$site" > high.json
code=0
"$PROGRAM" compare high.json > out || code=$?
test "$code" -eq 1
grep -q '^Over a year the inlet is dry for 75% of the time' out

# A month's record has a row for every six minutes, and spring tides uncover the inlet.
"$PROGRAM" record "$site" --inlet 25 --days 30 > month.csv
test "$(wc -l < month.csv)" -eq 7201
grep -q ',,,invalid$' month.csv
grep -q '[0-9],valid$' month.csv

code=0
"$PROGRAM" record missing.json --inlet 25 2> err || code=$?
test "$code" -eq 2
grep -q 'no such file or folder' err

if [ -w /dev/full ]; then
  code=0
  "$PROGRAM" record "$site" --inlet 25 > /dev/full 2> err || code=$?
  test "$code" -eq 3
  grep -q 'the output is incomplete' err
fi

"$PROGRAM" --help | grep -q usage
