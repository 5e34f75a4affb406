#!/bin/sh
# The fastest logger with the longest window, against the longest surge, and then a long record.
set -eu
site=$(dirname "$0")/../examples/wharf.json

sed -e 's/"sample_every_s": 1,/"sample_every_s": 0.1,/' \
  -e 's/"samples_per_value": 181/"samples_per_value": 36000/' \
  -e 's/"log_every_s": 360/"log_every_s": 3600/' \
  -e 's/"duration_s": 600/"duration_s": 86400/' \
  -e 's/"inlets_mm": .*/"inlets_mm": [20],/' "$site" > dense.json
"$PROGRAM" compare dense.json > out
grep -q '^20 mm .* 100% .* RECOMMENDED$' out

# The inlet shuts on day 188, and the record is flat from then on.
"$PROGRAM" record "$site" --inlet 20 --days 200 > long.csv
test "$(wc -l < long.csv)" -eq 48001
test "$(tail -n 2400 long.csv | grep ',valid$' | cut -d, -f4 | sort -u | wc -l)" -eq 1

# Slow growth makes the longest cleaning interval, and every day of it is tried.
sed -e '/"swell": \[/,/\],/d' \
  -e 's/"mm_per_month": [0-9.]*/"mm_per_month": 0.01/' \
  -e 's/"max_cleaning_days": 365/"max_cleaning_days": 3650/' \
  -e 's/"inlets_mm": .*/"inlets_mm": [20],/' "$site" > slow.json
"$PROGRAM" compare slow.json > out
grep -q '^Fit the 20 mm inlet, and clean it every 3,*650 days' out
