#!/bin/sh
# Whole comparisons and plans for the harbour and its two seasons, which are slow without optimizing.
set -eu

# Starts site.json afresh, as a copy of the harbour.
new_harbour() { cat "$(dirname "$0")/harbour.json" > site.json; }

# Applies the sed command $2 to the line of site.json that matches $1. There has to be just one.
edit_site() {
  test "$(grep -c "$1" site.json)" -eq 1
  sed "/$1/$2" site.json > edited.json
  mv edited.json site.json
}

set_inlet_height() { edit_site '"inlet_height_m"' "s/\"inlet_height_m\": [0-9.]*/\"inlet_height_m\": $1/"; }
set_inlets() { edit_site '"inlets_mm"' "s/\[.*]/[$1]/"; }
set_limits() { edit_site '"trial_hours"' "s/^/\"limits\": { $1 },/"; }
remove_seasons() { edit_site '"seasons"' ',/^  ],$/d'; }

# Runs the program, and expects the exit code $1 and the output that's on standard input.
expect() {
  wanted=$1
  shift
  code=0
  "$PROGRAM" "$@" < /dev/null > out || code=$?
  diff - out
  test "$code" -eq "$wanted"
}

new_harbour
set_limits '"max_cleaning_days": 120'
expect 0 compare site.json <<'END'
An inlet must show 80% of the surge and lag at most 120 s, for 30 days of the fastest clogging.
These figures are for clean inlets.
Ripple, surge and lag are the worst in any season.

inlet   ripple  tidal lag  surge shown  mean error  rms error  good for  verdict
20 mm  20.8 mm       95 s          88%     -1.1 mm     3.5 mm   20 days  clogs too soon
25 mm  32.5 mm       61 s          93%     -1.1 mm     2.4 mm   67 days  RECOMMENDED

The inlet was above water for 0 of 130 logged values.
Over a year the inlet is dry for 2% of the time, and the limit is 5%.

Fit the 25 mm inlet, and clean it every 67 days.
At each rate of clogging, it's good for:
  cool  0.8 mm a month  120+ days
  warm  1.6 mm a month    67 days
END

# The same seas, but only the seasons give a swell.
new_harbour
set_inlets '25, 40'
set_limits '"max_cleaning_days": 60'
edit_site '^    "swell"' 's/\[.*]/[]/'
edit_site '"name": "trades"' 's/ }$/, "swell": [{ "height_m": 0.4, "period_s": 13 }] }/'
expect 0 compare site.json <<'END'
An inlet must show 80% of the surge and lag at most 120 s, for 30 days of the fastest clogging.
These figures are for clean inlets.
Ripple, surge and lag are the worst in any season.

inlet   ripple  tidal lag  surge shown  mean error  rms error  good for  verdict
25 mm  32.5 mm       61 s          93%      0.0 mm     0.0 mm  60+ days  RECOMMENDED
40 mm  82.7 mm       24 s          99%      0.0 mm     0.0 mm  60+ days  acceptable

The inlet was above water for 0 of 130 logged values.
Over a year the inlet is dry for 2% of the time, and the limit is 5%.
Past 30 days, an acceptable inlet's life is an estimate, which can be too long.
To have it tried on every day, list that inlet alone.

Fit the 25 mm inlet, and clean it every 60 days.
At each rate of clogging, it's good for:
  cool  0.8 mm a month  60+ days
  warm  1.6 mm a month  60+ days
END

new_harbour
expect 0 plan site.json --inlet 25 --cleaned 2027-06-01 <<'END'
Cleanings of the 25 mm inlet, last cleaned on 2027-06-01:

clean by       after  opening  if it's missed
2027-10-31  152 days  16.9 mm  fails the lag limit on 2027-11-01 (cyclones)
2028-01-07   68 days  17.8 mm  fails the lag limit on 2028-01-08 (cyclones)
2028-03-14   67 days  17.9 mm  fails the lag limit on 2028-03-15 (cyclones)
2028-09-22  192 days  12.2 mm  fails the lag limit on 2028-09-23 (trades)
END

new_harbour
set_limits '"max_lag_s": 300, "max_cleaning_days": 150'
expect 0 plan site.json --inlet 25 --cleaned 2027-03-01 --spare 14 <<'END'
Cleanings of the 25 mm inlet, last cleaned on 2027-03-01:

clean by       after  opening  if it's missed
2027-07-29  150 days  13.7 mm  longest interval
2027-11-28  122 days  17.1 mm  hides the surge on 2027-12-13 (cyclones)
2028-02-10   74 days  17.1 mm  hides the surge on 2028-02-25 (cyclones)
2028-07-09  150 days  12.7 mm  longest interval
END

new_harbour
remove_seasons
expect 0 plan site.json --inlet 25 --cleaned 2027-03-01 <<'END'
Cleanings of the 25 mm inlet, last cleaned on 2027-03-01:

clean by       after  opening  if it's missed
2027-06-29  120 days  12.2 mm  fails the lag limit on 2027-06-30 (all year)
2027-10-27  120 days  12.2 mm  fails the lag limit on 2027-10-28 (all year)
2028-02-24  120 days  12.2 mm  fails the lag limit on 2028-02-25 (all year)
2028-06-23  120 days  12.2 mm  fails the lag limit on 2028-06-24 (all year)
END

new_harbour
set_limits '"max_lag_s": 300'
expect 1 plan site.json --inlet 15 --cleaned 2027-10-10 <<'END'
No plan: the 15 mm inlet hides the surge on 2027-11-01 (cyclones), too soon after a cleaning on 2027-10-10.
END

new_harbour
set_inlet_height 1.8
expect 1 plan site.json --inlet 25 --cleaned 2027-06-01 <<'END'
Over a year the inlet is dry for 16% of the time, and the limit is 5%.
No inlet is recommended. Set it lower, or raise limits.max_dry_percent.
END

# The most cleanings, each with the most spare days, from the latest date.
new_harbour
set_limits '"min_cleaning_days": 1, "max_cleaning_days": 1'
"$PROGRAM" plan site.json --inlet 80 --cleaned 2199-12-31 --spare 365 > out
test "$(grep -c ' 1 day  .* longest interval$' out)" -eq 365
tail -n 1 out | grep -q '^2200-12-31 '

# Plans with a boat.
new_harbour
remove_seasons
expect 0 plan site.json --inlet 25 --cleaned 2027-03-01 --boat 7 <<'END'
Cleanings of the 25 mm inlet, last cleaned on 2027-03-01, with a boat every 7 days:

clean by       after  opening  if it's missed
2027-06-28  119 days  12.3 mm  fails the lag limit on 2027-06-30 (all year)
2027-10-25  119 days  12.3 mm  fails the lag limit on 2027-10-27 (all year)
2028-02-21  119 days  12.3 mm  fails the lag limit on 2028-02-23 (all year)
2028-06-19  119 days  12.3 mm  fails the lag limit on 2028-06-21 (all year)
END

new_harbour
expect 0 plan site.json --inlet 25 --cleaned 2027-06-08 --boat 28 <<'END'
Cleanings of the 25 mm inlet, last cleaned on 2027-06-08, with a boat every 28 days:

clean by       after  opening  if it's missed
2027-10-26  140 days  17.5 mm  fails the lag limit on 2027-11-01 (cyclones)
2027-12-21   56 days  19.3 mm  fails the lag limit on 2028-01-05 (cyclones)
2028-02-15   56 days  19.0 mm  fails the lag limit on 2028-02-27 (cyclones)
2028-04-11   56 days  19.0 mm  fails the lag limit on 2028-04-23 (cyclones)
2028-10-24  196 days  13.5 mm  hides the surge on 2028-11-01 (cyclones)
END

new_harbour
set_limits '"max_lag_s": 300, "max_cleaning_days": 150'
expect 0 plan site.json --inlet 25 --cleaned 2027-03-01 --spare 14 --boat 10 <<'END'
Cleanings of the 25 mm inlet, last cleaned on 2027-03-01, with a boat every 10 days:

clean by       after  opening  if it's missed
2027-07-29  150 days  13.7 mm  longest interval
2027-11-26  120 days  17.3 mm  hides the surge on 2027-12-13 (cyclones)
2028-02-04   70 days  17.5 mm  hides the surge on 2028-02-23 (cyclones)
2028-07-03  150 days  12.4 mm  longest interval
END

new_harbour
remove_seasons
set_limits '"max_cleaning_days": 100'
expect 0 plan site.json --inlet 25 --cleaned 2027-03-01 --boat 14 <<'END'
Cleanings of the 25 mm inlet, last cleaned on 2027-03-01, with a boat every 14 days:

clean by      after  opening  if it's missed
2027-06-07  98 days  14.5 mm  longest interval
2027-09-13  98 days  14.5 mm  longest interval
2027-12-20  98 days  14.5 mm  longest interval
2028-03-27  98 days  14.5 mm  longest interval
END

new_harbour
set_limits '"max_lag_s": 300'
expect 1 plan site.json --inlet 15 --cleaned 2027-10-10 --boat 7 <<'END'
No plan: the 15 mm inlet hides the surge on 2027-11-01 (cyclones), too soon after a cleaning on 2027-10-10.
END

new_harbour
set_inlet_height 1.8
expect 1 plan site.json --inlet 25 --cleaned 2027-06-01 --boat 7 <<'END'
Over a year the inlet is dry for 16% of the time, and the limit is 5%.
No inlet is recommended. Set it lower, or raise limits.max_dry_percent.
END

# The call on 2 November is closer to the first cleaning's date, but comes too late.
new_harbour
expect 0 plan site.json --inlet 25 --cleaned 2027-06-01 --boat 14 <<'END'
Cleanings of the 25 mm inlet, last cleaned on 2027-06-01, with a boat every 14 days:

clean by       after  opening  if it's missed
2027-10-19  140 days  17.5 mm  fails the lag limit on 2027-11-01 (cyclones)
2027-12-28   70 days  18.2 mm  fails the lag limit on 2028-01-02 (cyclones)
2028-02-22   56 days  19.0 mm  fails the lag limit on 2028-03-05 (cyclones)
2028-04-18   56 days  19.0 mm  fails the lag limit on 2028-04-30 (cyclones)
2028-10-31  196 days  13.9 mm  hides the surge on 2028-11-01 (cyclones)
END

# This inlet has a plan without a boat, but doesn't last through 70 days of cyclones.
expect 1 plan site.json --inlet 25 --cleaned 2027-06-01 --boat 70 <<'END'
No plan: the 25 mm inlet fails the lag limit on 2028-03-05 (cyclones), too soon after a cleaning on 2027-12-28.
END

# The most cleanings that a boat allows, and then its rarest calls.
new_harbour
set_limits '"min_cleaning_days": 1, "max_cleaning_days": 3'
"$PROGRAM" plan site.json --inlet 80 --cleaned 2199-12-31 --spare 365 --boat 2 > out
test "$(grep -c ' 2 days  .* longest interval$' out)" -eq 183
tail -n 1 out | grep -q '^2201-01-01 '

new_harbour
"$PROGRAM" plan site.json --inlet 80 --cleaned 2199-12-31 --boat 365 > out
tail -n 1 out | grep -q '^2200-12-31  365 days '
