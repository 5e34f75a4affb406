#!/bin/sh
# Whole comparisons and plans for a site with two seasons, which are slow without optimizing.
set -eu

# Writes site.json, with the inlet at the height $1, and with the further fields in $2.
write_site() {
  cat > site.json <<END
{
  "well": { "diameter_mm": 300, "top_m": 6.0, "inlet_height_m": $1 },
  "inlets_mm": [20, 25],
  "sea": {
    "mean_depth_m": 3.0,
    "tides": [
      { "name": "M2", "amplitude_m": 0.56, "period_h": 12.4206 },
      { "name": "S2", "amplitude_m": 0.22, "period_h": 12.0, "phase_deg": 20 }
    ],
    "swell": [{ "height_m": 0.4, "period_s": 13 }]
  },
  "clogging": [{ "name": "cool", "mm_per_month": 0.8 }, { "name": "warm", "mm_per_month": 1.6 }],
  "logger": { "sample_every_s": 1, "samples_per_value": 181, "log_every_s": 360 },
  "surge": { "height_m": 0.5, "duration_s": 600 },
  $2
  "trial_hours": 13
}
END
}

seasons='"seasons": [
  { "name": "cyclones", "starts": "11-01", "clogging": "warm",
    "swell": [{ "height_m": 1.8, "period_s": 15 }] },
  { "name": "trades", "starts": "05-01", "clogging": "cool" }
],'

# Runs the program, and expects the exit code $1 and the output that's on standard input.
expect() {
  wanted=$1
  shift
  code=0
  "$PROGRAM" "$@" < /dev/null > out || code=$?
  diff - out
  test "$code" -eq "$wanted"
}

write_site 1.4 "$seasons"' "limits": { "max_cleaning_days": 120 },'
expect 0 compare site.json <<'END'
An inlet must show 80% of the surge and lag at most 120 s, for 30 days of the fastest clogging.
These figures are for clean inlets.
Surge and lag are the worst in any season.

inlet   ripple  tidal lag  surge shown  mean error  rms error  good for  verdict
20 mm   8.5 mm       95 s          88%     -1.1 mm     3.5 mm   20 days  clogs too soon
25 mm  13.2 mm       61 s          93%     -1.1 mm     2.4 mm   67 days  RECOMMENDED

The inlet was above water for 0 of 130 logged values.
Over a year the inlet is dry for 2% of the time, and the limit is 5%.

Fit the 25 mm inlet, and clean it every 67 days.
At each rate of clogging, it's good for:
  cool  0.8 mm a month  120+ days
  warm  1.6 mm a month    67 days
END
