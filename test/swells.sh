#!/bin/sh
# Whole comparisons in several swells, which are slow without optimizing.
set -eu

# Prints the example with its inlet at 1 m, the inlets $1 and the swells $2.
wharf() {
  sed -e 's/"inlet_height_m": 1.9/"inlet_height_m": 1.0/' \
    -e "s/\"inlets_mm\": .*/\"inlets_mm\": [$1],/" \
    -e '/"period_s": 13.3/d' -e "s/.*\"period_s\": 7.7.*/$2/" "$(dirname "$0")/../examples/wharf.json"
}

swell() { printf '{ "height_m": %s, "period_s": %s, "phase_deg": %s }' "$@"; }

# The smoother inlet hides a short surge.
wharf '20, 25' "$(swell 1.0 15.9 0), $(swell 0.6 8 0)" |
  sed -e 's/181/60/' -e 's/360/60/' -e 's/0.5, "duration_s": 600/0.3, "duration_s": 180/' > site.json
"$PROGRAM" compare site.json > out
grep -q '^20 mm .* 77% .* never  hides the surge$' out
grep -q '^Fit the 25 mm inlet, and clean it every 36 days' out

# The same three swells, hours apart, get the same advice.
for phase in 90 270; do
  wharf '15, 20' "$(swell 0.5 15.3 0), $(swell 0.3 12.9 0), $(swell 0.2 7.0 $phase)" > site.json
  "$PROGRAM" compare site.json > out
  grep -q '^15 mm .* 22 days  clogs too soon$' out
  grep -q '^Fit the 20 mm inlet, and clean it every 69 days' out
done

# Twenty swells have a great many patterns.
swells=$(swell 0.1 19.7 0)
for seconds in $(seq 19); do swells="$swells, $(swell 0.1 "$((5 + seconds * 2 / 3)).$((seconds * 37))" 0)"; done
wharf 20 "$swells" > site.json
"$PROGRAM" explain site.json --inlet 20 --age 30 > out
grep -q '^+ swell .* 9[0-9]% ' out
