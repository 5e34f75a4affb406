# Notes

## Rules that must always hold
1. An inlet that hides the test surge, in the site's own swell or in any season's, is never
   recommended, however smooth its record. Nor is one given a plan that would let it hide the surge.
2. Each logged value averages exactly the configured number of samples.
3. A reading taken while the inlet is above water is marked invalid, and no comparison uses it.
4. Water flows toward the level outside, by the square root of the difference, and never past it.
5. If we clean as often as proposed, the inlet shows the surge and keeps up with the tide every day.
   In a plan, that's from each cleaning until the spare days after the next, in each day's season.
6. A mistake in our site file, such as a tide or swell that's too big for the depth, is pointed out,
   and never turned into advice.
7. No inlet is recommended if it would be dry for more of the year than we allow.
8. With `--boat`, every cleaning in a plan is on a day that the boat calls.
9. The recommended inlet is the smoothest that lasts long enough, judged in its roughest season.
10. The tidal current is proportional to the tide's rise, and is `tidal_m_s` at the year's fastest,
    unless the tide hardly rises.
11. The same swell at another time gives the same surge, lag and ripple, within 2 points, 10 s and 5%,
    and the limits that README.md gives.

## Other rules that a user would notice
- The rates of clogging are alternatives, and the fastest sets `compare`'s interval, even if no
  season names it. Only `plan` follows the seasons' rates.
- A season's `"swell": []` is a calm sea. A null is refused, there and for `seasons`.
- 29 February is in the same season as 28 February.
- `plan` never tries the site's own swell, unless a season leaves its own out or there are no seasons.
- `plan` takes any inlet that fits the well, whether or not it's in `inlets_mm`.
- "all year" is a season only in `plan`. A site without seasons refuses every `--season`.
- A record with `--season` stays in that season, however many days it has.
- The worst of the lags in several swells is the one that's furthest from zero.
- For the dry share, the trough and the inlet's height are each rounded to a micrometre, and a trough
  that's exactly at the inlet isn't dry.
- A lag can't be measured when either of its trials has fewer than ten six-minute spans with the
  inlet under water, on average over its runs, or the well passes less than half of the tide.
- An inlet's life ends at its first fault, even if more growth would cure it.
- Of two inlets with the same ripple, to 0.1 mm, the wider is recommended.
- The lag is rounded to a second and the surge down to a percent before they meet their limits, so
  the table shows the very numbers that were judged.
- The inlet counts as one point, at `inlet_height_m`. The surface that has to cover it includes the
  swell at that instant.
- A logged value counts toward the surge only if it starts within about one logging interval of the
  surge's end.
- The errors and the count of invalid values are from time 0 alone, even if that's at neaps, and with
  the swell's timing as it's given.
- Only the first mistake is reported. A tide that's too big for the depth comes after the other
  mistakes in the site's own fields, then a swell that is, and then seasons that don't fit the site or
  each other. A wrong `--inlet`, `--season` or `--clogging` for the site comes next, in that order, and
  then a `--boat` that can't meet the limits on cleaning. All come before a dry share that's over its
  limit.
- A record has whole intervals only. Its time 0 is the tides' time 0, whatever `--age` is.
- The well runs for an hour before time 0, so a shut inlet holds the tide of that earlier time.
