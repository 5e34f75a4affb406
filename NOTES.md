# Notes

## Open questions about the spec
None.

## Rules that must always hold
1. An inlet that hides the test surge is never recommended, however smooth its record.
2. Each logged value averages exactly the configured number of samples.
3. A reading taken while the inlet is above water is marked invalid, and no comparison uses it.
4. Water flows toward the level outside, by the square root of the difference, and never past it.
5. If we clean as often as proposed, the inlet still shows the surge and keeps up with the tide.
6. A mistake in our site file is pointed out, and never turned into advice.
7. No inlet is recommended if it would be dry for more of the year than we allow.
8. A tide or swell that's too big for the depth is pointed out, and never turned into advice.

## Other rules that a user would notice
- An inlet "hides" the surge when the log shows less than `min_surge_percent` of the surge's height.
- A logged value with only some of its samples dry is wholly invalid, since it can't both leave them
  out and average the configured number.
- The rates of clogging are alternatives, such as seasons, and the fastest sets the interval.
- For the dry share, the trough and the inlet's height are each rounded to a micrometre, and a trough
  that's exactly at the inlet isn't dry.
- An inlet whose lag can't be measured fails the lag limit. That's when either of its trials has
  fewer than ten six-minute spans with the inlet under water, or the well passes less than half of
  the tide.
- An inlet's life ends at its first fault, even if more growth would cure it. That can happen to the
  lag of an inlet that's often dry.
- Of two inlets with the same ripple, to 0.1 mm, the wider is recommended.
- The lag is rounded to a second and the surge down to a percent before they meet their limits, so
  the table shows the very numbers that were judged.
- The inlet counts as one point, at `inlet_height_m`. A sample is invalid if the surface, swell
  included, is below that point at that instant. The well then drains no lower than the inlet.
- A logged value counts toward the surge only if it would be valid without the surge too, and starts
  within about one logging interval of the surge's end.
- The errors and the count of invalid values are from time 0 alone, even if that's at neaps.
- A site whose tide, swell and surge could add up to more than the top of the well is refused.
- Only the first mistake is reported. A tide that's too big for the depth comes after the site file's
  other mistakes, and then a swell that is. A wrong `--inlet` or `--clogging` for the site comes last.
- A record has whole intervals only. Its time 0 is the tides' time 0, whatever `--age` is.
- The well runs for an hour before time 0, so a shut inlet holds the tide of that earlier time.
