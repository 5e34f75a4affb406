# Notes

## Open questions about the spec
- **When does an inlet "hide" the surge?** The spec gives no threshold. Here it's when the log shows
  less than a share of the surge's height, which the keepers set.
- **What of a logged value with only some of its samples dry?** It can't both leave them out and
  average the configured number, so the whole value is invalid.
- **Which of several "rates of clogging" sets the cleaning interval?** They're read as alternatives,
  such as seasons, and the fastest one sets it.

## Rules that must always hold
1. An inlet that hides the test surge is never recommended, however smooth its record.
2. Each logged value averages exactly the configured number of samples.
3. A reading taken while the inlet is above water is marked invalid, and no comparison uses it.
4. Water flows toward the level outside, by the square root of the difference, and never past it.
5. If we clean as often as proposed, the inlet still shows the surge and keeps up with the tide.
6. A mistake in our site file is pointed out, and never turned into advice.
