# Reviews

## 2027-01-08, at 452c671
Two bugs, of which the first breaks the spec's main rule.

I tried broken and odd site files, the edges of `--boat`, `--spare` and the dates, a full disk, a
3,650-day record (65 s), and all four commands on 400 random sites made of extreme values. None of
those panicked or hung. I also wrote a separate model of the well. It agrees with a day's `record` to
0.1 mm on four sites, and I moved a surge through its swell and its tide.

### Bug 1: an inlet that hides the surge is recommended, when one swell's period is about twice another's
Take examples/wharf.json, with `inlet_height_m` 1.0 and:

    "swell": [{ "height_m": 1.0, "period_s": 15.9 }, { "height_m": 0.6, "period_s": 8 }]
    "logger": { "sample_every_s": 1, "samples_per_value": 60, "log_every_s": 60 }
    "surge": { "height_m": 0.3, "duration_s": 180 }

**What it did.** `compare` says that 20 mm shows 86%, and "Fit the 20 mm inlet, and clean it every 35
days." `explain --inlet 20 --age 35` says 80%. `plan --inlet 20 --cleaned 2027-06-01 --boat 7` cleans
it every 35 days.

**The right answer.** 20 mm "hides the surge", and has no plan (SPEC.md, and NOTES.md's rules 1, 5 and
9). At high water, at the worst moment in the swell, it shows 77% when clean and 65% on day 35, against
a limit of 80%. That moment isn't rare: on day 35, my model's log is under 80% for 898 of 1,272 starts
a second apart. README.md allowed for only "a few points less".

**To see it with the program alone,** give the 8 s swell a `phase_deg`. Each 45 degrees is the very
same swell 159 s later, so the figures shouldn't change:

| `phase_deg` | 0 | 45 | 90 | 135 | 180 | 225 | 270 | 315 |
|-|-|-|-|-|-|-|-|-|
| Surge shown by 20 mm, clean | 86% | 82% | 78% | 77% | 79% | 87% | 85% | 84% |
| On day 35 | 80% | 70% | 66% | 65% | 67% | 77% | 76% | 74% |

At 180, `compare` says that 20 mm hides the surge, and recommends 25 mm for 45 days. At 0 it called
that one good for 82. With swells of 1.0 m and 0.5 m, the recommended inlet's last day really shows 67%
at 14.1 s and 7 s, and 72% at 16.1 s and 8 s. With the example's own logger and surge, the figure was
up to 6 points too high, but I saw no wrong advice.

### Bug 2 (minor): the ripple is wrong when two swells beat slowly
Take examples/wharf.json, with `inlet_height_m` 1.0 and two 0.5 m swells of 18 s and 18.1 s, and run
`explain --inlet 20`. The clean inlet's ripple is 11.8 mm with the second's `phase_deg` at 90, and
17.3 mm at 270. Both are the same swell at different times, and its root mean square in the well is
15.0 mm by my model. With 12 s and 12.01 s it's 12.0 mm at 0 and 5.4 mm at 180, for a true 10.0 mm. I
saw no change in which inlet is recommended.

### For the owner to decide
These follow the rules as they're written, but could hurt a user.

1. **Should the surge be tried on a running tide?** In calm water, high water flatters an inlet. Take
   examples/wharf.json with `inlet_height_m` 1.0, no swell, only the 20 mm inlet and a 0.1 m surge. It's
   recommended for 127 days, when it's said to show 80%. In my model, 61 of 400 surges at random times
   in the first 25 hours then show less, down to 65%, with the inlet always wet. In the unchanged
   example on day 67, 39 of 500 show under 80% and some show nothing, but only around a dry inlet.
2. **Should the dry limit hold in each season?** Take examples/seasons.json with `inlet_height_m` 1.8,
   cyclones from "01-01" with a 2.0 m swell, and trade winds from "02-15". It's dry for 5% of the year,
   and 25 mm is recommended. But 3,948 of the 10,800 values of `record --inlet 25 --season cyclones
   --days 45` are invalid, in the very season that brings surges.
3. **Should a swell of exactly twice another's period get a warning?** Round numbers lock the two
   together, and the advice then hangs on a phase that keepers won't know. Take examples/wharf.json with
   `inlet_height_m` 1.0, inlets of 20, 25 and 30 mm, and swells of 1.0 m at 14 s and 0.5 m at 7 s. It
   gets 20 mm for 56 days, or 25 mm for 64 with the second's `phase_deg` at 180. The mean error is
   -77 mm, and with 7.1 s it's -12 mm.
4. **Should "No plan" say when `min_cleaning_days` is what's in the way?** Its default of 30 makes a
   four-weekly boat skip every other call. `plan examples/seasons.json --inlet 22 --cleaned 2027-10-01
   --boat 28` has no plan, and calls a fault 46 days after a cleaning "too soon". With a minimum of 28
   there is one.
5. **May a boat move a cleaning later?** That's NOTES.md's open question. The ticket asks for the closest
   call, and README.md's example takes one 5 days early over one 2 days late. I'd keep it so, since
   the later call breaks rule 9.

Two other gaps that README.md names did no harm. On two sites, the lag from each of 30 starting days
was at most 1 s over the figure given. On three often-dry sites, each acceptable inlet's life was the
same when it was listed alone. I didn't find a fault that comes and goes, so I couldn't try the gaps
that need one.
