# Reviews
These are kept as they were written. Bugs 1 to 5 have since been fixed, and the questions settled.

## 2027-01-08, at 452c671
Two bugs, of which the first breaks the spec's main rule.

I tried broken and odd site files, the edges of `--boat`, `--spare` and the dates, a full disk, a
3,650-day record (65 s), and all four commands on 400 random sites made of extreme values. None of
those panicked or hung. I also wrote a separate model of the well. It agrees with a day's `record` to
0.1 mm on four sites, and I moved a surge through its swell and its tide.

### Bug 1: an inlet that hides the surge is recommended, when one swell's period is about twice another's
Take examples/wharf.json, with `inlet_height_m` 1.0 and:

    "swell": [{ "height_m": 1.0, "period_s": 15.9 }, { "height_m": 0.6, "period_s": 8 }]
    "logger": { "sample_every_s": 1, "samples_per_value": 60, "log_every_s": 60 }
    "surge": { "height_m": 0.3, "duration_s": 180 }

**What it did.** `compare` says that 20 mm shows 86%, and "Fit the 20 mm inlet, and clean it every 35
days." `explain --inlet 20 --age 35` says 80%. `plan --inlet 20 --cleaned 2027-06-01 --boat 7` cleans
it every 35 days.

**The right answer.** 20 mm "hides the surge", and has no plan (SPEC.md, and NOTES.md's rules 1, 5 and
9). At high water, at the worst moment in the swell, it shows 77% when clean and 65% on day 35, against
a limit of 80%. That moment isn't rare: on day 35, my model's log is under 80% for 898 of 1,272 starts
a second apart. README.md allowed for only "a few points less".

**To see it with the program alone,** give the 8 s swell a `phase_deg`. Each 45 degrees is the very
same swell 159 s later, so the figures shouldn't change:

| `phase_deg` | 0 | 45 | 90 | 135 | 180 | 225 | 270 | 315 |
|-|-|-|-|-|-|-|-|-|
| Surge shown by 20 mm, clean | 86% | 82% | 78% | 77% | 79% | 87% | 85% | 84% |
| On day 35 | 80% | 70% | 66% | 65% | 67% | 77% | 76% | 74% |

At 180, `compare` says that 20 mm hides the surge, and recommends 25 mm for 45 days. At 0 it called
that one good for 82. With swells of 1.0 m and 0.5 m, the recommended inlet's last day really shows 67%
at 14.1 s and 7 s, and 72% at 16.1 s and 8 s. With the example's own logger and surge, the figure was
up to 6 points too high, but I saw no wrong advice.

### Bug 2 (minor): the ripple is wrong when two swells beat slowly
Take examples/wharf.json, with `inlet_height_m` 1.0 and two 0.5 m swells of 18 s and 18.1 s, and run
`explain --inlet 20`. The clean inlet's ripple is 11.8 mm with the second's `phase_deg` at 90, and
17.3 mm at 270. Both are the same swell at different times, and its root mean square in the well is
15.0 mm by my model. With 12 s and 12.01 s it's 12.0 mm at 0 and 5.4 mm at 180, for a true 10.0 mm. I
saw no change in which inlet is recommended.

### For the owner to decide
These follow the rules as they're written, but could hurt a user.

1. **Should the surge be tried on a running tide?** In calm water, high water flatters an inlet. Take
   examples/wharf.json with `inlet_height_m` 1.0, no swell, only the 20 mm inlet and a 0.1 m surge. It's
   recommended for 127 days, when it's said to show 80%. In my model, 61 of 400 surges at random times
   in the first 25 hours then show less, down to 65%, with the inlet always wet. In the unchanged
   example on day 67, 39 of 500 show under 80% and some show nothing, but only around a dry inlet.
2. **Should the dry limit hold in each season?** Take examples/seasons.json with `inlet_height_m` 1.8,
   cyclones from "01-01" with a 2.0 m swell, and trade winds from "02-15". It's dry for 5% of the year,
   and 25 mm is recommended. But 3,948 of the 10,800 values of `record --inlet 25 --season cyclones
   --days 45` are invalid, in the very season that brings surges.
3. **Should a swell of exactly twice another's period get a warning?** Round numbers lock the two
   together, and the advice then hangs on a phase that keepers won't know. Take examples/wharf.json with
   `inlet_height_m` 1.0, inlets of 20, 25 and 30 mm, and swells of 1.0 m at 14 s and 0.5 m at 7 s. It
   gets 20 mm for 56 days, or 25 mm for 64 with the second's `phase_deg` at 180. The mean error is
   -77 mm, and with 7.1 s it's -12 mm.
4. **Should "No plan" say when `min_cleaning_days` is what's in the way?** Its default of 30 makes a
   four-weekly boat skip every other call. `plan examples/seasons.json --inlet 22 --cleaned 2027-10-01
   --boat 28` has no plan, and calls a fault 46 days after a cleaning "too soon". With a minimum of 28
   there is one.
5. **May a boat move a cleaning later?** That's NOTES.md's open question. The ticket asks for the closest
   call, and README.md's example takes one 5 days early over one 2 days late. I'd keep it so, since
   the later call breaks rule 9.

Two other gaps that README.md names did no harm. On two sites, the lag from each of 30 starting days
was at most 1 s over the figure given. On three often-dry sites, each acceptable inlet's life was the
same when it was listed alone. I didn't find a fault that comes and goes, so I couldn't try the gaps
that need one.

## 2027-01-08, second review, at ae9af13
Three more bugs, numbered on from the first review's. The code hasn't changed, so those two are still open.

I tried what that review didn't: seas of three to twenty swells, other ratios of periods, a six-minute
seiche, overtides, strong currents with swell, and a cyclone season that often dries the inlet. I
checked lags and surges against a model of my own. These showed nothing wrong:
- Each logged value and its validity, against a record of its single samples, for four loggers.
- A site file that's linked, piped in, cut short, doubled, or replaced during a run, or that has a
  repeated key or control characters in a name.
- 37 tides with 20 swells, 12 seasons, 50 inlets, 36,000 samples a value, and a 3,650-day interval. The
  slowest took 40 s.

Unless it says otherwise, each site below is examples/wharf.json with `inlet_height_m` 1.0.

### Bug 3: an inlet that hides the surge is recommended at other ratios of periods too
This is like bug 1, but README.md warns only of a period that's about twice another's. Here it's three times:

    "swell": [{ "height_m": 1.0, "period_s": 15.1 }, { "height_m": 0.6, "period_s": 5, "phase_deg": 90 }]
    "logger": { "sample_every_s": 1, "samples_per_value": 60, "log_every_s": 60 }
    "surge": { "height_m": 0.3, "duration_s": 180 }

**What it did.** `compare` says that 20 mm shows 88%, and "Fit the 20 mm inlet, and clean it every 33
days."

**The right answer.** 20 mm "hides the surge" (SPEC.md, and NOTES.md's rules 1 and 5). In my model it
shows as little as 77% when clean and 66% on day 33, when 1,466 of 2,000 surges at high water are under
80%. The program gives those same two figures, and that verdict, with `phase_deg` 234, which is the
very same swell 302 s apart.

With no `phase_deg`, the recommended inlet's last day is said to show 80% in two more seas. It really
shows 74% with periods of 15.9 s and 4 s, and 77% with 15.1 s and 10 s. Three swells (0.7 m at 15 s,
0.5 m at 10.1 s and 0.4 m at 6 s) give 20 mm from 72% to 79% on day 35, by the last one's phase.

### Bug 4: with three swells, the tidal lag can be out by minutes, either way
Keep the example's logger and surge, and give it:

    "swell": [{ "height_m": 0.5, "period_s": 15.3 }, { "height_m": 0.3, "period_s": 12.9 },
              { "height_m": 0.2, "period_s": 7.0, "phase_deg": 270 }]

**What it did.** `compare` gives 15 mm a lag of -41 s and 20 mm one of -80 s, as if the well ran ahead
of the tide, and says "Fit the 15 mm inlet, and clean it every 34 days." With `phase_deg` 90, which is
the very same swell 6.4 hours apart, it gives 210 s and 175 s. Even 60 mm then "fails the lag limit",
no inlet is recommended, and `plan --inlet 20` has no plan.

**The right answer.** Over a year, my model's lag is 84 s for a clean 15 mm, and 47 s for 20 mm. On day
34, 15 mm lags by 147 s, against a limit of 120 s, where the program says 22 s. So that advice breaks
rule 5, and does so too if the worst day's lag is what counts. By the year's lag, the advice should be
20 mm for about 69 days, as the program says when the third period is 6.9 s or 7.1 s.

My model agrees with the 175 s over the first 25 hours alone. A `trial_hours` of 2000 still gives 174 s.
README.md warns of a changing lag only in a slight swell or at an often dry inlet, and this is neither.

It's rare: in 380 random seas of two to six swells, moving the swell in time changed the lag by at most
15 s. Periods of 13.4, 11.2 and 6.1 s show it too. With 0.5 m at 16.1 s, 0.4 m at 14.4 s and 0.4 m at
7.6 s, a clean 20 mm gets from -260 s to 363 s.

### Bug 5 (minor): with an overtide, the flood doesn't reach `tidal_m_s`
Take no swell, a current with `steady_m_s` 0 and `tidal_m_s` 1.5, and:

    "tides": [{ "amplitude_m": 0.56, "period_h": 12.4206 },
              { "amplitude_m": 0.1, "period_h": 6.2103, "phase_deg": 90 }]

**What it did.** In `record --inlet 60 --days 30`, the worst error on a rising tide is -15.6 mm, which
is the suction of 0.78 m/s. It's the ebb that reaches 1.5 m/s. `explain` gives a mean error of -17.5 mm.

**The right answer.** README.md says that `tidal_m_s` is the speed "on the fastest flood". That's a
suction of 57.4 mm, and a mean error of about -64 mm. The example's own four tides do reach it.

### For the owner to decide
6. **Should `compare` refuse, or warn, when only the seasons have a swell?** If every season gives its
   own, it's natural to leave `sea.swell` out. Take examples/seasons.json, and move its `sea.swell` into
   "trade winds", so that every day's sea is unchanged. The advice goes from 25 mm for 73 days to 60 mm
   for 365, since every ripple is now "0.0 mm" and the widest wins the tie. That inlet has the most
   ripple of all: 80.5 mm in the trade winds and 169 mm in cyclones, against 15.5 mm for 25 mm in the
   trade winds. This follows the seasons ticket to the letter, but nothing in the output warns of it.
7. **Should every acceptable inlet be tried on every day?** Bug 4's sea has the fault that comes and goes
   that the first review couldn't find. Give it one rate of 4 mm a month, `max_lag_s` 125,
   `min_cleaning_days` 14 and inlets of 20 and 70 mm. The 70 mm is "acceptable" for 219 days, but for 51
   when it's listed alone, or in `plan`. The table does say that it's an estimate.

On question 1: in the example's swell, a running tide with a current of up to 2.5 m/s took only about a
point off the surge.
