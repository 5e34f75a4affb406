# tidewell

tidewell helps the keepers of a tide gauge to choose the size of its inlet, and to decide how often
to clean it.

Many tide gauges measure the sea inside a **stilling well**, which is an upright pipe that stands in
the water. The sea gets in only through a small hole near the bottom, the **inlet**. Little water can
pass through it during one wave, so the level inside stays calm while it follows the tide. A logger
samples that level and records averages of it.

The inlet's size is a compromise. A wide one lets the swell in, which leaves a ripple on the level. A
narrow one makes the well lag behind the tide, and can hide a sudden surge, such as a tsunami. Marine
growth also narrows an inlet month by month, until divers clean it.

tidewell simulates the well in your own tides, swell and current. It recommends the smoothest inlet
that still shows a test surge and keeps up with the tide from one cleaning to the next. **The model
hasn't been checked against a real well.**

## Getting started
From the project's folder, build the program with `stet build`, which writes `tmp/main`. Then compare
the inlets of the example site:

    tmp/main compare examples/wharf.json

After a few seconds, it prints:

    An inlet must show 80% of the surge and lag at most 120 s, for 30 days of the fastest clogging.
    These figures are for clean inlets.

    inlet   ripple  tidal lag  surge shown  mean error  rms error   good for  verdict
    10 mm   2.5 mm      197 s          75%     -6.8 mm    21.3 mm      never  hides the surge
    15 mm   5.6 mm       88 s          89%     -6.9 mm    13.5 mm    20 days  clogs too soon
    20 mm  10.0 mm       49 s          95%     -7.0 mm    11.1 mm    67 days  RECOMMENDED
    25 mm  15.6 mm       31 s          98%     -7.0 mm    10.1 mm   114 days  acceptable
    30 mm  22.3 mm       22 s          99%     -7.0 mm     9.6 mm   161 days  acceptable
    40 mm  39.0 mm       12 s          99%     -7.1 mm     9.2 mm   255 days  acceptable
    60 mm  80.9 mm        5 s         100%     -7.4 mm     9.3 mm  365+ days  acceptable

    The inlet was above water for 21 of 250 logged values, which are invalid and left out.
    Over a year the inlet is dry for 3% of the time, and the limit is 5%.
    Past 30 days, an acceptable inlet's life is an estimate, which can be too long.
    To have it tried on every day, list that inlet alone.

    Fit the 20 mm inlet, and clean it every 67 days.
    At each rate of clogging, it's good for:
      cool season  0.8 mm a month  135 days
      warm season  1.6 mm a month   67 days

To describe your own site, edit a copy of [examples/wharf.json](examples/wharf.json), or of
[examples/seasons.json](examples/seasons.json) if its sea changes through the year.
[The site file](#the-site-file) lists the fields.

There are three other commands. `explain` shows what each cause does to one inlet, `record` prints
the logger's record as CSV, and `plan` lists the dates for a year's cleanings.

    tmp/main explain examples/wharf.json --inlet 20
    tmp/main record examples/wharf.json --inlet 20 --days 7
    tmp/main plan examples/seasons.json --inlet 25 --cleaned 2027-06-01

`explain` and `record` use the site's own swell and its fastest rate of clogging, or a season's with
`--season NAME`. They also take `--clogging NAME` for another rate, and `--age DAYS` since the last
cleaning. The exit code is 1 if no inlet is recommended or there's no plan, 2 for bad input, and 3
if the output couldn't be written.

## Reading a comparison
Each row is one inlet, with its figures when it's clean. An inlet's *opening* is the diameter that
growth has left it. An opening has a *fault* if it hides the surge, which means that the log shows
less than `min_surge_percent` of it, or if its lag is over `max_lag_s` or can't be measured.

- **Ripple** is the root mean square of the swell left in the well at high water, before averaging.
  It's the long-run figure, so it includes the slow rise and fall that several swells cause together.
- **Tidal lag** is how far the well runs behind the tide. Swell chokes an inlet, and adds a lot to it.
  It's the worse of two trials: one from time 0, and one of 25 hours at the year's strongest tides.
  Each has the swell's timing averaged out.
- **Surge shown** is how much of the test surge's height reaches the log. The surge comes at high
  water, at the worst moment that's found in the swell, and at the worst in the logger's interval.
- **The errors** are the valid logged values less the true tide. Suction makes the mean negative.
- **Good for** is the last day before the inlet breaks a limit on surge or lag, at the fastest rate
  of clogging. That's also the proposed cleaning interval, with no margin added. Every day is tried
  for the recommended inlet, and every day up to `min_cleaning_days` for the others. Past that, they
  and the slower rates are searched by halves, and then day by day if they'd outlast an opening
  that's known to fail. To have another inlet tried on every day, list it alone.

The smoothest inlet that's good for at least `min_cleaning_days` is recommended.

With seasons, every opening is tried in the site's own swell and in each season's, and the ripple,
the surge and the lag are the worst of those. One that can't be measured is the worst of all. The
errors and the invalid values are those of the site's own swell.

### An inlet that's out of the water
A sample that's taken while the inlet is above water is invalid, and so is the logged value that it's
part of. Invalid values are left out of every figure.

`compare` also gives the **dry share**: how much of a year the inlet is out of the water. The true tide
is taken every six minutes for 365 days from time 0, which is the start of 1 January. A moment is dry
when that tide, less half the height of every swell in its season, is below the inlet. The percentage
is rounded up. If it's over `max_dry_percent`, `compare` and `plan` give no advice, though `explain`
and `record` work as usual. For example, these commands raise the wharf's inlet to the mean sea level:

    sed 's/"inlet_height_m": 1.9/"inlet_height_m": 3.0/' examples/wharf.json > tmp/high.json
    tmp/main compare tmp/high.json

The second prints:

    Over a year the inlet is dry for 75% of the time, and the limit is 5%.
    No inlet is recommended. Set it lower, or raise limits.max_dry_percent.

The limit is on the whole year. **One season can be much drier than that,** even the one that brings
surges, so look at its invalid values with `explain --season NAME`.

### Several swells
Swells drift in and out of step, and the well feels more than their beats. If one period is about a
multiple of another, or one frequency is about the sum of two others, the inlet's choking and the
well's mean level change over minutes, hours or years. So the trials meet the swell at other times
too, chosen to cover the strongest of those patterns that repeat within a century:

| Figure | What it's taken from |
|-|-|
| Ripple | 64 runs together |
| Tidal lag | As many runs of each trial as it takes to cancel the patterns, up to 30 |
| Surge shown | The worst time that a search finds in 32 to 1,024 tries. Patterns that are too weak to change it by about a point aren't searched |

The same swell at another time should then give the same figures, within 2 points of surge, 10 s of
lag and 5% of ripple. That's the aim of those counts, and not a guarantee. It's likeliest to be missed
when many strong patterns are slow at once, the tide is small beside the swell, or the inlet is often
dry. A pattern that takes over a century isn't covered.

**Warning: periods in an exact simple ratio keep their given phases.** Swells of 14 s and 7 s never
drift, so the figures and the advice hang on their `phase_deg`, and can be far better than in a real
sea. The same goes for equal periods, and for a frequency that's exactly the sum of two others. Unless
you know that they're locked together, write 7.01 for 7.

## A calendar of cleanings
`plan` starts from a clean inlet on the `--cleaned` date, from 2000 to 2199, and lists cleanings until
one is at least 365 days on. `--spare DAYS`, from 0 (the default) to 365, allows for a late boat.

    tmp/main plan examples/seasons.json --inlet 25 --cleaned 2027-06-01 --spare 14

It prints:

    Cleanings of the 25 mm inlet, last cleaned on 2027-06-01:

    clean by       after  opening  if it's missed
    2027-10-17  138 days  17.6 mm  fails the lag limit on 2027-11-01 (cyclones)
    2027-12-22   66 days  18.8 mm  fails the lag limit on 2028-01-06 (cyclones)
    2028-02-19   59 days  18.7 mm  fails the lag limit on 2028-03-05 (cyclones)
    2028-07-11  143 days  13.5 mm  fails the lag limit on 2028-07-26 (trade winds)

- A date's opening has lost the growth of each earlier day since the cleaning, at that day's season's
  rate. The date is *sound* if that opening meets the limits on surge and lag in its season's swell.
  A site without seasons has one here, "all year", at its fastest rate.
- **Clean by** is the latest date, at most `max_cleaning_days` on, such that without that cleaning
  every day would be sound, from the last cleaning until the spare days after that date.
- **Opening** is the one just before that cleaning.
- **If it's missed** gives the first unsound day and its fault, which is the surge's if it has both.
  It says "longest interval" if the interval is `max_cleaning_days`.

If a cleaning has no such date, or one under `min_cleaning_days` on, there's no plan, and the earlier
cleanings aren't moved to make one. This inlet is too narrow for the cyclone season:

    tmp/main plan examples/seasons.json --inlet 15 --cleaned 2027-10-10

It prints:

    No plan: the 15 mm inlet hides the surge on 2027-11-01 (cyclones), too soon after a cleaning on 2027-10-10.

### Cleaning when the boat calls
With `--boat DAYS`, from 2 to 365, the boat called on the `--cleaned` date and calls again every DAYS
days. Each cleaning is moved to a call, and the next is worked out from the moved date.

    tmp/main plan examples/seasons.json --inlet 25 --cleaned 2027-06-01 --spare 14 --boat 7

It prints:

    Cleanings of the 25 mm inlet, last cleaned on 2027-06-01, with a boat every 7 days:

    clean by       after  opening  if it's missed
    2027-10-12  133 days  17.9 mm  fails the lag limit on 2027-11-01 (cyclones)
    2027-12-14   63 days  19.3 mm  fails the lag limit on 2028-01-04 (cyclones)
    2028-02-08   56 days  19.0 mm  fails the lag limit on 2028-02-26 (cyclones)
    2028-04-04   56 days  19.0 mm  fails the lag limit on 2028-04-22 (cyclones)
    2028-10-03  182 days  13.9 mm  fails the lag limit on 2028-10-24 (trade winds)

- **A cleaning only ever moves earlier,** to the last call on or before the date that it would have
  had. That date is already the latest that's safe and within `max_cleaning_days`, so the next call
  isn't taken even when it's closer. Above, 17 October moves to the 12th, since the 19th wouldn't
  leave 14 sound days to spare.
- "After" and "opening" are those of the moved date, and the list ends with the first moved date
  that's at least 365 days on. The last column says what it would have said before the move.
- If that call is under `min_cleaning_days` on, there's no plan.
- If no multiple of DAYS is from `min_cleaning_days` to `max_cleaning_days`, that's bad input.

## The site file
Heights are in metres above the seabed. A value in brackets is the default.

| Field | What it holds |
|-|-|
| `well` | `diameter_mm`, `top_m`, `inlet_height_m`, `discharge_coefficient` (0.6), and `drawdown_coefficient` (0.5), the share of a passing stream's v²/2g that's lost to suction |
| `inlets_mm` | The diameters to compare |
| `sea.mean_depth_m` | The mean level at the well |
| `sea.tides` | For each, `amplitude_m`, `period_h`, a `name` if you like, and `phase_deg` (0), by which its peak follows time 0 |
| `sea.swell` (none) | For each, `height_m` from trough to crest, `period_s` and `phase_deg` (0) |
| `sea.current` | `steady_m_s` (0), and `tidal_m_s` (0) on the fastest flood. The ebb runs the other way |
| `clogging` | For each season or coating, a `name`, and the `mm_per_month` (30 days) that growth adds all round the inlet's rim |
| `seasons` (none) | In any order, each with a `name`, the day that it `starts` ("11-01", but not "02-29"), the name of its `clogging` rate, and a `swell` (the site's own). Each runs until the next starts, round the new year. No two may share a name or a start |
| `logger` | Every `log_every_s`, it averages `samples_per_value` samples, `sample_every_s` apart. The value is timed at their middle |
| `surge` | The sea jumps by `height_m` for `duration_s`, and drops back |
| `limits` | `min_surge_percent` (80), `max_lag_s` (120), `min_cleaning_days` (30), `max_cleaning_days` (365), and `max_dry_percent` (5), a whole number from 0 to 100 |
| `trial_hours` (25) | How much tide, from time 0, the lag and the errors are measured over |

Every command refuses a sea that's too big for its depth: tides whose amplitudes add up to more than
`mean_depth_m`, which could fall below the seabed, or swells whose heights add up to more than 0.78
times it, which would break. A sum that's at its limit, to the micrometre, is accepted. Each season's
swell has to meet that limit too. A site is also refused if its tide, swell and surge could add up
to more than the top of the well, in any season.

The tidal current is proportional to the tide's rate of rise. It's `tidal_m_s` at the fastest rise
among the dry share's moments, and the ebb may be faster. A tide may hardly rise all year, at under
a tenth of the rate that its parts would reach if they all rose together. Then `tidal_m_s` is the
speed at that whole rate, and neither the flood nor the ebb passes it.

The level moves at Cd × (inlet ÷ well)² × √(2g × difference). The swell's pressure and speed at the
inlet follow linear wave theory at the mean depth, and it travels along the current. The model has
no inertia in the water column, no friction in a long intake pipe and no difference in density, and
hasn't been checked against a real well.

## How long it takes
These times are rough, and were measured on four cores.

| Job | Time |
|-|-|
| `explain`, or a week's `record`, for the wharf | Under a second |
| `compare` for the wharf | About 4 s |
| `compare` with `trial_hours` at 720 | About a minute |
| `compare` in a sea with one slow pattern | 7 to 15 s |
| `compare` in a sea with several strong slow patterns, or with twenty swells | Up to two or three minutes |
| `plan` for the example with seasons | About 4 s |
| `plan` with a year of spare days after daily cleanings | Up to several minutes |

A longer cleaning interval takes longer, since every day of it is tried. In `compare`, each season
that gives a swell adds about as much time again.

## What's proved, and what's tested
The proofs cover every run that ends without a panic. They show that the advice follows from the
surge, lag and ripple that the simulation's trials measure. **They don't show that the trials find the
sea's worst moment or its long-run figures.** That's only tested. To check the proofs, run
`stet prove`, and to run the tests, `stet test --scripts`.

### Proved
These hold for the advice of `compare`:
- The recommended inlet meets your limits on surge and lag on every whole day from one cleaning to
  the next. That's at the fastest rate of clogging, in the site's own swell and in each season's.
- Its cleaning interval is within your limits, and one day more would break one of them.
- An inlet is marked `RECOMMENDED` or `acceptable` just when it meets the limits on every whole day
  up to `min_cleaning_days`, at the fastest rate. Only the recommended size is marked `RECOMMENDED`.
- Nothing better is missed. If some inlet lasts that long and has a measured ripple in every swell,
  and the site isn't too dry, then an inlet is recommended. In no swell does it have more ripple than
  that one has in its roughest.
- An inlet is judged by its worst ripple, surge and lag, in the site's own swell or any season's.

These hold for the calendar of `plan`:
- From each cleaning until the spare days after the next, the uncleaned inlet meets your limits on
  surge and lag on every day, in that day's season.
- Each interval is within your limits, and the list ends with its first cleaning that's 365 days on
  or more.
- Each cleaning is as late as it can be. One day more, or with a boat one call more, would pass the
  longest interval or be unsafe. The day and the fault in its row are the first that would come.
- Unless the inlet is too dry, `plan` gives up only at a cleaning that no safe one can follow, within
  your limits and on the boat's calls. Earlier cleanings might still have made a plan.
- With a boat, every cleaning is on a day that it calls. Your limits rule a boat out just when no
  multiple of its days is within them.
- A date's season is the one that started most recently, round the new year.

These hold for the figures:
- The dry share is the percentage of the year's 87,600 moments that are found to be dry, rounded up.
  No inlet is recommended or given a plan if it's over `max_dry_percent`.
- The tidal lag is whichever of the two trials' lags is further from zero. If either trial can't
  measure one, the inlet fails the lag limit.
- The surge shown is the least that any of the trial's logs shows, at the time in the swell that the
  search chose, rounded down. A value counts only if it's valid both with the surge and without it.

These hold for the well and the logger:
- Each logged value is the mean of exactly the configured number of samples, to the nearest
  micrometre, and is invalid just when one of them is. In the record and the errors, those are the
  samples that the well gave at the logger's times. The lag trial doesn't use your logger, and always
  averages 360 samples a second apart.
- A sample is invalid just when the simulated surface is below the inlet. An invalid reading adds
  nothing to the sums behind the ripple, the lag and the errors.
- Given the level outside and how freely the inlet flows, a step moves the level toward the one
  outside, by the square-root law, and never past it.
- The well takes in nothing through a dry inlet, and never drains below the inlet.

No command simulates a site that has any of these mistakes:
- It has no inlet, no tide or no rate of clogging, or two rates have one name.
- An inlet is wider than the well, or isn't below its top.
- The sea could come over the top, or the tides or swells add up to more than the depth allows.
- Its list of seasons is empty, repeats a name or a start, names an unknown rate, or has a swell that
  would break or come over the top.

### Checked as the program runs
Each number's range is checked as the site file is read. Each step of the simulation checks that the
levels and the flow are within the bounds that its proof needs.

### Only tested
The proved rules rest on many of these.

| What is tested | What it's tested against |
|-|-|
| The sea's motion, the level outside the inlet, how freely the inlet flows, and the measuring of ripple and lag | Answers worked out by hand, and a plain model with tiny steps |
| The surge trial's two wells, and the times of their starts and samples | A plain model on wet and dry inlets, and the real log as the surge moves through an interval and through the swell |
| The choice of times in several swells, for the ripple, the lag and the surge | Every phase of drawn seas of two or three swells, which slip past each other in ten minutes to a year |
| The tidal current | The tide's rise at every moment of a year, for drawn tides |
| Finding the year's strongest tides | The worst day's lag in calm water, worked out by hand |
| Whether a moment of the year is dry | Shares worked out by hand, troughs at the inlet to the micrometre, and a year of the running sea |
| Whole plans, with leap days, spare days and boats | A plain walk through the calendar |

These are tested on examples:
- Each command looks up the right swell and rate for a season, and works without seasons or a boat.
- Growth narrows the inlet at the given rate.
- The logger's times, and the levels between two steps, are worked out correctly.
- Tide, swell and surge are added up to compare with the top of the well, and heights are compared to
  the micrometre.
- The site file and the options are read correctly, and mistakes are reported in a fixed order.
- The figures and the dates are put into the tables correctly.

### Neither proved nor tried in a run
- **The limits aren't tried between two whole days, or on every day at a slower rate.** The well then
  passes through the same range of openings, but a fault that lasts under a day at the fastest rate
  could be missed. The life at a slower rate would then be too long.
- **An inlet that isn't recommended may not be tried on every day past `min_cleaning_days`.** Its
  "good for" can be too long if a fault comes and goes, as the lag of an inlet that's often dry can.
  The table says so.
- **A plan covers only its own dates.** It doesn't try the days after its last cleaning, or the
  slightly wider openings that follow a cleaning that wasn't on its date. Run `plan` again from the
  day that the divers really came.
- **The surge isn't tried at every moment in the swell.** The very worst usually shows at most a point
  less than the trial's, and has been seen to show two less. So an inlet that's within two points of
  `min_surge_percent` may miss it at that moment.
- **The surge is tried only at the highest tide.** In calm water, a small one on a running tide can
  show 15 points less. One that comes while the inlet is dry isn't logged.
- **The lag is measured only in its two trials.** In a slight swell it can be a few percent longer at
  neaps, and that of an inlet that's often dry can change a lot from day to day.
