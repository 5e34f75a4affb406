// Trials of one opening in one swell: its ripple, its lag and its log's error.
import ./fit { Errors, Fit }
import ./gauge { Gauge }
import ./logger { Logger }
import ./sea { RunningTide }
import ./site { Setup }
import ./timing { Patterns }

pub type Millimetres = Decimal(1)

// These two trials read the well in their own ways, so that the site's logger can't hide a ripple
// between its samples, or pass one off as a lag.
const ripple_samples_per_second = 10
const lag_logger = Logger { sample_every_s: 1, samples_per_value: 360, log_every_s: 360 }

// In several swells, the ripple is taken over this many runs, at different times in the swell.
const ripple_runs = 64

// This is a lunar day, which has a whole cycle of both the daily and the twice-daily tides.
const spring_hours = 25

// A pattern in the swell can pass for a lag unless it's much quicker than the tide, which turns by
// about a quarter in this time. Each run takes as long as a whole trial, so there's a limit on
// them.
const lag_pattern_seconds = 3.0 * 3600.0
const most_lag_runs = 30

// A well that passes less of the tide than this has no lag worth the name.
const least_tide_gain = 0.5

// Returns the root mean square of the swell that's left in the well at high water, in the long run,
// or none if the inlet is dry even then.
pub fn ripple(setup: Setup, opening_mm: F64) -> Millimetres? {
  var seconds = 1800.0
  for swell in setup.sea.swell { seconds = max(seconds, 30.0 * swell.period_s) }
  count = (seconds.to_int() else panic("a swell's period is finite")) * ripple_samples_per_second

  // A parabola takes out any slow settling of a narrow inlet, which is the same in every run.
  var fit = Fit()
  for later in Patterns(setup.sea.swell, seconds).long_run_times(ripple_runs) {
    var gauge = Gauge(setup.with_swell_later(later), opening_mm, :held_high)
    for at in 0..count {
      progress = F64(at) / F64(count)
      fit.add(gauge.sample(progress * seconds), progress, progress * progress)
    }
  }

  residual_m = (try fit.solve()).residual_m
  Millimetres.from_float(residual_m * 1000.0, :half_even) else panic("a ripple fits in the well")
}

// Returns how many seconds the well runs behind the tide, or none if it's too often dry to tell or
// hardly follows the tide at all. In calm water the lag grows with the tide's range, so this is the
// worse of the site's own trial and one at the year's strongest tides.
pub fn lag_seconds(setup: Setup, opening_mm: F64) -> Int? {
  // There's a lag just when both trials measure one, and it's the larger of theirs.
  spec own = RunningTide(setup.sea)
  claim match (
    trial_lag_seconds(setup, own, setup.trial_hours, opening_mm),
    trial_lag_seconds(setup, own.at_springs(spring_hours), spring_hours, opening_mm),
  ) {
    (some(first), some(second)) => result is some(lag)
      and (lag == first or lag == second)
      and lag.abs() == max(first.abs(), second.abs())
    else => result is none
  }

  tide = RunningTide(setup.sea)
  springs = tide.at_springs(spring_hours)
  in_trial = try trial_lag_seconds(setup, tide, setup.trial_hours, opening_mm)
  at_springs = try trial_lag_seconds(setup, springs, spring_hours, opening_mm)
  if at_springs.abs() > in_trial.abs() { at_springs } else { in_trial }
}

// A late copy of the tide is a mix of the tide and its rate of rise, so this fits the record to
// those two. It takes the current's suction as part of the tide. Otherwise a flood that's stronger
// than the ebb would pass for a lag, and a stronger ebb would hide one.
//
// Several swells can raise and lower the well's mean level over hours, so the same tide is run at
// enough times in the swell to cancel that.
fn trial_lag_seconds(setup: Setup, tide: RunningTide, hours: Int, opening_mm: F64) -> Int? {
  (mouth, mode) = (gauge.mouth(setup), sea.TideMode.running(tide))
  swell_times = Patterns(setup.sea.swell, lag_pattern_seconds).fewest_even_times(most_lag_runs)
  var fit = Fit()
  for later in swell_times {
    var gauge = Gauge(setup.with_swell_later(later), opening_mm, mode)
    for index in 0..lag_logger.values_in(hours * 3600) {
      time = lag_logger.value_time(index)
      rise = tide.head_at(mouth, time + 0.5) - tide.head_at(mouth, time - 0.5)
      fit.add(gauge.log_value(lag_logger, index), tide.head_at(mouth, time), rise)
    }
  }

  solution = try fit.solve(runs: swell_times.size)
  frequency = solution.spread_ratio
  (in_step, behind) = (solution.per_a, -solution.per_b * frequency)
  if in_step.hypot(behind) < least_tide_gain { return none }
  (behind.atan2(in_step) / frequency).round().to_int() else panic("a solved fit has a frequency")
}

// Compares each value of the site's own logger with the true tide.
pub fn log_errors(setup: Setup, opening_mm: F64) -> Errors {
  var gauge = Gauge.running(setup, opening_mm), errors = Errors()
  for index in 0..setup.logger.values_in(setup.trial_hours * 3600) {
    errors.add(
      gauge.log_value(setup.logger, index),
      setup.sea.tide_at(setup.logger.value_time(index)),
    )
  }

  errors
}
