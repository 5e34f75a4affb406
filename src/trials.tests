import math { tau }
import ./helpers {
  at_every_phase, lagoon, metres_of, slipping_sea, wharf, wharf_in, with_inlet_at, with_swell,
}
import ./sea

// The expected figures here come from solving the square-root law by hand, for small inlets.

fn conductance(opening_mm: F64) -> F64 { 0.6 * (opening_mm / 300.0).powi(2) * 4.4287 }

// A 10 s swell in 3 m of water has a wave number of 0.1182, which sets its head at the inlet.
const swell_head = 0.25 * 1.0253 / 1.0635

fn in_10_s_swell() -> Setup { with_swell(lagoon(), 0.5, 10.0) }

fn is_within(found: F64, expected: F64, share: F64) -> Bool {
  (found - expected).abs() <= share * expected.abs()
}

fn lag_of(setup: Setup, opening_mm: F64) -> F64 {
  F64(lag_seconds(setup, opening_mm) else panic("there should be a lag"))
}

test "the ripple is the swell's flow, summed over half a wave" {
  opening_mm = each(15.0, 30.0)
  found = ripple(in_10_s_swell(), opening_mm) else panic("the inlet is wet")

  // The signed root of a cosine has a first harmonic of 1.1128.
  amplitude = 1.1128 * conductance(opening_mm) * swell_head.sqrt() / (tau / 10.0)
  expect is_within(F64(found.units) / 10_000.0, amplitude / 2.0.sqrt(), 0.03)
}

test "there's no ripple without a swell, or behind a shut inlet" {
  expect ripple(lagoon(), 30.0) == 0 and ripple(in_10_s_swell(), 0.0) == 0
}

test "in calm water, the lag comes from the head that drives the tide in" {
  // The head is (rise / conductance)², and a signed square has a first harmonic of 0.8488.
  fastest_rise = 0.5 * tau / 43_200.0
  expect is_within(lag_of(lagoon(), 5.0), 0.8488 * fastest_rise / conductance(5.0).powi(2), 0.02)
  expect lag_seconds(lagoon(), 30.0) == 0
}

test "a swell chokes the inlet, and so makes the tide late" {
  // The inverse root of a cosine averages 1.6693.
  expected = 2.0 * swell_head.sqrt() / (1.6693 * conductance(20.0))
  expect is_within(lag_of(in_10_s_swell(), 20.0), expected, 0.02)
}

test "a lopsided current isn't taken for a lag" {
  var setup = lagoon()
  setup.sea.current = sea.Current { steady_m_s: each(-0.5, 0.5), tidal_m_s: 1.0 }
  expect lag_seconds(setup, 60.0) == 0
}

test "hours above water don't count toward the lag or the error" {
  setup = with_inlet_at(lagoon(), 2.7501)
  expect lag_seconds(setup, 30.0) == 0

  // The tide is below the inlet at the start of each window from hour 4 to hour 8.
  errors = log_errors(setup, 30.0)
  expect errors.valid == 89 and errors.invalid == 41
  expect errors.root_mean_square_m() is some(error) and error < 1e-4
}

test "an inlet that's always dry has no figures" {
  setup = with_inlet_at(in_10_s_swell(), 5.0)
  expect ripple(setup, 30.0) is none and lag_seconds(setup, 30.0) is none
  expect log_errors(setup, 30.0).mean_m() is none
}

test "a well that's shut, or nearly, isn't said to have no lag" {
  expect lag_seconds(in_10_s_swell(), each(0.0, 0.1, 0.5, 1.0)) is none
}

test "a current makes the log read low" {
  var setup = lagoon()
  setup.sea.current = sea.Current { steady_m_s: 1.0 }
  expect log_errors(setup, 60.0).mean_m() is some(offset) and offset.is_near(-0.0255, 1e-4)
}

test "a well that's still settling has no ripple for that" {
  // The current draws the level down by 0.64 m, which takes this inlet over two hours.
  var setup = lagoon()
  setup.sea.current = sea.Current { steady_m_s: 5.0 }
  expect ripple(setup, 2.5) == 0
}

test "the ripple of the slowest swell is its whole root mean square" {
  // A wide inlet passes all of the 0.25 m.
  found = ripple(with_swell(lagoon(), 0.5, 600.0), 300.0) else panic("the inlet is wet")
  expect is_within(F64(found.units) / 10_000.0, 0.25 / 2.0.sqrt(), 0.005)
}

test "the troughs that uncover an inlet are left out of its ripple" {
  // Only the upper half of each wave is read. That has a mean of 2/π, and a mean square of 1/2.
  setup = with_inlet_at(with_swell(lagoon(), 0.5, 60.0), 3.5)
  still = Setup { ..setup, well: site.Well { ..setup.well, drawdown_coefficient: 0.0 } }
  found = ripple(still, 300.0) else panic("the crests cover the inlet")
  expect is_within(F64(found.units) / 10_000.0, 0.25 * (0.5 - (4.0 / tau).powi(2)).sqrt(), 0.01)
}

test "a lag is measured until the well passes only half of the tide" {
  // With the swell's choking, the well is a first-order filter, and passes the cosine of its lag.
  // By hand, that's 0.56 of the tide at 2 mm, and 0.44 at 1.7 mm.
  setup = Setup { ..with_swell(lagoon(), 2.0, 30.0), trial_hours: 48 }
  deep = with_inlet_at(setup, 0.0)
  expect is_within((lag_of(deep, 2.0) * tau / 43_200.0).cos(), 0.56, 0.05)
  expect lag_seconds(deep, 1.7) is none
}

// By hand, a calm well is (rise / conductance)² behind. Returns the lag that best fits that, on the
// worst day of a year.
fn worst_calm_lag(conditions: sea.Conditions, opening_mm: F64) -> F64 {
  var worst = 0.0
  for day in 0..365 {
    rises = List.filled_by(100, quarter_hour => {
      time = 86_400.0 * F64(day) + 900.0 * F64(quarter_hour)
      (conditions.tide_at(time + 0.5) - conditions.tide_at(time - 0.5)).abs()
    })

    worst = max(worst, rises.sum(rise => rise.powi(3)) / rises.sum(rise => rise.powi(2)))
  }

  worst / conductance(opening_mm).powi(2)
}

test "the lag is that of the year's worst day, whenever time 0 is" {
  // These are a twice-daily tide, a daily one and a mixed one, as amplitudes and periods.
  parts: List<(F64, F64)> = each(
    [(0.56, 12.4206), (0.3, 12.0)],
    [(0.4, 23.9345), (0.3, 25.8193)],
    [(0.4, 12.4206), (0.15, 12.0), (0.1, 12.6583), (0.25, 23.9345), (0.15, 25.8193)],
  )

  hours = 24.0 * each(0.0, 3.3, 7.4, 11.0, 100.0)
  var setup = Setup { ..lagoon(), trial_hours: 25 }
  setup.sea.tides = parts.map(((amplitude_m, period_h)) => sea.Tide {
    amplitude_m,
    period_h,
    phase_deg: -360.0 * hours / period_h % 360.0,
  })

  expect is_within(lag_of(setup, 5.0), worst_calm_lag(setup.sea, 5.0), 0.03)
}

// These two are the trials of a 25 mm opening.
fn first_trial_lag(setup: Setup) -> Int? {
  trial_lag_seconds(setup, RunningTide(setup.sea), setup.trial_hours, 25.0)
}

fn spring_trial_lag(setup: Setup) -> Int? {
  trial_lag_seconds(setup, RunningTide(setup.sea).at_springs(spring_hours), spring_hours, 25.0)
}

test "there's no lag if just one of the two trials can't measure it" {
  // The year's strongest tides don't cover this inlet for long enough, though the first day's do.
  high = with_inlet_at(wharf().in_own_swell(), 3.5)
  expect first_trial_lag(high) is not none
  expect spring_trial_lag(high) is none
  expect lag_seconds(high, 25.0) is none

  // This one is only covered at springs, and time 0 is at neaps.
  var neaps = with_inlet_at(lagoon(), 3.5)
  neaps.sea.tides.push(sea.Tide { amplitude_m: 0.3, period_h: 12.42, phase_deg: 180.0 })
  expect first_trial_lag(neaps) is none
  expect spring_trial_lag(neaps) is not none
  expect lag_seconds(neaps, 25.0) is none
}

fn ripple_of(setup: Setup, opening_mm: F64) -> F64 {
  F64((ripple(setup, opening_mm) else panic("the inlet is wet")).units) / 10.0
}

test "the ripple of two swells that beat slowly is their long-run one" {
  (long, short, long_run) = each((18.1, 18.0, 15.0), (12.01, 12.0, 10.0))
  setup = wharf_in([(0.5, short, 0.0), (0.5, long, each(0.0, 90.0, 180.0, 270.0))])
  expect is_within(ripple_of(setup, 20.0), long_run, 0.01)
}

// Returns the standard deviation of the level at high water, in millimetres, over every phase.
fn long_run_ripple(setup: Setup, opening_mm: F64) -> F64 {
  levels = at_every_phase(setup).flat_map(turned => {
    var gauge = Gauge(turned, opening_mm, :held_high)
    List.filled_by(3000, at => 1000.0 * metres_of(gauge.sample(0.618 * F64(at))))
  })

  mean = levels.sum() / F64(levels.size)
  (levels.sum(level => (level - mean).powi(2)) / F64(levels.size)).sqrt()
}

test "however slowly the swells slip past each other, the ripple is the long-run one" {
  setup = slipping_sea(each(0..16))
  opening_mm = each(12.0, 30.0)
  expect is_within(ripple_of(setup, opening_mm), long_run_ripple(setup, opening_mm), 0.05)
}

test "the lag in three swells has their timing averaged out" {
  setup = wharf_in([(0.5, 15.3, 0.0), (0.3, 12.9, 0.0), (0.2, 7.0, each(90.0, 270.0))])

  // These are a 15 mm inlet when it's clean, and on day 30.
  (opening_mm, averaged) = each((15.0, 85.0), (11.8, 137.0))
  expect lag_of(setup, opening_mm).is_near(averaged, 1.0)
}

// Averages the log of the lagoon's tide over every phase, and returns how late that peaks.
fn long_run_lag(setup: Setup, opening_mm: F64) -> F64 {
  logger = Logger { sample_every_s: 2, samples_per_value: 180, log_every_s: 360 }
  var in_step = 0.0, behind = 0.0
  for turned in at_every_phase(setup) {
    var gauge = Gauge.running(turned, opening_mm)
    for index in 0..120 {
      level = metres_of(gauge.log_value(logger, index))
      angle = tau * logger.value_time(index) / 43_200.0
      in_step += level * angle.cos()
      behind += level * angle.sin()
    }
  }

  behind.atan2(in_step) * 43_200.0 / tau
}

test "however slowly the swells slip past each other, the lag is the long-run one" {
  set_time_limit(120s)
  setup = slipping_sea(each(0..16))
  expect lag_of(setup, 14.0).is_near(long_run_lag(setup, 14.0), 10.0)
}
