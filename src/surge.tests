import ./helpers {
  at_every_phase, lagoon, metres_of, slipping_sea, wharf, wharf_in, with_brief_surge, with_inlet_at,
  with_swell,
}
import ./logger { Seconds }
import ./sea

const every_second = Logger { sample_every_s: 1, samples_per_value: 1, log_every_s: 1 }

fn calm(logger: Logger, duration_s: Int) -> Setup {
  Setup { ..lagoon(), logger, surge: site.Surge { height_m: 0.5, duration_s } }
}

fn percent_filled(opening_mm: F64, seconds: F64) -> F64 {
  conductance = 0.6 * (opening_mm / 300.0).powi(2) * 4.4287
  root = max(0.5.sqrt() - conductance * seconds / 2.0, 0.0)
  (100.0 * (1.0 - root * root / 0.5)).floor()
}

test "in calm water, the well fills along Torricelli's parabola" {
  opening_mm = each(4.0, 6.0, 8.0, 12.0)
  shown = F64(percent_shown(calm(every_second, 600), opening_mm))

  // The surge's last moments can be lost to a step and to the gap between samples.
  expect percent_filled(opening_mm, 598.0) <= shown <= percent_filled(opening_mm, 600.0)
}

test "a shut inlet shows none of the surge, and so does a dry one" {
  expect percent_shown(wharf().in_own_swell(), 0.0) == 0
  expect percent_shown(with_inlet_at(wharf().in_own_swell(), 4.1), 60.0) == 0
}

test "a surge that can come and go between two windows is hidden, whatever the inlet" {
  hourly = Logger { sample_every_s: 1, samples_per_value: 60, log_every_s: 3600 }
  sparse = Logger { sample_every_s: 900, samples_per_value: 1, log_every_s: 900 }
  expect percent_shown(calm(each(hourly, sparse), 890), 300.0) == 0
  expect percent_shown(calm(sparse, 910), 300.0) == 100
}

test "a surge that's split between two windows is averaged down in both" {
  // Half of 184 s is 25.6% of a window.
  (sample_every_s, samples_per_value): (logger.Seconds, Int) = each((1, 360), (0.25, 1440))
  continuous = Logger { sample_every_s, samples_per_value, log_every_s: 360 }
  expect percent_shown(calm(continuous, 184), 300.0) == 25
}

test "a swell hides more of the surge, and isn't itself taken for one" {
  setup = calm(every_second, 600)
  expect percent_shown(with_swell(setup, 2.0, 12.0), 8.0) < percent_shown(setup, 8.0) - 20
  expect percent_shown(with_swell(setup, 2.0, 12.0), 200.0) == 100
}

test "a narrower opening never shows more" {
  setup = wharf().in_own_swell()
  var shown = 0
  for half_mm in 0..60 {
    wider = percent_shown(setup, F64(half_mm) / 2.0)
    expect shown <= wider <= 100
    shown = wider
  }

  expect shown >= 99
}

test "a value that's invalid in either well is no part of the rise" {
  plain: List<Reading> = [:invalid, :valid(100), :valid(100), :invalid]
  surged: List<Reading> = [:valid(900), :valid(130), :invalid, :invalid]
  expect highest_rise(plain, surged, 0, 1) == 30
  expect highest_rise(plain, surged, 0, 2) == 0
}

test "a surge that covers an inlet in the troughs isn't measured from the invalid values" {
  // Every window of the plain well has a dry sample, and the surge's windows have none.
  expect percent_shown(with_inlet_at(wharf().in_own_swell(), 3.6), each(10.0, 300.0)) == 0
}

const every_five_minutes = Logger { sample_every_s: 300, samples_per_value: 1, log_every_s: 300 }

test "the surge comes at the worst moment between two samples" {
  expect percent_shown(calm(every_five_minutes, 295), 300.0) == 0
  expect percent_shown(Setup { ..wharf().in_own_swell(), logger: every_five_minutes }, 10.0) == 81
}

// Returns the highest rise in the real log of a surge that starts at this time, in metres.
fn logged_rise(setup: Setup, opening_mm: F64, from: F64) -> F64 {
  until = from + F64(setup.surge.duration_s)
  var plain = Gauge(setup, opening_mm, :held_high), surged = Gauge(setup, opening_mm, :held_high)
  surged.set_pulse(gauge.Pulse { from, until, height_m: setup.surge.metres() })
  var highest = 0.0
  for index in 0..setup.logger.values_in(3000) {
    low = metres_of(plain.log_value(setup.logger, index))
    highest = max(highest, metres_of(surged.log_value(setup.logger, index)) - low)
  }

  highest
}

// The trial moves the logger's timing about one surge. This moves the surge instead, as the sea
// would, and reads the log that `record` prints.
test "whenever the surge comes, the log shows what was promised, and at some time no more" {
  bursts = Logger { sample_every_s: 20, samples_per_value: 3, log_every_s: 300 }
  setup = calm(each(every_five_minutes, bursts), 400)
  opening_mm = each(7.0, 12.0)
  rises = List.filled_by(150, at => logged_rise(setup, opening_mm, 600.0 + 2.0 * F64(at)))
  worst_percent = 100.0 * (rises.min() else panic("there are rises")) / 0.5

  // The trial rounds down, and the two sets of times differ by up to a second.
  shown = F64(percent_shown(setup, opening_mm))
  expect shown - 0.3 <= worst_percent < shown + 1.3
}

// A logger's settings in ticks, which are the times at which the trial lets a sample fall.
data Ticks { seconds: F64, per_sample: Int, per_interval: Int }

// Reads each possible log by itself, for some intervals past the surge, and adds up each window
// afresh.
fn plain_percent_from(
  start: F64,
  setup: Setup,
  opening_mm: F64,
  ticks: Ticks,
  intervals_after: Int,
) -> Int {
  width = setup.logger.samples_per_value
  from = start + (F64(width * ticks.per_sample) * ticks.seconds + 1.0)
  until = from + F64(setup.surge.duration_s)
  var plain = Gauge(setup, opening_mm, :held_high), surged = Gauge(setup, opening_mm, :held_high)
  surged.set_pulse(gauge.Pulse { from, until, height_m: setup.surge.metres() })
  var end = 0
  while start + F64(end) * ticks.seconds < until { end += ticks.per_sample }
  end += ticks.per_sample + intervals_after * ticks.per_interval
  pairs = List.filled_by(end + width * ticks.per_sample, tick => {
    time = start + F64(tick) * ticks.seconds
    (plain.sample(time), surged.sample(time))
  })

  var worst = Int.max_value()
  for offset in 0..ticks.per_interval {
    var best = 0
    for first in offset..end by ticks.per_interval {
      var valid = 0, total_low = 0, total_high = 0
      for at in 0..width {
        (:valid(low), :valid(high)) = pairs[first + at * ticks.per_sample] else continue
        valid += 1
        total_low += low
        total_high += high
      }

      if valid < width { continue }
      best = max(best, (total_high + width / 2) / width - (total_low + width / 2) / width)
    }

    worst = min(worst, best)
  }

  worst / 5000  // A hundredth of the surge is 5000 micrometres.
}

fn plain_percent(setup: Setup, opening_mm: F64, ticks: Ticks, intervals_after: Int) -> Int {
  times_in_wave(setup)
      .map(start => plain_percent_from(start, setup, opening_mm, ticks, intervals_after))
      .min()
    else panic("a trial has a start")
}

test "the trial agrees with a plain model, whether the inlet is wet, dry or both" {
  (sample_every_s, samples_per_value, log_every_s, ticks): (Seconds, Int, Seconds, Ticks) = each(
    (0.5, 8, 20, Ticks { seconds: 0.5, per_sample: 1, per_interval: 40 }),
    (1, 30, 30, Ticks { seconds: 1.0, per_sample: 1, per_interval: 30 }),
    (1.5, 3, 15, Ticks { seconds: 0.75, per_sample: 2, per_interval: 20 }),
    (8, 2, 24, Ticks { seconds: 1.0, per_sample: 8, per_interval: 24 }),
    (50, 1, 50, Ticks { seconds: 1.0, per_sample: 50, per_interval: 50 }),
  )

  // At high water the surface swings from 3.2 m to 3.8 m, and the surge adds 0.5 m.
  logger = Logger { sample_every_s, samples_per_value, log_every_s }
  swelling = with_swell(calm(logger, each(20, 110)), 0.6, 11.0)
  inlet_height_m = each(1.9, 3.22, 3.5, 3.9)
  setup = with_inlet_at(swelling, inlet_height_m)
  for opening_mm in [8.0, 25.0, 300.0] {
    shown = percent_shown(setup, opening_mm)
    expect shown == plain_percent(setup, opening_mm, ticks, 1)

    // Looking for longer finds more only where invalid values hid the peak.
    with_tail = plain_percent(setup, opening_mm, ticks, 30)
    expect if inlet_height_m < 3.2 { shown == with_tail } else { shown <= with_tail }
  }
}

test "the site's own well and surge set how fast it fills" {
  (diameter_mm, discharge_coefficient, height_m): (site.Diameter, F64, site.SurgeHeight) =
    each((500, 0.6, 0.5), (300, 0.3, 0.5), (300, 0.6, 1.5))
  var setup = calm(every_second, 600)
  setup.well = site.Well { ..setup.well, diameter_mm, discharge_coefficient }
  setup.surge.height_m = height_m

  // The root of the share that's still to fill falls steadily from 1.
  ratio = 700.0 / F64(diameter_mm.units)
  fall = discharge_coefficient * ratio * ratio * 4.4287 / (F64(height_m.units) / 1000.0).sqrt()
  filled = 100.0 * (1.0 - (1.0 - fall * 600.0 / 2.0).powi(2))
  expect filled - 1.2 <= F64(percent_shown(setup, 7.0)) <= filled
}

// Returns the least percentage that the real log shows of any surge in three hours. Each comes by
// itself, and starts about a fortieth of its duration after the one before.
fn least_logged_percent(setup: Setup, opening_mm: F64) -> F64 {
  logger = setup.logger
  var gauge = Gauge(setup, opening_mm, :held_high), next = 0, least = F64.infinity()
  for at in 0..40 * 3 * 3600 / setup.surge.duration_s {
    from = 1.0 + F64(at * setup.surge.duration_s) / 40.618
    until = from + F64(setup.surge.duration_s)
    while logger.sample_time(next + 1, 0) < from {
      _ = gauge.log_value(logger, next)
      next += 1
    }

    var plain = copy gauge, surged = copy gauge, index = next, highest = 0.0
    surged.set_pulse(gauge.Pulse { from, until, height_m: setup.surge.metres() })
    while logger.sample_time(index - 1, 0) < until {
      low = metres_of(plain.log_value(logger, index))
      highest = max(highest, metres_of(surged.log_value(logger, index)) - low)
      index += 1
    }

    least = min(least, highest)
  }

  100.0 * least / setup.surge.metres()
}

test "wherever in the swell the surge comes, the log shows about what was promised" {
  // These are one swell, slow or quick, two that beat, quickly or slowly, and mixtures.
  periods: List<F64> =
    each([12.0], [300.0], [14.0, 14.5], [13.3, 13.4], [11.0, 170.0], [12.0, 13.0, 14.0])
  (samples_per_value, log_every_s, duration_s, opening_mm): (Int, Seconds, Int, F64) =
    each((1, 1, 15, 50.0), (15, 15, 60, 25.0), (181, 360, 600, 13.0))
  var setup = calm(Logger { sample_every_s: 1, samples_per_value, log_every_s }, duration_s)
  setup.sea.swell = periods.map(period_s => sea.Swell { height_m: 0.6, period_s })
  setup.sea.swell[0].phase_deg = each(0.0, 110.0, 250.0)

  // The trial rounds down, and neither it nor this model can try every moment.
  shown = F64(percent_shown(setup, opening_mm))
  expect shown - 2.0 <= least_logged_percent(setup, opening_mm) < shown + 2.0
}

test "swells with the same period, or all but the same, can be tried" {
  var setup = with_swell(calm(every_second, 10), 0.6, 12.0)
  setup.sea.swell.push(sea.Swell { height_m: 0.6, period_s: each(12.0, 12.000_000_001) })
  expect percent_shown(setup, 300.0) == 100
}

test "the surge comes at the worst moment of two swells that nearly keep time" {
  // A scan of each whole repeat finds 77.05% and 76.46%.
  (long, short, phase_deg, least) =
    each((15.9, 8.0, 0.0, 77), (15.9, 8.0, 225.0, 77), (15.1, 5.0, 90.0, 76))
  setup = with_brief_surge(wharf_in([(1.0, long, 0.0), (0.6, short, phase_deg)]))
  expect percent_shown(setup, 20.0) == least
}

const every_minute = Logger { sample_every_s: 1, samples_per_value: 60, log_every_s: 60 }

test "however slowly the swells slip past each other, the surge is tried at their worst" {
  set_time_limit(120s)
  surge = site.Surge { height_m: 0.5, duration_s: 180 }
  setup = Setup { ..slipping_sea(each(0..16)), logger: every_minute, surge }
  ticks = Ticks { seconds: 1.0, per_sample: 1, per_interval: 60 }
  percents = at_every_phase(setup).flat_map(turned => {
    [0.0, 23.0, 47.0].map(start => plain_percent_from(start, turned, 19.0, ticks, 1))
  })

  least = percents.min() else panic("there are phases")
  expect (percent_shown(setup, 19.0) - least).abs() <= 2
}

test "the same swell at another time shows the same surge, even with several slow patterns" {
  set_time_limit(120s)
  periods: List<F64> =
    each([15.0, 7.5001, 5.0003], [16.0, 16.001, 8.00001], [15.3, 12.9, 7.0, 6.4501], [14.0, 7.0])
  (samples_per_value, log_every_s, duration_s, opening_mm): (Int, Seconds, Int, F64) =
    each((15, 15, 60, 30.0), (60, 60, 180, 19.0))
  setup = calm(Logger { sample_every_s: 1, samples_per_value, log_every_s }, duration_s)
  percents = [0.0, 5e4, 3e6, 1e8].map(time => {
    swell = periods.map(period_s => sea.Swell {
      height_m: 0.5,
      period_s,
      phase_deg: -360.0 * time / period_s % 360.0,
    })

    percent_shown(setup.with_swell(swell), opening_mm)
  })

  expect percents.all(percent => percents.all(other => percent - other <= 2))
}
