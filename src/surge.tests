import ./helpers { lagoon, wharf, with_inlet_at, with_swell }

const every_second = Logger { sample_every_s: 1, samples_per_value: 1, log_every_s: 1 }

fn calm(logger: Logger, duration_s: Int) -> Site {
  Site { ..lagoon(), logger, surge: site.Surge { height_m: 0.5, duration_s } }
}

fn percent_filled(opening_mm: F64, seconds: F64) -> F64 {
  conductance = 0.6 * (opening_mm / 300.0).powi(2) * 4.4287
  root = max(0.5.sqrt() - conductance * seconds / 2.0, 0.0)
  (100.0 * (1.0 - root * root / 0.5)).floor()
}

test "in calm water, the well fills along Torricelli's parabola" {
  opening_mm = each(4.0, 6.0, 8.0, 12.0)
  shown = F64(percent_shown(calm(every_second, 600), opening_mm))

  // The surge's last moments can be lost to a step and to the gap between samples.
  expect percent_filled(opening_mm, 598.0) <= shown <= percent_filled(opening_mm, 600.0)
}

test "a shut inlet shows none of the surge, and so does a dry one" {
  expect percent_shown(wharf(), 0.0) == 0
  expect percent_shown(with_inlet_at(wharf(), 4.1), 60.0) == 0
}

test "a surge that can come and go between two windows is hidden, whatever the inlet" {
  hourly = Logger { sample_every_s: 1, samples_per_value: 60, log_every_s: 3600 }
  sparse = Logger { sample_every_s: 900, samples_per_value: 1, log_every_s: 900 }
  expect percent_shown(calm(each(hourly, sparse), 890), 300.0) == 0
  expect percent_shown(calm(sparse, 910), 300.0) == 100
}

test "a surge that's split between two windows is averaged down in both" {
  // Half of 184 s is 25.6% of a window.
  (sample_every_s, samples_per_value): (logger.Seconds, Int) = each((1, 360), (0.25, 1440))
  continuous = Logger { sample_every_s, samples_per_value, log_every_s: 360 }
  expect percent_shown(calm(continuous, 184), 300.0) == 25
}

test "a swell hides more of the surge, and isn't itself taken for one" {
  site = calm(every_second, 600)
  expect percent_shown(with_swell(site, 2.0, 12.0), 8.0) < percent_shown(site, 8.0) - 20
  expect percent_shown(with_swell(site, 2.0, 12.0), 200.0) == 100
}

test "a narrower opening never shows more" {
  site = wharf()
  var shown = 0
  for half_mm in 0..60 {
    wider = percent_shown(site, F64(half_mm) / 2.0)
    expect shown <= wider <= 100
    shown = wider
  }

  expect shown >= 99
}
