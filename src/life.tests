import ./helpers { lagoon, site_of, with_inlet_at, with_swell }

pub const one_mm_a_day = Clogging { name: "fast", mm_per_month: 15.0 }

pub fn in_15_s_swell() -> Site { site_of(with_swell(lagoon(), 0.5, 15.0)) }

test "an inlet is sound on every day of its life, and not on the next" {
  var site = in_15_s_swell()
  (max_lag_s, expected) = each((3600, Fault.hides_surge), (60, Fault.lags))
  site.limits.max_lag_s = max_lag_s
  :lasts(days) =
    life_tried_daily(site, 25, one_mm_a_day) else panic("a clean inlet of 25 mm is sound")
  expect days >= 5
  for day in 0..=days { expect fault_in_any_season(site, F64(25 - day)) is none }
  expect fault_in_any_season(site, F64(25 - days - 1)) == expected
}

test "an inlet can be unfit even when clean" {
  expect life_tried_daily(in_15_s_swell(), 5, one_mm_a_day) == :unfit(:hides_surge)
  var strict = in_15_s_swell()
  strict.limits.max_lag_s = 5
  expect life_tried_daily(strict, 25, one_mm_a_day) == :unfit(:lags)
}

test "an inlet whose lag can't be measured is unfit" {
  // Only the top 5 mm of the tide covers it. That does for the surge, but gives the lag six values.
  expect life_tried_daily(site_of(with_inlet_at(lagoon(), 3.495)), 60, one_mm_a_day)
    == :unfit(:lags)
}

test "with no growth, an inlet lasts the longest time between cleanings" {
  expect life_tried_daily(site_of(lagoon()), 25, Clogging { name: "none", mm_per_month: 0.0 })
    == :lasts(365)
}

test "growth that shuts the inlet overnight leaves it no days" {
  expect life_tried_daily(site_of(lagoon()), 25, Clogging { name: "plague", mm_per_month: 1000.0 })
    == :lasts(0)
}
