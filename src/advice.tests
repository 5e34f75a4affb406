import ./helpers { lagoon, with_inlet_at, with_swell }

const one_mm_a_day = Clogging { name: "fast", mm_per_month: 15.0 }

fn swelling() -> Site { with_swell(lagoon(), 0.5, 15.0) }

test "an inlet is sound on every day of its life, and not on the next" {
  var site = swelling()
  (max_lag_s, expected) = each((3600, Fault.hides_surge), (60, Fault.lags))
  site.limits.max_lag_s = max_lag_s
  :lasts(days) = life(site, 25, one_mm_a_day) else panic("a clean inlet of 25 mm is sound")
  expect days >= 5
  for day in 0..=days { expect fault(site, F64(25 - day)) is none }
  expect fault(site, F64(25 - days - 1)) == expected
}

test "an inlet can be unfit even when clean" {
  expect life(swelling(), 5, one_mm_a_day) == :unfit(:hides_surge)
  var strict = swelling()
  strict.limits.max_lag_s = 5
  expect life(strict, 25, one_mm_a_day) == :unfit(:lags)
}

test "an inlet whose lag can't be measured is unfit" {
  // Only the top 5 mm of the tide covers it. That does for the surge, but gives the lag six values.
  expect life(with_inlet_at(lagoon(), 3.495), 60, one_mm_a_day) == :unfit(:lags)
}

test "with no growth, an inlet lasts the longest time between cleanings" {
  expect life(lagoon(), 25, Clogging { name: "none", mm_per_month: 0.0 }) == :lasts(365)
}

test "growth that shuts the inlet overnight leaves it no days" {
  expect life(lagoon(), 25, Clogging { name: "plague", mm_per_month: 1000.0 }) == :lasts(0)
}

fn lasting(inlet: Diameter, ripple: Millimetres, days: Days) -> Candidate {
  Candidate { inlet, ripple, life: :lasts(days) }
}

test "the smoothest inlet is passed over if it hides the surge or clogs too soon" {
  candidates = [
    lasting(40, 30, 200),
    Candidate { inlet: 5, ripple: 0, life: :unfit(:hides_surge) },
    lasting(20, 8, 30),
    lasting(15, 4, 29),
  ]

  expect choose(candidates, 30) == Pick { inlet: 20, ripple: 8, cleaning_days: 30 }
  expect choose(candidates, 31)?.inlet == 40
  expect choose(candidates, 201) is none and choose([], 1) is none
}

test "of two inlets as smooth, the wider is picked" {
  (narrow, wide) = (lasting(20, 0, 365), lasting(30, 0, 365))
  expect choose([narrow, wide], 30)?.inlet == 30 and choose([wide, narrow], 30)?.inlet == 30
}

test "the fastest rate of clogging sets the interval" {
  slow = Clogging { name: "slow", mm_per_month: 1.0 }
  var site = Site { ..swelling(), inlets_mm: [60, 5, 25], clogging: [slow, one_mm_a_day, slow] }
  site.limits.min_cleaning_days = 5
  pick = advise(site).pick else panic("25 mm lasts five days")
  expect pick.inlet == 25 and life(site, 25, one_mm_a_day) == :lasts(pick.cleaning_days)
}
