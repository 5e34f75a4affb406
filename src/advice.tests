import ./helpers { lagoon, season_from, site_of, with_inlet_at, with_swell }
import ./life { in_15_s_swell, one_mm_a_day }
import ./logger { Logger }
import ./sea
import ./soundness { fault_in_any_season }

fn lasting(inlet: Diameter, ripple: Millimetres, days: Days) -> Candidate {
  Candidate { inlet, ripple, life: :lasts(days) }
}

test "the smoothest inlet is passed over if it hides the surge or clogs too soon" {
  candidates = [
    lasting(40, 30, 200),
    Candidate { inlet: 5, ripple: 0, life: :unfit(:hides_surge) },
    lasting(20, 8, 30),
    lasting(15, 4, 29),
  ]

  expect choose(candidates, 30) == Pick { inlet: 20, ripple: 8, cleaning_days: 30 }
  expect choose(candidates, 31)?.inlet == 40
  expect choose(candidates, 201) is none and choose([], 1) is none
}

test "of two inlets as smooth, the wider is picked" {
  (narrow, wide) = (lasting(20, 0, 365), lasting(30, 0, 365))
  expect choose([narrow, wide], 30)?.inlet == 30 and choose([wide, narrow], 30)?.inlet == 30
}

test "the fastest rate of clogging sets the interval" {
  slow = Clogging { name: "slow", mm_per_month: 1.0 }
  var site = Site {
    ..in_15_s_swell(),
    inlets_mm: [60, 5, 25],
    clogging: [slow, one_mm_a_day, slow],
  }

  site.limits.min_cleaning_days = 5
  pick = advise(site).pick else panic("25 mm lasts five days")
  expect pick.inlet == 25 and life_tried_daily(site, 25, one_mm_a_day) == :lasts(pick.cleaning_days)
}

// The inlet is dry for most of the time, in a strong current and a slow swell. As it narrows, the
// lag breaks the limit from about 20.4 mm to 14.5 mm, and then meets it again until 11.6 mm. The
// longest interval is one that leads a search by halves into that second stretch.
fn tide_race(mm_per_month: F64) -> Site {
  tides: List<sea.Tide> = [
    sea.Tide { amplitude_m: 0.2, period_h: 12.42 },
    sea.Tide { amplitude_m: 0.1, period_h: 24.0, phase_deg: 50.0 },
  ]

  current = sea.Current { steady_m_s: 0.2, tidal_m_s: 1.5 }
  setup = Setup {
    ..lagoon(),
    sea: sea.Conditions { mean_depth_m: 3.0, tides, current },
    logger: Logger { sample_every_s: 1, samples_per_value: 60, log_every_s: 60 },
    surge: site.Surge { height_m: 0.1, duration_s: 1800 },
  }

  Site {
    ..site_of(with_inlet_at(with_swell(setup, 0.3, 200.0), 3.03)),
    clogging: [Clogging { name: "fast", mm_per_month }],
    limits: site.Limits { max_cleaning_days: 320, max_dry_percent: 100 },
  }
}

// Tries one day after another, with no search.
fn plain_life(site: Site, inlet: Diameter, clogging: Clogging) -> Life {
  for day in 0..=site.limits.max_cleaning_days {
    opening = max(millimetres(inlet) - 2.0 * clogging.mm_per_month * F64(day) / 30.0, 0.0)
    if fault_in_any_season(site, opening) is some(found) {
      return if day == 0 { :unfit(found) } else { :lasts(day - 1) }
    }
  }

  :lasts(site.limits.max_cleaning_days)
}

test "cleaning is due before a fault that would pass again" {
  site = Site { ..tide_race(2.5), inlets_mm: [40] }
  expect life_by_halves(site, 40, site.clogging[0]) == :lasts(170)
  expect plain_life(site, 40, site.clogging[0]) == :lasts(117)
  expect advise(site).pick?.cleaning_days == 117
}

test "an inlet isn't recommended for a life that has a fault in its middle" {
  var site = Site { ..tide_race(2.5), inlets_mm: [40] }
  site.limits.min_cleaning_days = 150
  expect advise(site).pick is none
}

test "no other inlet or rate is said to last past the fault that ends the pick's life" {
  set_time_limit(120s)
  site = Site { ..tide_race(2.5), inlets_mm: [30, 40] }
  found = advise(site)
  expect found.candidates.map(candidate => candidate.life) == [:lasts(57), :lasts(117)]

  slower = Clogging { name: "slower", mm_per_month: 2.5 }
  faster = Site { ..tide_race(7.5), inlets_mm: [40] }
  pick = advise(faster).pick else panic("40 mm lasts a month")
  expect pick.cleaning_days == 39 and life_at_rate(faster, pick, slower) == :lasts(117)
}

test "the advice is the same as if every day of every inlet were tried" {
  drying = Site {
    ..site_of(with_inlet_at(with_swell(lagoon(), 0.5, 60.0), 2.9)),
    clogging: [one_mm_a_day],
  }

  var site = each(tide_race(15.0), tide_race(22.0), drying)
  site.inlets_mm = [24, 18, 40, 30]
  site.limits = site.Limits {
    min_cleaning_days: each(3, 12),
    max_cleaning_days: each(28, 60),
    max_dry_percent: 100,
  }

  candidates = site.inlets_mm.map(inlet => Candidate {
    inlet,
    ripple: trials.ripple(site.in_own_swell(), millimetres(inlet)),
    life: plain_life(site, inlet, site.clogging[0]),
  })

  expect advise(site).pick == choose(candidates, site.limits.min_cleaning_days)
}

test "an inlet isn't recommended if it hides a surge that comes at another point in the swell" {
  site = Site {
    ..site_of(with_swell(lagoon(), 0.6, 300.0)),
    inlets_mm: [25],
    logger: Logger { sample_every_s: 1, samples_per_value: 15, log_every_s: 15 },
    surge: site.Surge { height_m: 0.2, duration_s: 60 },
  }

  // The log shows over 90% of a surge just after a crest, and under 70% of one in the trough.
  expect advise(site).pick is none
}

test "a site that's described at neap tides gets an interval that holds at springs" {
  var springs = Site { ..site_of(lagoon()), inlets_mm: [12], trial_hours: 25 }
  springs.surge.duration_s = 3600
  springs.sea.tides = [
    sea.Tide { amplitude_m: 0.56, period_h: 12.4206 },
    sea.Tide { amplitude_m: 0.3, period_h: 12.0 },
  ]

  // This is the same sea, with its time 0 a week later.
  var neaps = copy springs
  neaps.sea.tides[1].phase_deg = 180.0
  pick = advise(neaps).pick else panic("12 mm lasts a month")
  expect fault_in_any_season(
    springs,
    opening_mm(12, springs.fastest_clogging(), pick.cleaning_days),
  ) is none
}

test "an inlet that's passed over isn't acceptable if it has a fault too soon" {
  limits = site.Limits { min_cleaning_days: 12, max_cleaning_days: 200, max_dry_percent: 100 }
  site = Site { ..tide_race(2.5), inlets_mm: [14, 22], limits }
  expect plain_life(site, 22, site.clogging[0]) == :lasts(9)
  expect advise(site).candidates.map(candidate => candidate.life) == [:lasts(14), :lasts(9)]
}

test "an inlet that hides the surge in one day's swell isn't recommended" {
  slow = Clogging { name: "cool season", mm_per_month: 0.1 }
  var site = Site { ..site_of(lagoon()), inlets_mm: [10], clogging: [slow] }
  site.limits.max_cleaning_days = 30
  expect advise(site).pick?.inlet == 10

  storm: List<sea.Swell> = [sea.Swell { height_m: 1.2, period_s: 60.0 }]
  site.seasons = [season_from("07-01", swell: storm), season_from("07-02")]
  found = advise(site)
  expect found.pick is none and found.candidates[0].life == :unfit(:hides_surge)
}
