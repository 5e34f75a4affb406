import ./helpers { lagoon, season_from, site_of, with_inlet_at }
import ./sea { Conditions, RunningTide, Sea, Swell, Tide }
import ./site { Setup }

fn share(conditions: Conditions, inlet_m: F64) -> Int {
  percent(site_of(with_inlet_at(Setup { ..lagoon(), sea: conditions }, inlet_m)))
}

test "the dry share is the part of each tide that's below the inlet, rounded up" {
  // By hand, the tide is below its mean plus x times its amplitude for 1/2 + asin(x)/π of the time.
  // That's 20.5%, 43.6% and 70.5% here, once the two swells have taken 0.35 m off.
  conditions = Conditions {
    mean_depth_m: 3.0,
    tides: [Tide { amplitude_m: 0.5, period_h: 12.4206 }],
    swell: [Swell { height_m: 0.5, period_s: 13.0 }, Swell { height_m: 0.2, period_s: 7.0 }],
  }

  (inlet_m, expected) = each((0.0, 0), (2.25, 21), (2.55, 44), (2.95, 71), (3.2, 100))
  expect share(conditions, inlet_m) == expected
}

test "a share that's a whole percentage isn't rounded up" {
  // Of each tide's 100 moments, the 25 within 43.2° of low water are under 2.646 m.
  conditions = Conditions { mean_depth_m: 3.0, tides: [Tide { amplitude_m: 0.5, period_h: 10.0 }] }
  expect share(conditions, 2.646) == 25
}

test "one dry moment is 1%, from time 0 until six minutes before the year's end" {
  // The inlet is only dry when all three tides are low together, which is at this one moment.
  (moment, expected) = each((-1, 0), (0, 1), (87_599, 1), (87_600, 0))
  hours = F64(moment) / 10.0
  tides: List<Tide> = [
    Tide { amplitude_m: 1.0, period_h: 1.0, phase_deg: (360.0 * hours - 180.0) % 360.0 },
    Tide { amplitude_m: 20.0, period_h: 20_000.0, phase_deg: 360.0 * hours / 20_000.0 - 180.0 },
    Tide { amplitude_m: 20.0, period_h: 97.0, phase_deg: (360.0 * hours / 97.0 - 180.0) % 360.0 },
  ]

  expect share(Conditions { mean_depth_m: 42.0, tides }, 1.005) == expected
}

type Millimetres = Int where 1 <= it <= 2000

test "a trough that's exactly at the inlet isn't dry, and one a micrometre below is" (
  inlet: Millimetres,
  tide: Millimetres,
  swell: Millimetres,
) {
  conditions = Conditions {
    mean_depth_m: F64(100 + inlet + tide + swell) / 1000.0,
    tides: [Tide { amplitude_m: F64(tide) / 1000.0, period_h: 12.0 }],
    swell: [Swell { height_m: F64(2 * swell) / 1000.0, period_s: 12.0 }],
  }

  expect share(conditions, F64(100 + inlet) / 1000.0) == 0
  expect share(conditions, F64(1000 * (100 + inlet) + 1) / 1e6) > 0
}

test "the running sea never uncovers the inlet for more of a year than the dry share" {
  tides: List<Tide> = [
    Tide { amplitude_m: 0.56, period_h: 12.4206 },
    Tide { amplitude_m: 0.22, period_h: 12.0, phase_deg: each(20.0, 180.0) },
    Tide { amplitude_m: 0.15, period_h: 8766.0, phase_deg: 100.0 },
  ]

  swell: List<Swell> = each([], [Swell { height_m: 0.5, period_s: 13.3 }])
  conditions = Conditions { mean_depth_m: 3.0, tides, swell }
  inlet_m = each(2.0, 2.4, 3.0, 3.6)
  no_suction = sea.Mouth { height_m: 1.0, drawdown_coefficient: 0.0 }
  var sea = Sea(conditions, no_suction, :running(RunningTide(conditions)), 0.0, 360.0)
  var uncovered = 0
  for _ in 0..87_600 {
    if sea.water().surface < inlet_m { uncovered += 1 }
    sea.advance()
  }

  // A swell's crests cover the inlet at some moments that count as dry.
  (found, reported) = (uncovered.ceil_div(876), share(conditions, inlet_m))
  expect if swell.is_empty() { found == reported } else { found <= reported }
}

// Its troughs leave the lagoon's inlet dry even at high water.
const huge: List<Swell> = [Swell { height_m: 2.3, period_s: 15.0 }]

test "each day has its season's swell, in a year with no leap day" {
  // 73 days are exactly 20% of the year, and 292 are 80%.
  (from, until, expected) = each(
    ("01-01", "03-15", 20),
    ("01-01", "03-16", 21),
    ("12-01", "02-12", 20),
    ("12-01", "02-13", 21),
    ("02-12", "12-01", 80),
    ("12-31", "01-01", 1),
  )

  var site = site_of(with_inlet_at(lagoon(), 2.4))
  site.seasons = [season_from(from, swell: huge), season_from(until)]
  expect percent(site) == expected

  // Now it's the site's own swell, which a calm season replaces.
  site.sea.swell = huge
  site.seasons = [season_from(until, swell: List<Swell>()), season_from(from)]
  expect percent(site) == expected
}

test "the tides' time 0 is the start of 1 January" {
  // This tide is low on 1 January, and below its mean until 2 April and from 1 October.
  var site = site_of(with_inlet_at(lagoon(), 1.85))
  site.sea.tides = [Tide { amplitude_m: 0.5, period_h: 8760.0, phase_deg: 180.0 }]
  (from, until, expected) = each(("01-01", "03-15", 20), ("04-03", "10-01", 0))
  site.seasons = [season_from(from, swell: huge), season_from(until)]
  expect percent(site) == expected
}
