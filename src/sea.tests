const twelve_hours = Tide { amplitude_m: 0.5, period_h: 12.0, phase_deg: 90.0 }
const no_suction = Mouth { height_m: 1.0, drawdown_coefficient: 0.0 }

fn tidal() -> Conditions { Conditions { mean_depth_m: 3.0, tides: [twelve_hours] } }

fn water_at(conditions: Conditions, mouth: Mouth, time: F64) -> Water {
  Sea(conditions, mouth, :running, time, 1.0).water()
}

test "the tide peaks after its phase" {
  expect tidal().tide_at(0.0).is_near(3.0, 1e-9)
  expect tidal().tide_at(3.0 * 3600.0).is_near(3.5, 1e-9)
  expect tidal().tide_at(9.0 * 3600.0).is_near(2.5, 1e-9)
}

test "the wave number solves the dispersion relation" (period: SwellPeriod, depth: Depth) {
  frequency = tau / period
  k = wave_number(frequency, depth)
  expect (gravity * k * (k * depth).tanh() / (frequency * frequency)).is_near(1.0, 1e-12)
}

test "a swell's pressure fades with depth, as in the tables of linear waves" {
  // A 10 s wave in 10 m of water is 92.4 m long, and 0.807 of its pressure reaches the bed.
  expect (tau / wave_number(tau / 10.0, 10.0)).is_near(92.4, 0.1)
  conditions = Conditions {
    mean_depth_m: 10.0,
    tides: [],
    swell: [Swell { height_m: 2.0, period_s: 10.0 }],
  }

  on_bed = water_at(conditions, Mouth { ..no_suction, height_m: 0.0 }, 0.0)
  expect on_bed.surface == 11.0 and on_bed.head.is_near(10.807, 0.001)
  expect water_at(conditions, Mouth { ..no_suction, height_m: 10.5 }, 0.0).head.is_near(11.0, 1e-9)

  // Under the crest, the water at the bed moves at 0.856 m/s.
  sucked = water_at(conditions, Mouth { height_m: 0.0, drawdown_coefficient: 1.0 }, 0.0)
  expect (on_bed.head - sucked.head).is_near(0.856 * 0.856 / (2.0 * gravity), 1e-4)
}

test "a current lowers the head by its share of the velocity head" {
  conditions = Conditions { ..tidal(), current: Current { steady_m_s: 0.4, tidal_m_s: 0.6 } }

  // The flood, high water and the ebb.
  (hour, speed) = each((0.0, 1.0), (3.0, 0.4), (6.0, -0.2))
  mouth = Mouth { height_m: 1.0, drawdown_coefficient: 0.5 }
  water = water_at(conditions, mouth, hour * 3600.0)
  expect conditions.calm_head_at(mouth, hour * 3600.0).is_near(water.head, 1e-9)
  expect (water.surface - water.head).is_near(0.5 * speed * speed / (2.0 * gravity), 1e-9)
}

test "a million steps don't drift from the true sea" {
  conditions = Conditions { ..tidal(), swell: [Swell { height_m: 1.0, period_s: 7.3 }] }
  var sea = Sea(conditions, no_suction, :running, -50.0, 0.1)
  for _ in 0..1_000_000 { sea.advance() }
  expected = conditions.tide_at(99_950.0) + 0.5 * (tau * 99_950.0 / 7.3).cos()
  expect sea.water().surface.is_near(expected, 1e-8)
}

test "a held tide stays at its highest" {
  var sea = Sea(tidal(), no_suction, :held_high, 0.0, 1000.0)
  sea.advance()
  expect sea.water() == Water { surface: 3.5, head: 3.5 }
}

test "a swell peaks after its phase" {
  swell: List<Swell> = [Swell { height_m: 1.0, period_s: 12.0, phase_deg: 90.0 }]
  conditions = Conditions { mean_depth_m: 3.0, tides: [], swell }
  expect water_at(conditions, no_suction, 3.0).surface.is_near(3.5, 1e-9)
}

test "the dry share is the part of each tide that's below the inlet, rounded up" {
  // By hand, the tide is below its mean plus x times its amplitude for 1/2 + asin(x)/π of the time.
  // That's 20.5%, 43.6% and 70.5% here, once the two swells have taken 0.35 m off.
  conditions = Conditions {
    mean_depth_m: 3.0,
    tides: [Tide { amplitude_m: 0.5, period_h: 12.4206 }],
    swell: [Swell { height_m: 0.5, period_s: 13.0 }, Swell { height_m: 0.2, period_s: 7.0 }],
  }

  (inlet_m, percent) = each((0.0, 0), (2.25, 21), (2.55, 44), (2.95, 71), (3.2, 100))
  expect conditions.dry_percent(inlet_m) == percent
}

test "a share that's a whole percentage isn't rounded up" {
  // Of each tide's 100 moments, the 25 within 43.2° of low water are under 2.646 m.
  conditions = Conditions { ..tidal(), tides: [Tide { amplitude_m: 0.5, period_h: 10.0 }] }
  expect conditions.dry_percent(2.646) == 25
}

test "one dry moment is 1%, from time 0 until six minutes before the year's end" {
  // The inlet is only dry when all three tides are low together, which is at this one moment.
  (moment, percent) = each((-1, 0), (0, 1), (87_599, 1), (87_600, 0))
  hours = F64(moment) / 10.0
  tides: List<Tide> = [
    Tide { amplitude_m: 1.0, period_h: 1.0, phase_deg: (360.0 * hours - 180.0) % 360.0 },
    Tide { amplitude_m: 20.0, period_h: 20_000.0, phase_deg: 360.0 * hours / 20_000.0 - 180.0 },
    Tide { amplitude_m: 20.0, period_h: 97.0, phase_deg: (360.0 * hours / 97.0 - 180.0) % 360.0 },
  ]

  expect Conditions { mean_depth_m: 42.0, tides }.dry_percent(1.005) == percent
}

type Millimetres = Int where 1 <= it <= 2000

test "a trough that's exactly at the inlet isn't dry, and one a micrometre below is" (
  inlet: Millimetres,
  tide: Millimetres,
  swell: Millimetres,
) {
  conditions = Conditions {
    mean_depth_m: F64(100 + inlet + tide + swell) / 1000.0,
    tides: [Tide { amplitude_m: F64(tide) / 1000.0, period_h: 12.0 }],
    swell: [Swell { height_m: F64(2 * swell) / 1000.0, period_s: 12.0 }],
  }

  expect conditions.dry_percent(F64(100 + inlet) / 1000.0) == 0
  expect conditions.dry_percent(F64(1000 * (100 + inlet) + 1) / 1e6) > 0
}

test "the running sea never uncovers the inlet for more of a year than the dry share" {
  tides: List<Tide> = [
    Tide { amplitude_m: 0.56, period_h: 12.4206 },
    Tide { amplitude_m: 0.22, period_h: 12.0, phase_deg: each(20.0, 180.0) },
    Tide { amplitude_m: 0.15, period_h: 8766.0, phase_deg: 100.0 },
  ]

  swell: List<Swell> = each([], [Swell { height_m: 0.5, period_s: 13.3 }])
  conditions = Conditions { mean_depth_m: 3.0, tides, swell }
  inlet_m = each(2.0, 2.4, 3.0, 3.6)
  var sea = Sea(conditions, no_suction, :running, 0.0, 360.0), uncovered = 0
  for _ in 0..87_600 {
    if sea.water().surface < inlet_m { uncovered += 1 }
    sea.advance()
  }

  // A swell's crests cover the inlet at some moments that count as dry.
  (found, share) = (uncovered.ceil_div(876), conditions.dry_percent(inlet_m))
  expect if swell.is_empty() { found == share } else { found <= share }
}
