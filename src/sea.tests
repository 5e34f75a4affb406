import random

const twelve_hours = Tide { amplitude_m: 0.5, period_h: 12.0, phase_deg: 90.0 }
const no_suction = Mouth { height_m: 1.0, drawdown_coefficient: 0.0 }

fn tidal() -> Conditions { Conditions { mean_depth_m: 3.0, tides: [twelve_hours] } }

fn water_at(conditions: Conditions, mouth: Mouth, time: F64) -> Water {
  Sea(conditions, mouth, :running(RunningTide(conditions)), time, 1.0).water()
}

test "the tide peaks after its phase" {
  expect tidal().tide_at(0.0).is_near(3.0, 1e-9)
  expect tidal().tide_at(3.0 * 3600.0).is_near(3.5, 1e-9)
  expect tidal().tide_at(9.0 * 3600.0).is_near(2.5, 1e-9)
}

test "the wave number solves the dispersion relation" (period: SwellPeriod, depth: Depth) {
  frequency = tau / period
  k = wave_number(frequency, depth)
  expect (gravity * k * (k * depth).tanh() / (frequency * frequency)).is_near(1.0, 1e-12)
}

test "a swell's pressure fades with depth, as in the tables of linear waves" {
  // A 10 s wave in 10 m of water is 92.4 m long, and 0.807 of its pressure reaches the bed.
  expect (tau / wave_number(tau / 10.0, 10.0)).is_near(92.4, 0.1)
  conditions = Conditions {
    mean_depth_m: 10.0,
    tides: [],
    swell: [Swell { height_m: 2.0, period_s: 10.0 }],
  }

  on_bed = water_at(conditions, Mouth { ..no_suction, height_m: 0.0 }, 0.0)
  expect on_bed.surface == 11.0 and on_bed.head.is_near(10.807, 0.001)
  expect water_at(conditions, Mouth { ..no_suction, height_m: 10.5 }, 0.0).head.is_near(11.0, 1e-9)

  // Under the crest, the water at the bed moves at 0.856 m/s.
  sucked = water_at(conditions, Mouth { height_m: 0.0, drawdown_coefficient: 1.0 }, 0.0)
  expect (on_bed.head - sucked.head).is_near(0.856 * 0.856 / (2.0 * gravity), 1e-4)
}

test "a current lowers the head by its share of the velocity head" {
  conditions = Conditions { ..tidal(), current: Current { steady_m_s: 0.4, tidal_m_s: 0.6 } }

  // The flood, high water and the ebb.
  (hour, speed) = each((0.0, 1.0), (3.0, 0.4), (6.0, -0.2))
  mouth = Mouth { height_m: 1.0, drawdown_coefficient: 0.5 }
  water = water_at(conditions, mouth, hour * 3600.0)
  expect RunningTide(conditions).head_at(mouth, hour * 3600.0).is_near(water.head, 1e-9)
  expect (water.surface - water.head).is_near(0.5 * speed * speed / (2.0 * gravity), 1e-9)
}

test "a million steps don't drift from the true sea" {
  conditions = Conditions { ..tidal(), swell: [Swell { height_m: 1.0, period_s: 7.3 }] }
  var sea = Sea(conditions, no_suction, :running(RunningTide(conditions)), -50.0, 0.1)
  for _ in 0..1_000_000 { sea.advance() }
  expected = conditions.tide_at(99_950.0) + 0.5 * (tau * 99_950.0 / 7.3).cos()
  expect sea.water().surface.is_near(expected, 1e-8)
}

test "a held tide stays at its highest" {
  var sea = Sea(tidal(), no_suction, :held_high, 0.0, 1000.0)
  sea.advance()
  expect sea.water() == Water { surface: 3.5, head: 3.5 }
}

test "a swell peaks after its phase" {
  swell: List<Swell> = [Swell { height_m: 1.0, period_s: 12.0, phase_deg: 90.0 }]
  conditions = Conditions { mean_depth_m: 3.0, tides: [], swell }
  expect water_at(conditions, no_suction, 3.0).surface.is_near(3.5, 1e-9)
}

// Returns the tide's rise and the tidal current at this many moments, six minutes apart. The
// current is read from its suction, on top of a steady one that it never turns back.
fn rises_and_currents(
  take conditions: Conditions,
  tide: RunningTide,
  count: Int,
) -> List<(F64, F64)> {
  conditions.current.steady_m_s = 10.0
  mouth = Mouth { height_m: 1.0, drawdown_coefficient: 1.0 }
  var sea = Sea(conditions, mouth, :running(tide), 0.0, 360.0), found = List<(F64, F64)>()
  for moment in 0..count {
    (time, water) = (360.0 * F64(moment), sea.water())
    rise = tide.level_at(time + 0.5) - tide.level_at(time - 0.5)
    found.push((rise, (2.0 * gravity * (water.surface - water.head)).sqrt() - 10.0))
    sea.advance()
  }

  found
}

test "the current follows the rise, and has its given speed at the year's fastest" (seed: Int) {
  // These have overtides, tides that take years to come into step, and one of a few years.
  var rng = random.new(seed)
  periods = rng.sample([12.0, 24.0, 6.0, 4.0, 12.002, 12.4206, 6.2103, 30_000.0], rng.between(2, 4))
  tides = periods.map(period_h => Tide {
    amplitude_m: 0.05 + 0.5 * rng.float(),
    period_h,
    phase_deg: 360.0 * rng.float(),
  })

  tidal_m_s = 2.0 * rng.float() - 1.0
  conditions = Conditions { mean_depth_m: 3.0, tides, current: Current { tidal_m_s } }
  running = RunningTide(conditions)
  year = rises_and_currents(conditions, running, 87_600)
  fastest = year.map(((rise, _)) => rise).max() else panic("a year has moments")

  // The trial at springs is in the same sea, so it has the same current for the same rise.
  for (rise, current) in year + rises_and_currents(conditions, running.at_springs(25), 250) {
    expect current.is_near(tidal_m_s * rise / fastest, 1e-5)
  }
}

test "a tide that hardly rises all year has a current that's never over the given speed" {
  // These fall all year, rise a little first, and cancel out.
  slow = Tide { amplitude_m: 0.5, period_h: 200_000.0 }
  tides: List<Tide> = each(
    [slow],
    [Tide { ..slow, phase_deg: 5.0 }],
    [twelve_hours, Tide { ..twelve_hours, phase_deg: 270.0 }],
  )

  conditions = Conditions { mean_depth_m: 3.0, tides, current: Current { tidal_m_s: 1.5 } }
  together = tides.sum(tide => 0.5 * tau / (3600.0 * tide.period_h))
  for (rise, current) in rises_and_currents(conditions, RunningTide(conditions), 87_600) {
    expect current.is_near(1.5 * rise / together, 1e-5) and current.abs() <= 1.5
  }
}
