import math { tau }
import ./helpers { lagoon, metres_of, with_inlet_at, with_swell }

test "a wide inlet follows the tide" {
  var gauge = Gauge.running(lagoon(), 100.0)
  for at in 0..72 {
    expect metres_of(gauge.sample(600.0 * F64(at)))
      .is_near(3.0 + 0.5 * (tau * F64(at) / 72.0).cos(), 2e-6)
  }
}

test "a logged value is the mean of the first samples of its interval, and of no others" {
  setup = with_swell(lagoon(), 0.6, 11.0)
  count = each(1, 7, 10)
  settings = Logger { sample_every_s: 2, samples_per_value: count, log_every_s: 20 }
  var logged = Gauge.running(setup, 80.0), sampled = Gauge.running(setup, 80.0)
  for index in 0..20 {
    var levels = List<F64>()
    for at in 0..10 {
      levels.push(metres_of(sampled.sample(F64(20 * index + 2 * at))))
    }

    expect metres_of(logged.log_value(settings, index))
      .is_near(levels[..count].sum() / F64(count), 6e-7)
  }
}

test "samples are invalid just while the tide is below the inlet" {
  // The tide is below 2.75 m from hour 4 to hour 8.
  var gauge = Gauge.running(with_inlet_at(lagoon(), 2.7499), 30.0)
  for minute in 0..720 {
    expect (gauge.sample(60.0 * F64(minute)) is :invalid) == (240 < minute < 480)
    expect gauge.now.inside >= 2.7499
  }

  expect metres_of(gauge.sample(43_200.0)).is_near(3.5, 1e-4)
}

test "a swell's trough uncovers an inlet that the tide doesn't" {
  setup = with_inlet_at(with_swell(lagoon(), 1.0, 12.0), 3.2)
  var gauge = Gauge(setup, 30.0, :held_high)
  for second in 0..36 {
    expect (gauge.sample(F64(second)) is :invalid) == (5 <= second % 12 <= 7)
  }

  expect gauge.log_value(setup.logger, 1) == :invalid
}

// This model takes tiny explicit steps, straight from the law of flow through an orifice.
test "the level in a swell matches a plain model" {
  inlet_mm = each(15.0, 40.0, 100.0)
  setup = with_inlet_at(with_swell(lagoon(), 0.6, 10.0), 3.0)
  var gauge = Gauge(
    Setup { ..setup, well: site.Well { ..setup.well, drawdown_coefficient: 0.0 } },
    inlet_mm,
    :held_high,
  )

  inlet_area = tau / 8.0 * (inlet_mm / 1000.0).powi(2)
  well_area = tau / 8.0 * 0.3.powi(2)
  var level = 3.5, widest = 0.0, worst = 0.0
  for tick in -500_000..20_000 {
    if tick >= 0 and tick % 250 == 0 {
      worst = max(worst, (metres_of(gauge.sample(F64(tick) * 0.002)) - level).abs())
      widest = max(widest, (level - 3.5).abs())
    }

    difference = 3.5 + 0.3 * (tau * F64(tick) * 0.002 / 10.0).cos() - level
    jet_speed = difference.sign() * (2.0 * 9.80665 * difference.abs()).sqrt()
    level += 0.002 * 0.6 * inlet_area * jet_speed / well_area
  }

  // The gauge's steps shift the ripple by up to half a step, which is 5% of its height.
  expect worst < 0.06 * widest
}

test "a well that's left above a dry inlet drains to it along Torricelli's parabola" {
  // The sea stands at 3.5 m. A surge fills the well to 4.5 m, and then leaves the inlet dry.
  var gauge = Gauge(with_inlet_at(lagoon(), 4.0), 300.0, :held_high)
  gauge.set_pulse(Pulse { from: 10.0, until: 100.0, height_m: 1.0 })
  expect gauge.sample(5.0) == :invalid and gauge.sample(99.0) == :valid(4_500_000)
  gauge.set_opening(10.0)
  for seconds in 100..=600 by 100 {
    expect gauge.sample(100.0 + F64(seconds)) == :invalid
    root = max(0.5.sqrt() - 0.6 * 4.4287 / 900.0 * F64(seconds) / 2.0, 0.0)
    expect gauge.now.inside.is_near(4.0 + root * root, 0.002)
  }
}

test "a sample between two steps is judged by the surface at its own time" {
  // The steps are 0.93 s apart, and the surface is below the inlet from 20 s to 40 s of each
  // minute.
  var gauge = Gauge(with_inlet_at(with_swell(lagoon(), 1.0, 60.0), 3.25), 30.0, :held_high)
  for tenth in 0..1800 {
    expect (gauge.sample((F64(tenth) + 0.5) / 10.0) is :invalid) == (200 <= tenth % 600 < 400)
  }
}
