test "growth closes the inlet from both sides, until it's shut" {
  expect opening_mm(30.0, 2.0, 0.0) == 30.0
  expect opening_mm(30.0, 2.0, 90.0) == 18.0
  expect opening_mm(30.0, 2.0, 900.0) == 0.0
}

test "an inlet a tenth as wide as the well passes a hundredth of the jet" {
  // Water falling one metre reaches 4.4287 m/s.
  expect conductance(30.0, 300.0, 0.6).is_near(0.6 * 4.4287 / 100.0, 1e-6)
}

test "a well fills and drains along Torricelli's parabola" {
  outside = each(1.0, 3.0)
  var level = 2.0
  for tick in 1..=12_000 {
    level = step(level, outside, 0.02 * 0.01)

    // The root of the difference falls at half the conductance, and so is gone after 100 s.
    root = max(1.0 - 0.01 * F64(tick) * 0.01, 0.0)
    expect (outside - level).abs().is_near(root * root, 1e-4)
  }
}

test "a shut inlet holds the level" { expect step(2.0, each(0.0, 2.0, 5.0), 0.0) == 2.0 }

test "a wide inlet settles without chatter" {
  var level = 0.0
  for _ in 0..20 { level = step(level, 1.0, 4.0) }
  expect level.is_near(1.0, 1e-12)
}
