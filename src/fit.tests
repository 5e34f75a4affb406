fn plane(count: Int, wobble: Int) -> Fit {
  var fit = Fit()
  for at in 0..count {
    (a, b) = (at / 2, at / 2 % 5)
    level = 5_000_000 + 2000 * a - 3000 * b + if at % 2 == 0 { wobble } else { -wobble }
    fit.add(:valid(level), F64(a), F64(b))
  }

  fit
}

test "a fit finds the slopes, and what's left over" {
  solution = plane(40, 700).solve() else panic("there are enough readings")
  expect solution.per_a.is_near(0.002, 1e-12) and solution.per_b.is_near(-0.003, 1e-12)
  expect solution.residual_m.is_near(0.0007, 1e-12)
  expect solution.spread_ratio.is_near((2.0 / 33.25).sqrt(), 1e-12)
}

test "a fit needs enough readings, and terms that differ" {
  expect Fit().solve() is none
  expect plane(10, 0).solve() is none  // Here a is always b.

  var fit = Fit()
  for at in 0..10 {
    expect fit.solve() is none
    fit.add(:valid(at), F64(at), F64(at * at))
    fit.add(:invalid, F64(at), 0.0)
  }

  expect fit.solve() is not none
  expect plane(29, 0).solve(runs: 3) is none and plane(30, 0).solve(runs: 3) is not none
}

test "errors are those of the valid values" {
  var errors = Errors()
  errors.add(:invalid, 9.0)
  expect errors.mean_m() is none and errors.root_mean_square_m() is none
  errors.add(:valid(2_000_000), 3.0)
  errors.add(:valid(9_000_000), 2.0)
  expect errors.valid == 2 and errors.invalid == 1
  expect errors.mean_m() == 3.0 and errors.root_mean_square_m() == 5.0
}
