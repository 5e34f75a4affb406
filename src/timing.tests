import math { tau }

fn swells(periods: [F64]) -> List<Swell> {
  periods.map(period_s => Swell { height_m: 0.5, period_s })
}

// Returns how much of a pattern with this frequency is left in the mean over these times.
fn share_left(times: [F64], hertz: F64) -> F64 {
  cos = times.sum(time => (tau * hertz * time).cos())
  sin = times.sum(time => (tau * hertz * time).sin())
  cos.hypot(sin) / F64(times.size)
}

test "a calm sea, one swell and swells in an exact ratio have no slow pattern" {
  periods: List<F64> = each([], [600.0], [12.0, 12.0], [14.0, 7.0], [15.3, 5.1], [15.0, 10.0, 6.0])
  expect Patterns(swells(periods), 10_800.0).list.is_empty()
}

test "moving the time keeps swells in an exact ratio at their given phases" {
  long = Swell { height_m: 1.0, period_s: 15.3, phase_deg: 20.0 }
  short = Swell { height_m: 0.5, period_s: 5.1, phase_deg: 130.0 }
  for time in Patterns([long, short], 1.0).even_times(64) {
    offset = short.seconds_later(time).phase_deg - 3.0 * long.seconds_later(time).phase_deg
    expect (offset - 70.0).to_radians().cos() > 0.9999
  }
}

test "the times cancel two beats at once, whether they take hours or decades" {
  (slow, slower) = each((1e-4, 3.1e-5), (2.3e-5, 1e-7), (1e-8, 4e-10))
  periods = [15.0, 1.0 / (1.0 / 15.0 + slow), 1.0 / (2.0 / 15.0 + slower)]
  times = Patterns(swells(periods), 1800.0).even_times(64)
  expect share_left(times, slow) < 0.03 and share_left(times, slower) < 0.03
}

test "the long run takes one time in a single swell, and all of them in several" {
  (periods, count): (List<F64>, Int) =
    each(([], 1), ([12.0], 1), ([14.0, 7.0], 64), ([13.3, 7.7], 64))
  times = Patterns(swells(periods), 1800.0).long_run_times(64)
  expect times.size == count and times[0] == 0.0
}

test "quick patterns need one run, and no swell gets more than are allowed" {
  expect Patterns(swells([13.3, 7.7]), 10_800.0).fewest_even_times(30) == [0.0]
  expect Patterns(swells([15.0, 15.0001, 7.50001, 5.00002]), 10_800.0).fewest_even_times(6).size
    == 6
}

test "a search finds the one time at which two slow patterns are both at their worst" {
  (slow, slower) = each((1e-4, 3.1e-5), (2.3e-5, 1e-7), (1e-8, 4.3e-10))
  periods = [15.0, 1.0 / (1.0 / 15.0 + slow), 1.0 / (2.0 / 15.0 + slower)]
  time = Patterns(swells(periods), 180.0).worst_time(200, at => {
    depth = (tau * slow * at - 1.0).cos() + (tau * slower * at + 2.0).cos()
    (-1e6 * depth).round().to_int() else panic("a cosine is finite")
  })

  expect (tau * slow * time - 1.0).cos() + (tau * slower * time + 2.0).cos() > 1.95
}
