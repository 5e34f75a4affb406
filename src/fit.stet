// Statistics of readings. Every figure of ripple, lag or error is gathered here, and invalid
// readings stop here.
import ./logger { Reading }

// With fewer readings, the three terms of a fit would mostly follow noise.
const fewest_readings = 10

// A least-squares fit of level = constant + per_a × a + per_b × b. It keeps running means, and sums
// of products about them (Welford's method), which stay accurate over a long run.
pub type Fit {
  count: Int = 0,
  mean_a: F64 = 0.0,
  mean_b: F64 = 0.0,
  mean_level: F64 = 0.0,
  aa: F64 = 0.0,
  ab: F64 = 0.0,
  bb: F64 = 0.0,
  a_level: F64 = 0.0,
  b_level: F64 = 0.0,
  level_level: F64 = 0.0,
}

pub data Solution {
  per_a: F64,
  per_b: F64,
  spread_ratio: F64,  // the standard deviation of b over that of a
  residual_m: F64,    // the root mean square of what the fit leaves
}

pub fn Fit.new() -> Fit { Fit {} }

pub fn Fit.add(edit self, reading: Reading, a: F64, b: F64) {
  claim if reading is :invalid { identical(self, old self) } else { @count == old @count + 1 }

  :valid(micrometres) = reading else return
  level = logger.metres(micrometres)
  (from_a, from_b, from_level) = (a - @mean_a, b - @mean_b, level - @mean_level)
  @count += 1
  @mean_a += from_a / F64(@count)
  @mean_b += from_b / F64(@count)
  @mean_level += from_level / F64(@count)
  @aa += from_a * (a - @mean_a)
  @ab += from_a * (b - @mean_b)
  @bb += from_b * (b - @mean_b)
  @a_level += from_a * (level - @mean_level)
  @b_level += from_b * (level - @mean_level)
  @level_level += from_level * (level - @mean_level)
}

// Returns none if the readings can't tell a from b, or are too few for this many runs over the same
// a and b.
pub fn Fit.solve(self, runs: Int = 1) -> Solution? {
  determinant = @aa * @bb - @ab * @ab
  if @count < fewest_readings * runs or determinant <= 1e-9 * @aa * @bb { return none }

  per_a = (@a_level * @bb - @b_level * @ab) / determinant
  per_b = (@b_level * @aa - @a_level * @ab) / determinant

  // Rounding can take a perfect fit just below zero.
  unexplained = max(@level_level - per_a * @a_level - per_b * @b_level, 0.0)
  Solution {
    per_a,
    per_b,
    spread_ratio: (@bb / @aa).sqrt(),
    residual_m: (unexplained / F64(@count)).sqrt(),
  }
}

// How far logged values are from the true tide.
pub type Errors {
  pub readonly valid: Int = 0,
  pub readonly invalid: Int = 0,
  total: F64 = 0.0,
  squares: F64 = 0.0,
}

pub fn Errors.new() -> Errors { Errors {} }

pub fn Errors.add(edit self, reading: Reading, tide: F64) {
  // An invalid value is counted, and changes nothing else.
  claim if reading is :invalid {
    identical(self, Errors { ..old self, invalid: old @invalid + 1 })
  } else {
    @valid == old @valid + 1 and @invalid == old @invalid
  }

  match reading {
    :invalid => @invalid += 1
    :valid(level) => {
      error = logger.metres(level) - tide
      @valid += 1
      @total += error
      @squares += error * error
    }
  }
}

pub fn Errors.mean_m(self) -> F64? {
  if @valid == 0 { none } else { @total / F64(@valid) }
}

pub fn Errors.root_mean_square_m(self) -> F64? {
  if @valid == 0 { none } else { (@squares / F64(@valid)).sqrt() }
}
