// The data logger, which takes a burst of samples in each interval and keeps their average.

// Levels are logged as whole micrometres above the seabed, so that averaging them is exact.
pub type Micrometres = Int where 0 <= it <= 1_000_000_000

// One sample, or a logged value. An invalid one holds no level, so nothing can compare it.
pub type Reading = valid(Micrometres) | invalid

pub type Seconds = Decimal(2)
type Period = Seconds where 0.1 <= it <= 3600, "must be from 0.1 to 3600"
type Count = Int where 1 <= it <= 36_000

pub data Logger { sample_every_s: Period, samples_per_value: Count, log_every_s: Period }
  where log_every_s.units % sample_every_s.units == 0,
    "log_every_s must be a multiple of sample_every_s",
    samples_per_value * sample_every_s.units <= log_every_s.units,
    "the samples of one value must fit in log_every_s"

// Returns how many whole intervals fit in this time.
pub fn Logger.values_in(self, seconds: Int) -> Int { seconds * 100 / @log_every_s.units }

// Returns when a sample is taken, given its interval and its place among that interval's samples.
pub fn Logger.sample_time(self, index: Int, at: Int) -> F64 {
  F64(index * @log_every_s.units + at * @sample_every_s.units) / 100.0
}

// Returns the time that a value stands for, which is the middle of its samples.
pub fn Logger.value_time(self, index: Int) -> F64 {
  (@sample_time(index, 0) + @sample_time(index, @samples_per_value - 1)) / 2.0
}

pub fn sample(level_m: F64, is_inlet_under_water: Bool) -> Reading {
  claim (result is :valid(_)) == is_inlet_under_water

  if not is_inlet_under_water { return :invalid }
  :valid((level_m * 1e6).round().to_int(0, 1_000_000_000) else panic("the level is in the well"))
}

pub fn metres(level: Int) -> F64 { F64(level) / 1e6 }

spec fn level_of(reading: Reading) -> Int {
  if reading is :valid(level) { level } else { 0 }
}

// Returns the logged value for one window of samples. A single dry sample spoils it, since the
// others alone would be too few, and would be the wave crests without the troughs.
pub fn Logger.average(self, window: [Reading]) -> Reading {
  proved require window.size == @samples_per_value
  claim (result is :invalid) == window.any(reading => reading is :invalid)

  // The value is the mean of the configured number of samples, to the nearest micrometre.
  claim if result is :valid(mean) {
    2 * (mean * @samples_per_value - window.sum(reading => level_of(reading))).abs()
      <= @samples_per_value
  }

  var total = 0
  for at, reading in window {
    invariant total == window[..at].sum(each_reading => level_of(each_reading))

    :valid(level) = reading else return :invalid
    total += level
  }

  :valid((total + window.size / 2) / window.size)
}
