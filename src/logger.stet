// The data logger, which takes a burst of samples in each interval and keeps their average.

// Levels are logged as whole micrometres above the seabed, so that averaging them is exact.
pub type Micrometres = Int where 0 <= it <= 1_000_000_000

// One sample, or a logged value. An invalid one holds no level, so nothing can compare it.
pub type Reading = valid(Micrometres) | invalid

pub type Seconds = Decimal(2)
type Period = Seconds where 0.1 <= it <= 3600, "must be from 0.1 to 3600"
type Count = Int where 1 <= it <= 36_000

pub data Logger { sample_every_s: Period, samples_per_value: Count, log_every_s: Period }
  where log_every_s.units % sample_every_s.units == 0,
    "log_every_s must be a multiple of sample_every_s",
    samples_per_value * sample_every_s.units <= log_every_s.units,
    "the samples of one value must fit in log_every_s"

// Returns how many whole intervals fit in this time.
pub fn Logger.values_in(self, seconds: Int) -> Int { seconds * 100 / @log_every_s.units }

// Returns the number of sampling times from one value's first sample to the next one's.
pub fn Logger.samples_per_interval(self) -> Int {
  claim result >= 1 and result * @sample_every_s.units == @log_every_s.units

  @log_every_s.units / @sample_every_s.units
}

// Returns when a sample is taken, given its interval and its place among that interval's samples.
pub fn Logger.sample_time(self, index: Int, at: Int) -> F64 {
  F64(index * @log_every_s.units + at * @sample_every_s.units) / 100.0
}

// Returns the time that a value stands for, which is the middle of its samples.
pub fn Logger.value_time(self, index: Int) -> F64 {
  (@sample_time(index, 0) + @sample_time(index, @samples_per_value - 1)) / 2.0
}

pub fn sample(level_m: F64, is_inlet_under_water: Bool) -> Reading {
  claim (result is :valid(_)) == is_inlet_under_water

  if not is_inlet_under_water { return :invalid }
  :valid((level_m * 1e6).round().to_int(0, 1_000_000_000) else panic("the level is in the well"))
}

pub fn metres(level: Int) -> F64 { F64(level) / 1e6 }

spec fn level_of(reading: Reading) -> Int {
  if reading is :valid(level) { level } else { 0 }
}

spec fn dry_count(window: [Reading]) -> Int { window.count(reading => reading is :invalid) }
spec fn total_level(window: [Reading]) -> Int { window.sum(reading => level_of(reading)) }

// A value is the mean of the configured number of samples, to the nearest micrometre. A single dry
// sample spoils it, since the others alone would be too few, and be crests without their troughs.
pub spec fn Logger.is_value_of(self, value: Reading, window: [Reading]) -> Bool {
  window.size == @samples_per_value and match value {
    :invalid => dry_count(window) > 0
    :valid(mean) =>
      dry_count(window) == 0 and 2 * (mean * window.size - total_level(window)).abs() <= window.size
  }
}

// Returns the logged value for one window of samples.
pub fn Logger.average(self, window: [Reading]) -> Reading {
  proved require window.size == @samples_per_value
  claim @is_value_of(result, window)

  @sliding_averages(window)[0]
}

// Returns the value of every window in a run of samples, without adding up each one afresh.
pub fn Logger.sliding_averages(self, samples: [Reading]) -> List<Reading> {
  claim result.size == max(samples.size - @samples_per_value + 1, 0)
  claim every first in 0..result.size {
    @is_value_of(result[first], samples[first..first + @samples_per_value])
  }

  width = @samples_per_value
  var values = List<Reading>(), total = 0, dry = 0
  for at, reading in samples {
    invariant values.size == max(at - width + 1, 0)
    invariant total == total_level(samples[values.size..at])
    invariant dry == dry_count(samples[values.size..at])
    invariant every first in 0..values.size {
      @is_value_of(values[first], samples[first..first + width])
    }

    if reading is :valid(level) { total += level } else { dry += 1 }
    if at + 1 < width { continue }
    oldest = samples[values.size]
    prove total == total_level(samples[values.size..at + 1])
    prove dry == dry_count(samples[values.size..at + 1])
    value: Reading = if dry > 0 { :invalid } else { :valid((total + width / 2) / width) }
    prove @is_value_of(value, samples[values.size..values.size + width])
    values.push(value)
    if oldest is :valid(level) { total -= level } else { dry -= 1 }
  }

  values
}
