// The whole instrument: the sea, the well that it fills, and the logger that samples the well.
import ./logger { Logger, Reading }
import ./sea { Sea }
import ./site { Site }
import ./well

// With this many steps in each swell, the ripple is within about 3% of the exact flow's.
const steps_per_swell = 64.0
const longest_step_seconds = 1.0

// The well runs for this long before time 0, so that it forgets its starting level.
const settling_seconds = 3600.0

// A gauge that's sampled at even times, starting at time 0.
pub type Gauge {
  well: site.Well,
  sea: Sea,
  steps_per_sample: Int,
  step_seconds: F64,
  reach: F64 = 0.0,  // the inlet's conductance, times the length of a step
  level: F64,
}

// Returns how many equal parts of at most `longest` it takes to cover `seconds`.
pub fn parts(seconds: F64, longest: F64) -> Int {
  (seconds / longest).ceil().to_int() else panic("a site's times are finite")
}

pub fn mouth(site: Site) -> sea.Mouth {
  sea.Mouth {
    height_m: site.well.inlet_height_m,
    drawdown_coefficient: site.well.drawdown_coefficient,
  }
}

pub fn Gauge.new(site: Site, opening_mm: F64, sample_seconds: F64, mode: sea.TideMode) -> Gauge {
  var longest_step = longest_step_seconds
  for swell in site.sea.swell {
    longest_step = min(longest_step, swell.period_s / steps_per_swell)
  }

  steps_per_sample = parts(sample_seconds, longest_step)
  step_seconds = sample_seconds / F64(steps_per_sample)

  settling_steps = parts(settling_seconds, step_seconds)
  start = -F64(settling_steps) * step_seconds
  still_level = match mode {
    :running => site.sea.tide_at(start)
    :held_high => site.sea.highest_tide()
  }

  var gauge = Gauge {
    well: site.well,
    sea: Sea(site.sea, mouth(site), mode, start, step_seconds),
    steps_per_sample,
    step_seconds,
    level: max(still_level, site.well.inlet_height_m),
  }

  gauge.set_opening(opening_mm)
  for _ in 0..settling_steps { gauge.step() }
  gauge
}

pub fn Gauge.set_opening(edit self, opening_mm: F64) {
  well_mm = site.millimetres(@well.diameter_mm)
  @reach = well.conductance(opening_mm, well_mm, @well.discharge_coefficient) * @step_seconds
}

// An inlet that's above water lets the well drain, but only down to its own height.
fn Gauge.step(edit self) {
  @sea.advance()
  water = @sea.water()
  inlet = @well.inlet_height_m
  outside = if water.surface >= inlet { max(water.head, inlet) } else { inlet }
  @level = well.step(@level, outside, @reach)
}

// Takes a sample, and moves on to the time of the next one.
pub fn Gauge.sample(edit self) -> Reading {
  claim (result is :valid(_)) == ((old @sea).water().surface >= old @well.inlet_height_m)

  reading = logger.sample(@level, @sea.water().surface >= @well.inlet_height_m)
  for _ in 0..@steps_per_sample { @step() }
  reading
}

// Runs through one logging interval, whose first samples make its value. The gauge must have been
// made with this logger's time between samples.
pub fn Gauge.log_value(edit self, logger: Logger) -> Reading {
  var window = List<Reading>()
  for _ in 0..logger.samples_per_value { window.push(@sample()) }
  for _ in logger.samples_per_value..logger.samples_per_interval() { _ = @sample() }
  logger.average(window)
}
