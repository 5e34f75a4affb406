// The whole instrument: the sea, the well that it fills, and the logger that samples the well.
import ./logger { Logger, Reading }
import ./sea { Sea }
import ./site { Setup }
import ./well

// The fraction is the golden ratio's, so that the steps fall on every part of a swell in turn. A
// square root is very steep where the levels cross, and steps that kept time with a swell of, say,
// exactly 10 s would always hit or always miss that moment, and misjudge the lag by a tenth.
const steps_per_swell = 64.618_033_988_7

// Without a shorter swell, the steps are sized as if for this one.
const longest_swell_seconds = 60.0

// The well runs for this long before time 0, so that it forgets its starting level.
pub const settling_seconds = 3600.0

// The levels inside and outside the well at one time.
type Levels { inside: F64, surface: F64 }

// A sudden rise of the whole sea, between two times.
pub data Pulse { from: F64, until: F64, height_m: F64 }

// A gauge that can be sampled at any times, in order, from time 0 on.
pub type Gauge {
  well: site.Well,
  sea: Sea,
  step_seconds: F64,
  steps: Int = 0,
  pulse: Pulse? = none,
  reach: F64 = 0.0,  // the inlet's conductance, times the length of a step
  before: Levels,    // one step ago
  now: Levels,
}
  // The well never drains below its inlet.
  claim @now.inside >= @well.inlet_height_m

pub fn mouth(setup: Setup) -> sea.Mouth {
  sea.Mouth {
    height_m: setup.well.inlet_height_m,
    drawdown_coefficient: setup.well.drawdown_coefficient,
  }
}

pub fn Gauge.new(setup: Setup, opening_mm: F64, mode: sea.TideMode) -> Gauge {
  var shortest_swell = longest_swell_seconds
  for swell in setup.sea.swell { shortest_swell = min(shortest_swell, swell.period_s) }
  step_seconds = shortest_swell / steps_per_swell

  still_level = match mode {
    :running(tide) => tide.level_at(-settling_seconds)
    :held_high => setup.sea.highest_tide()
  }

  inlet = setup.well.inlet_height_m
  inside = if still_level > inlet { still_level } else { inlet }
  start = Levels { inside, surface: still_level }
  var gauge = Gauge {
    well: setup.well,
    sea: Sea(setup.sea, mouth(setup), mode, -settling_seconds, step_seconds),
    step_seconds,
    before: start,
    now: start,
  }

  gauge.set_opening(opening_mm)
  gauge
}

// Returns a gauge in the setup's own tide, as that runs from time 0.
pub fn Gauge.running(setup: Setup, opening_mm: F64) -> Gauge {
  Gauge(setup, opening_mm, :running(sea.RunningTide(setup.sea)))
}

pub fn Gauge.set_opening(edit self, opening_mm: F64) {
  well_mm = site.millimetres(@well.diameter_mm)
  @reach = well.conductance(opening_mm, well_mm, @well.discharge_coefficient) * @step_seconds
}

// Puts the well, at the level that it has, in the same sea at another time.
pub fn Gauge.set_sea(edit self, setup: Setup, mode: sea.TideMode) {
  @sea = Sea(setup.sea, mouth(setup), mode, @time(), @step_seconds)
}

pub fn Gauge.set_pulse(edit self, pulse: Pulse) { @pulse = pulse }

fn Gauge.time(self) -> F64 { F64(@steps) * @step_seconds - settling_seconds }

// An inlet that's above water lets the well drain, but only down to its own height.
fn Gauge.step(edit self) {
  // No water comes in while the inlet is dry.
  claim if @now.surface < @well.inlet_height_m { @now.inside <= old @now.inside }

  @steps += 1
  @sea.advance()
  var water = @sea.water()
  if @pulse is some(pulse) and pulse.from <= @time() < pulse.until {
    water.surface += pulse.height_m
    water.head += pulse.height_m
  }

  inlet = @well.inlet_height_m
  outside = if water.surface >= inlet { max(water.head, inlet) } else { inlet }
  @before = @now
  @now = Levels { inside: well.step(@now.inside, outside, @reach), surface: water.surface }
}

// Returns the levels at a time within the latest step.
fn Gauge.levels_at(self, time: F64) -> Levels {
  back = (@time() - time) / @step_seconds
  if back > 1.001 { panic("samples are taken in order") }
  Levels {
    inside: @now.inside + back * (@before.inside - @now.inside),
    surface: @now.surface + back * (@before.surface - @now.surface),
  }
}

pub fn Gauge.sample(edit self, time: F64) -> Reading {
  claim (result is :valid(_)) == (@levels_at(time).surface >= @well.inlet_height_m)

  while @time() < time { @step() }
  levels = @levels_at(time)
  logger.sample(levels.inside, levels.surface >= @well.inlet_height_m)
}

// Returns the logger's value for the interval with this index.
pub fn Gauge.log_value(edit self, logger: Logger, index: Int) -> Reading {
  // It takes just the configured samples, each at its own time, and the value is theirs.
  claim before Gauge.sample(_, time) {
    identical(time, logger.sample_time(index, Gauge.sample.calls.size))
  }

  claim Gauge.sample.calls.size == logger.samples_per_value
  claim logger.is_value_of(result, Gauge.sample.calls.map(call => call.result else :invalid))

  var window = List<Reading>()
  for at in 0..logger.samples_per_value {
    invariant window == Gauge.sample.calls.map(call => call.result else :invalid)

    window.push(@sample(logger.sample_time(index, at)))
  }

  logger.average(window)
}
