// The sea outside the well: tide, swell and current, and how they press on the inlet. Heights are
// in metres above the seabed.
import math { tau }
import ./rounding { is_over }
import ./well { gravity }
import ./year { days_per_year, moments_per_year, seconds_per_moment }

// A tide hardly rises if it stays under this share of the rate that its parts could reach together.
const least_rise_share = 0.1

pub type Height = F64 where 0.0 <= it <= 200.0, "must be from 0 to 200"
type Depth = F64 where 0.1 <= it <= 100.0, "must be from 0.1 to 100"
type Amplitude = F64 where 0.001 <= it <= 20.0, "must be from 0.001 to 20"
type TidePeriod = F64 where 1.0 <= it <= 200_000.0, "must be from 1 to 200000"
type SwellPeriod = F64 where 2.0 <= it <= 600.0, "must be from 2 to 600"
type Degrees = F64 where -360.0 <= it <= 360.0, "must be from -360 to 360"
type Speed = F64 where -10.0 <= it <= 10.0, "must be from -10 to 10"

// A tide or a swell peaks when `phase_deg` of its period has passed since time 0.
pub data Tide {
  name: Text = "",
  amplitude_m: Amplitude,
  period_h: TidePeriod,
  phase_deg: Degrees = 0.0,
}

// The height is from trough to crest.
pub data Swell { height_m: Amplitude, period_s: SwellPeriod, phase_deg: Degrees = 0.0 }

// The tidal part follows the tide's rise and fall, and reaches `tidal_m_s` on the fastest flood.
pub data Current { steady_m_s: Speed = 0.0, tidal_m_s: Speed = 0.0 }

pub data Conditions {
  mean_depth_m: Depth,
  tides: List<Tide>,
  swell: List<Swell> = [],
  current: Current = Current {},
}

// Where the inlet is, and the share of a passing stream's velocity head that it loses to suction.
pub data Mouth { height_m: F64, drawdown_coefficient: F64 }

// The sea at one instant.
pub data Water {
  surface: F64,
  head: F64,  // the level that the pressure at the inlet would hold up in the well
}

fn Tide.frequency(self) -> F64 { tau / (@period_h * 3600.0) }
fn Tide.angle(self, time: F64) -> F64 { @frequency() * time - @phase_deg.to_radians() }

fn Tide.phasor(self, start: F64, step: F64) -> Phasor { Phasor(@angle(start), @frequency() * step) }

// Returns how fast this part of the tide rises at its fastest, in m/s.
fn Tide.peak_rise(self) -> F64 { @amplitude_m * @frequency() }

// Its height follows the cosine of its angle, so its rise follows the sine.
fn Tide.rise(self, sine: F64) -> F64 { -@peak_rise() * sine }

fn Tide.hours_later(self, hours: F64) -> Tide {
  Tide { ..self, phase_deg: (@phase_deg - 360.0 * hours / @period_h) % 360.0 }
}

fn height_at(parts: [Tide], time: F64) -> F64 {
  parts.sum(part => part.amplitude_m * part.angle(time).cos())
}

fn rise_at(parts: [Tide], time: F64) -> F64 { parts.sum(part => part.rise(part.angle(time).sin())) }

// Returns the most that `rise_at` gives at any moment of a year. That's a great many sines, so they
// come from phasors.
fn fastest_rise(parts: [Tide]) -> F64 {
  var phasors = parts.map(part => part.phasor(0.0, F64(seconds_per_moment)))
  var fastest = 0.0
  for _ in 0..moments_per_year {
    var rise = 0.0
    for at, part in parts {
      rise += part.rise(phasors[at].sin)
      phasors[at].turn()
    }

    if rise > fastest { fastest = rise }
  }

  fastest
}

// Returns the swell with its time 0 moved on by this many seconds.
pub fn Swell.seconds_later(self, seconds: F64) -> Swell {
  Swell { ..self, phase_deg: (@phase_deg - 360.0 * seconds / @period_s) % 360.0 }
}

// Returns the true tide, which a perfect gauge would record. Times are in seconds.
pub fn Conditions.tide_at(self, time: F64) -> F64 { @mean_depth_m + height_at(@tides, time) }

pub fn Conditions.highest_tide(self) -> F64 { @mean_depth_m + @tides.sum(tide => tide.amplitude_m) }

pub fn Conditions.highest_crest(self) -> F64 {
  @highest_tide() + @swell.sum(swell => swell.height_m / 2.0)
}

// Whether the tide, less half the height of every swell, is below the inlet, to the micrometre.
pub fn Conditions.is_dry_at(self, inlet_height_m: F64, time: F64) -> Bool {
  trough = @tide_at(time) - @swell.sum(swell => swell.height_m / 2.0)
  is_over(inlet_height_m, trough)
}

// Returns the tidal current, in m/s, for each m/s that the tide rises. It looks through a whole
// year, so it's slow.
fn Conditions.current_per_rise(self) -> F64 {
  if @current.tidal_m_s == 0.0 { return 0.0 }
  fastest = fastest_rise(@tides)
  together = @tides.sum(tide => tide.peak_rise())

  // Going by a tide that hardly rises would make the ebb endlessly fast.
  @current.tidal_m_s / if fastest < least_rise_share * together { together } else { fastest }
}

fn Mouth.drawdown(self, speed: F64) -> F64 {
  @drawdown_coefficient * speed * speed / (2.0 * gravity)
}

// The tide as it runs from some time 0, and the current that goes with it. The current for each
// rise is found once, from the site's own year, and holds wherever time 0 is moved to.
pub type RunningTide {
  mean_depth_m: F64,
  parts: List<Tide>,
  steady_m_s: F64,
  current_per_rise: F64,
}

pub fn RunningTide.new(conditions: Conditions) -> RunningTide {
  RunningTide {
    mean_depth_m: conditions.mean_depth_m,
    parts: conditions.tides,
    steady_m_s: conditions.current.steady_m_s,
    current_per_rise: conditions.current_per_rise(),
  }
}

// Returns the same tide with its time 0 moved on by whole days, to the stretch of this many hours
// in which it runs hardest in a year.
pub fn RunningTide.at_springs(self, hours: Int) -> RunningTide {
  squared_rises =
    List.filled_by(24 * days_per_year + hours, hour => rise_at(@parts, 3600.0 * F64(hour)).powi(2))
  strengths = List.filled_by(days_per_year, day => squared_rises[24 * day..24 * day + hours].sum())
  day = strengths.find_max_by(strength => strength) else panic("a year has a day")
  RunningTide { ..self, parts: @parts.map(part => part.hours_later(F64(24 * day))) }
}

pub fn RunningTide.level_at(self, time: F64) -> F64 { @mean_depth_m + height_at(@parts, time) }

// Returns the tide, less the current's suction, as the inlet would feel it with no swell.
pub fn RunningTide.head_at(self, mouth: Mouth, time: F64) -> F64 {
  speed = @steady_m_s + rise_at(@parts, time) * @current_per_rise
  @level_at(time) - mouth.drawdown(speed)
}

// Solves ω² = g k tanh(k d) for the wave number k, by Newton's method from Eckart's estimate.
fn wave_number(frequency: F64, depth: F64) -> F64 {
  deep = frequency * frequency * depth / gravity
  var kd = deep / deep.tanh().sqrt()
  for _ in 0..6 {
    tanh = kd.tanh()
    kd -= (kd * tanh - deep) / (tanh + kd * (1.0 - tanh * tanh))
  }

  kd / depth
}

// An angle that turns by the same amount at each step, which is much cheaper than a new cosine.
type Phasor { cos: F64, sin: F64, step_cos: F64, step_sin: F64 }

fn Phasor.new(angle: F64, step: F64) -> Phasor {
  Phasor { cos: angle.cos(), sin: angle.sin(), step_cos: step.cos(), step_sin: step.sin() }
}

fn Phasor.turn(edit self) {
  (@cos, @sin) = (@cos * @step_cos - @sin * @step_sin, @sin * @step_cos + @cos * @step_sin)
}

// A tide or a swell as it runs, with the amplitude of each of its effects. A swell's water moves
// fastest under its crest, and a tide's moves fastest a quarter of a period earlier.
type Wave {
  phasor: Phasor,
  surface: F64,
  head: F64,
  crest_speed: F64 = 0.0,
  flood_speed: F64 = 0.0,
}

fn tide_wave(tide: Tide, current_per_rise: F64, start: F64, step: F64) -> Wave {
  Wave {
    phasor: tide.phasor(start, step),
    surface: tide.amplitude_m,
    head: tide.amplitude_m,
    flood_speed: tide.peak_rise() * current_per_rise,
  }
}

// By linear wave theory, a swell's pressure and speed fade below the surface.
fn swell_wave(swell: Swell, depth: F64, mouth: Mouth, start: F64, step: F64) -> Wave {
  frequency = tau / swell.period_s
  k = wave_number(frequency, depth)
  amplitude = swell.height_m / 2.0
  at_inlet = (k * min(mouth.height_m, depth)).cosh()
  Wave {
    phasor: Phasor(frequency * start - swell.phase_deg.to_radians(), frequency * step),
    surface: amplitude,
    head: amplitude * at_inlet / (k * depth).cosh(),
    crest_speed: amplitude * frequency * at_inlet / (k * depth).sinh(),
  }
}

// Whether the tide runs as this one does, or stands at its highest so that the inlet is as deep as
// it gets.
pub type TideMode = running(RunningTide) | held_high

// The sea as it moves through time in equal steps.
pub type Sea { still_level: F64, steady_speed: F64, waves: List<Wave>, mouth: Mouth }

pub fn Sea.new(conditions: Conditions, mouth: Mouth, mode: TideMode, start: F64, step: F64) -> Sea {
  swells =
    conditions.swell.map(swell => swell_wave(swell, conditions.mean_depth_m, mouth, start, step))
  steady_speed = conditions.current.steady_m_s
  match mode {
    :held_high => Sea { still_level: conditions.highest_tide(), steady_speed, waves: swells, mouth }
    :running(tide) => {
      tides = tide.parts.map(part => tide_wave(part, tide.current_per_rise, start, step))
      Sea { still_level: tide.mean_depth_m, steady_speed, waves: tides + swells, mouth }
    }
  }
}

pub fn Sea.advance(edit self) {
  for edit wave in @waves { wave.phasor.turn() }
}

pub fn Sea.water(self) -> Water {
  var surface = @still_level, head = @still_level, speed = @steady_speed
  for wave in @waves {
    surface += wave.surface * wave.phasor.cos
    head += wave.head * wave.phasor.cos
    speed += wave.crest_speed * wave.phasor.cos - wave.flood_speed * wave.phasor.sin
  }

  Water { surface, head: head - @mouth.drawdown(speed) }
}
