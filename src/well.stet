// The water inside the well, and the inlet that it passes through.

pub const gravity = 9.80665  // m/s²
const days_per_month = 30.0

// Returns the diameter that's still open, after growth has spread in from all round the rim.
pub fn opening_mm(inlet_mm: F64, growth_mm_per_month: F64, days: F64) -> F64 {
  max(inlet_mm - 2.0 * growth_mm_per_month * days / days_per_month, 0.0)
}

// Returns how fast the level moves, in m/s, when it's one metre from the level outside. This is
// Torricelli's law, with the jet spread over the well's whole section.
pub fn conductance(opening_mm: F64, well_mm: F64, discharge_coefficient: F64) -> F64 {
  ratio = opening_mm / well_mm
  discharge_coefficient * ratio * ratio * (2.0 * gravity).sqrt()
}

// Returns how far the level moves in one step of time, in metres. `reach` is the conductance times
// the length of the step.
//
// The flow is set by the difference that's left at the end of the step (backward Euler). The
// difference at its start would make the level chatter, since a square root is so steep near zero.
fn movement(difference: F64, reach: F64) -> F64 {
  require 0.0 <= difference <= 1000.0, 0.0 <= reach <= 5.0
  claim 0.0 <= result <= difference + 1e-10

  // It moves by `reach` times the square root of what's left. Both sides are squared here.
  claim (result * result - reach * reach * (difference - result)).abs() <= 1e-8

  // This is the square root of what's left, which solves root² + reach × root = difference.
  root = ((reach * reach + 4.0 * difference).sqrt() - reach) / 2.0
  max(reach * root, 0.0)
}

// Returns the level after one step of time.
pub fn step(level: F64, outside: F64, reach: F64) -> F64 {
  require 0.0 <= level <= 1000.0, 0.0 <= outside <= 1000.0, 0.0 <= reach <= 5.0

  // The level moves toward the one outside, and never past it.
  claim min(level, outside) <= result <= max(level, outside)
  claim ((result - level).abs() - movement((outside - level).abs(), reach)).abs() <= 1e-9

  moved = movement((outside - level).abs(), reach)

  // Only rounding could carry the level past the one outside.
  if outside > level { min(level + moved, outside) } else { max(level - moved, outside) }
}
