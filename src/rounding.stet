// How heights are rounded to be compared, and numbers to be printed.

// A sum of heights is a hair out in floating point. This takes that off, so that a sum that's
// exactly at its limit isn't over it.
pub fn to_micrometre(height_m: F64) -> F64 { height_m.round_to(6) }

// Compares two heights to the micrometre.
pub fn is_over(height_m: F64, other_m: F64) -> Bool {
  to_micrometre(height_m) > to_micrometre(other_m)
}

// Formats a number with no minus sign on a zero.
pub fn fixed(number: F64, places: Int) -> Text { (number.round_to(places) + 0.0).to_fixed(places) }
