// Hole spacings, and how they're rounded to what the shop can drill. Both are counted in whole
// tenths of a millimeter, so that "a multiple of the step" is exact.

pub const greatest_step = 500
pub type Step = Int where 1 <= it <= greatest_step

// Holes that are under 10 mm apart would run together, and no chair has room for a 2 m link.
pub const least_spacing = 100
pub const greatest_spacing = 20_000
pub type Spacing = Int where least_spacing <= it <= greatest_spacing

pub fn millimeters(tenths: Int) -> F64 {
  claim if 0 <= tenths <= greatest_spacing { (result * 10.0 - F64(tenths)).abs() <= 1e-9 }

  F64(tenths) / 10.0
}

// Whether a spacing is the multiple of the step that's nearest to a length in millimeters. A tie
// goes to the longer spacing, even if the floats' noise has left the length a hair short of it.
pub spec fn is_nearest(spacing: Int, length: F64, step: Step) -> Bool {
  added = F64(spacing) - length * 10.0
  spacing % step == 0 and 1e-7 - F64(step) / 2.0 <= added <= F64(step) / 2.0 + 1e-6
}

// Far more than the floats' noise, and far less than a shop could measure.
const tie_break = 5e-7

pub fn round_to_step(length: F64, step: Step) -> Int {
  require 0.0 <= length <= 1e5
  claim is_nearest(result, length, step)

  ((length * 10.0 + tie_break) / F64(step)).round().to_int_clamped(0, 2_000_000) * step
}

expect round_to_step(183.26, 1) == 1833
expect round_to_step(183.26, 5) == 1835
expect round_to_step(183.26, 50) == 1850
expect round_to_step(182.4, 50) == 1800
expect round_to_step(175.9, 320) == 1600
expect round_to_step(182.5, 50) == 1850  // A tie goes to the longer spacing.
