// Hole spacings, and how they're rounded to what the shop can drill. They're counted in ticks, of
// which a tenth of a millimeter and a sixteenth of an inch both have a whole number. So "a multiple
// of the pitch" is exact in either.

pub const ticks_per_millimeter = 80
pub const ticks_per_tenth = 8
pub const ticks_per_sixteenth = 127

// What the shop's rules and jigs are marked in.
pub table Units | label: Str    | symbol: Str {
  millimeters   | "Millimeters" | "mm"
  inches        | "Inches"      | "in"
}

// The step as the designer types it, in tenths of a millimeter.
pub const greatest_step = 500
pub type Step = Int where 1 <= it <= greatest_step

// What spacings are rounded to, in ticks. That's the step, or in Inches a sixteenth.
pub type Pitch = Int where ticks_per_tenth <= it <= greatest_step * ticks_per_tenth

// Holes that are under 10 mm apart would run together, and no chair has room for a 2 m link.
pub const least_spacing = 10 * ticks_per_millimeter
pub const greatest_spacing = 2000 * ticks_per_millimeter
pub type Spacing = Int where least_spacing <= it <= greatest_spacing

pub fn millimeters(ticks: Int) -> F64 {
  claim if 0 <= ticks <= greatest_spacing { (result * 80.0 - F64(ticks)).abs() <= 8e-9 }

  F64(ticks) / F64(ticks_per_millimeter)
}

// Whether a spacing is the multiple of the pitch that's nearest to a length in millimeters. A tie
// goes to the longer spacing, even if the floats' noise has left the length a hair short of it.
pub spec fn is_nearest(spacing: Int, length: F64, pitch: Pitch) -> Bool {
  added = F64(spacing) - length * 80.0
  spacing % pitch == 0 and 8e-7 - F64(pitch) / 2.0 <= added <= F64(pitch) / 2.0 + 8e-6
}

// Far more than the floats' noise, and far less than a shop could measure.
const tie_break = 4e-6

pub fn round_to_pitch(length: F64, pitch: Pitch) -> Int {
  require 0.0 <= length <= 1e5
  claim is_nearest(result, length, pitch)

  ticks = length * F64(ticks_per_millimeter)
  ((ticks + tie_break) / F64(pitch)).round().to_int_clamped(0, 2_000_000) * pitch
}

fn drilled(length: F64, step: Step) -> F64 {
  millimeters(round_to_pitch(length, step * ticks_per_tenth))
}

expect drilled(183.26, 1) == 183.3
expect drilled(183.26, 5) == 183.5
expect drilled(183.26, 50) == 185.0
expect drilled(182.4, 50) == 180.0
expect drilled(175.9, 320) == 160.0
expect drilled(182.5, 50) == 185.0  // A tie goes to the longer spacing.

test "a length goes to the nearest sixteenth of an inch, and a tie to the longer" {
  for sixteenths in 1..1300 {
    tie = (F64(sixteenths) - 0.5) / 16.0 * 25.4
    expect millimeters(round_to_pitch(tie, ticks_per_sixteenth)).is_near(tie + 25.4 / 32.0, 1e-9)
    expect millimeters(round_to_pitch(tie - 1e-6, ticks_per_sixteenth))
      .is_near(tie - 25.4 / 32.0, 1e-9)
  }
}
