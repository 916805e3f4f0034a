// How a hole spacing is written, in the shop's units. The page and both files get theirs from here.
import ./drilling { Units, millimeters, ticks_per_millimeter, ticks_per_sixteenth }

const millimeters_per_inch = 25.4

// A drilled length as it's read off a rule, such as 189.0 or 7 7/16.
pub fn on_rule(ticks: Size, units: Units) -> Text {
  if units == :millimeters { return decimal(ticks, units) }
  (whole, numerator, denominator) = mixed_number(ticks / ticks_per_sixteenth)
  if numerator == 0 { return "{whole}" }
  if whole == 0 { "{numerator}/{denominator}" } else { "{whole} {numerator}/{denominator}" }
}

pub fn with_symbol(ticks: Size, units: Units) -> Text { "{on_rule(ticks, units)} {units.symbol}" }

// For a list with little room, in which 189.0 is just 189.
pub fn brief(ticks: Size, units: Units) -> Text {
  is_whole = units == :millimeters and ticks % ticks_per_millimeter == 0
  if is_whole { "{ticks / ticks_per_millimeter}" } else { on_rule(ticks, units) }
}

// The same length for a spreadsheet, which would read a fraction as a date.
pub fn decimal(ticks: Size, units: Units) -> Text {
  match units {
    :millimeters => millimeters(ticks).to_fixed(1)
    :inches => (millimeters(ticks) / millimeters_per_inch).to_fixed(4)
  }
}

// A constructed length, which is given in millimeters.
pub fn exact(length: F64, units: Units) -> Text {
  match units {
    :millimeters => length.to_fixed(2)
    :inches => (length / millimeters_per_inch).to_fixed(3)
  }
}

// The whole inches, and the numerator and denominator of what's left, in lowest terms.
fn mixed_number(sixteenths: Size) -> (Int, Int, Int) {
  claim result.2 is 1 | 2 | 4 | 8 | 16 and 0 <= result.1 < result.2
  claim 16 * result.0 + result.1 * (16 / result.2) == sixteenths
  claim result.2 == 1 or result.1 % 2 == 1

  var numerator = sixteenths % 16, denominator = 16
  while denominator > 1 and numerator % 2 == 0 {
    numerator /= 2
    denominator /= 2
  }

  (sixteenths / 16, numerator, denominator)
}
