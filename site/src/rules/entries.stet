// What a field for a number allows, and reading what's typed in it.
import ./design { Limits }

type Tenths = Decimal(1)

// A field's number and its limits are counted in parts of a unit, so in tenths 25 stands for 2.5.
pub table Precision | parts: F64 {
  whole             | 1.0
  tenths            | 10.0
}

// `subject` is what a complaint calls the field.
pub data Allowed { subject: Text, limits: Limits, precision: Precision = :whole }

// There's none unless the text is a number within the limits, with a whole number of parts.
pub fn Allowed.read(self, typed: Str) -> Int? {
  claim if result is some(count) { @limits.has(count) }

  number = try typed.to_float()
  rounded = (number * @precision.parts).round()
  count = try rounded.to_int()
  if rounded / @precision.parts == number and @limits.has(count) { count } else { none }
}

pub fn Allowed.written(self, count: Int) -> Text {
  match @precision {
    :whole => "{count}"
    :tenths => "{Tenths.units(count)}"
  }
}

// The message for an entry that's turned down.
pub fn Allowed.complaint(self) -> Text {
  range = "from {@written(@limits.least)} to {@written(@limits.most)}"
  match @precision {
    :whole => "{@subject} has to be a whole number {range}."
    :tenths => "{@subject} has to be {range}, in tenths."
  }
}
