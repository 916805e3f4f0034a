// The three measures that are charted along the swing.
import ./gaps
import ./hazards
import ./linkage { Position }
import ./pairs
import ./study { Study }

// A chart's lane runs from 0 up to `full`.
pub table Gauge | label: Str        | unit: Str | full: F64 {
  floor         | "Floor clearance" | " mm"     | 200.0
  gap           | "Narrowest gap"   | " mm"     | 100.0
  leverage      | "Leverage"        | "°"       | 90.0
}

pub fn Gauge.read(self, study: Study, position: Position) -> F64 {
  if self == :leverage { return study.linkage.leverage(position) }
  var least = F64.infinity()
  for pair in pairs.all(study.design) {
    if (pair.other == :floor) == (self == :floor) {
      least = min(least, gaps.between(study.design, study.linkage, position, pair).width)
    }
  }

  // A depth below the floor means something, but a gap that has closed is just closed.
  if self == :gap { max(least, 0.0) } else { least }
}

pub fn Gauge.least(self, study: Study) -> F64 {
  study.swing.map(position => @read(study, position)).min() else panic("a swing has a start")
}

// A reading under this is too low.
pub fn Gauge.limit(self, study: Study) -> F64 {
  if self == :leverage { hazards.stiff_leverage } else { F64(study.design.finger_gap) }
}

// A reading that's too low is rounded down, so that it never seems to meet the limit.
pub fn Gauge.text(self, study: Study, reading: F64) -> Text {
  shown = if reading < @limit(study) { reading.floor() } else { reading }
  "{shown.to_fixed(0)}{@unit}"
}
