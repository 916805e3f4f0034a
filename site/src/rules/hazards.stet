// What can go wrong along a swing: a strike, a pinch, or links that are close to locking.
import ./design { Design }
import ./dips { Dip, dips }
import ./gaps
import ./geometry { Point }
import ./linkage { Linkage, Position }
import ./pairs { Pair }

// With less leverage than this many degrees, a linkage is stiff to move and wears its pins.
pub const stiff_leverage = 15.0

// A gap that changes by less than this many millimeters isn't closing.
const least_closing = 1.0

// A stretch of the swing, by the driver's angles. It's worst at `angle`, where its measure has
// fallen to `least`, and `at` is the place to look.
pub data Spot { from: Int, angle: Int, to: Int, least: F64, at: Point }

// Which way the footrest is going when a gap closes. A `steady` gap keeps its width, because it's
// beside a joint or the parts cross. They still turn on each other, so a wedge next to it closes.
pub type Closing = opening | tucking | both | steady

pub type Hazard = strike(Pair, Spot) | pinch(Pair, Spot, Closing) | stiff(Spot)

// The width of one pair's gap at each position of a swing.
pub fn widths(design: Design, linkage: Linkage, swing: [Position], pair: Pair) -> List<F64> {
  require pair.is_in(design)

  swing.map(position => gaps.between(design, linkage, position, pair).width)
}

pub fn find(design: Design, linkage: Linkage, swing: [Position]) -> List<Hazard> {
  claim if not result.any(hazard => hazard is :strike(..)) { is_clear(design, linkage, swing) }
  claim if result.all(hazard => hazard is :stiff(..)) { is_finger_safe(design, linkage, swing) }

  var found = List<Hazard>()
  for pair in pairs.all(design) { found.append(of_pair(design, linkage, swing, pair)) }
  leverages = swing.map(position => linkage.leverage(position))
  for dip in dips(leverages, stiff_leverage) {
    found.push(:stiff(spot(swing, leverages, dip, swing[dip.lowest].follower_pin)))
  }

  found
}

// Nothing goes into the floor or an obstacle, and the footrest doesn't go into the seat or the
// back.
pub spec fn is_clear(design: Design, linkage: Linkage, swing: [Position]) -> Bool {
  every pair in pairs.all(design) { is_pair_clear(design, linkage, swing, pair) }
}

spec fn is_pair_clear(design: Design, linkage: Linkage, swing: [Position], pair: Pair) -> Bool {
  every position in swing {
    not (pair.can_collide() and gaps.between(design, linkage, position, pair).width < 0.0)
  }
}

// No gap is narrower than a finger.
pub spec fn is_finger_safe(design: Design, linkage: Linkage, swing: [Position]) -> Bool {
  every pair in pairs.all(design) { is_pair_finger_safe(design, linkage, swing, pair) }
}

spec fn is_pair_finger_safe(
  design: Design,
  linkage: Linkage,
  swing: [Position],
  pair: Pair,
) -> Bool {
  every position in swing {
    not (gaps.between(design, linkage, position, pair).width < F64(design.finger_gap))
  }
}

fn of_pair(design: Design, linkage: Linkage, swing: [Position], pair: Pair) -> List<Hazard> {
  require pair.is_in(design)
  claim never panics
  claim if not result.any(hazard => hazard is :strike(..)) {
    is_pair_clear(design, linkage, swing, pair)
  }

  claim if result.all(hazard => hazard is :stiff(..)) {
    is_pair_finger_safe(design, linkage, swing, pair)
  }

  measured = widths(design, linkage, swing, pair)
  var found = List<Hazard>()
  if pair.can_collide() {
    for dip in dips(measured, 0.0) {
      at = gaps.between(design, linkage, swing[dip.lowest], pair).at
      found.push(:strike(pair, spot(swing, measured, dip, at)))
    }
  }

  for dip in dips(measured, F64(design.finger_gap)) {
    // A gap that closes all the way has been reported as a strike.
    if pair.can_collide() and measured[dip.lowest] < 0.0 { continue }
    at = gaps.between(design, linkage, swing[dip.lowest], pair).at
    found.push(:pinch(pair, spot(swing, measured, dip, at), closing_at(measured, dip.lowest)))
  }

  found
}

fn closing_at(gaps: [F64], narrowest: Size) -> Closing {
  wider = gaps[narrowest] + least_closing
  match (gaps[..narrowest].any(gap => gap >= wider), gaps[narrowest..].any(gap => gap >= wider)) {
    (true, true) => :both
    (true, false) => :opening
    (false, true) => :tucking
    (false, false) => :steady
  }
}

fn spot(swing: [Position], values: [F64], dip: Dip, at: Point) -> Spot {
  Spot {
    from: swing[dip.first].angle,
    angle: swing[dip.lowest].angle,
    to: swing[dip.last].angle,
    least: values[dip.lowest],
    at,
  }
}

pub fn Hazard.spot(self) -> Spot {
  match self {
    :strike(_, spot) | :pinch(_, spot, _) | :stiff(spot) => spot
  }
}

expect closing_at([40.0, 10.0, 10.5], 1) == :opening
expect closing_at([10.0, 20.0], 0) == :tucking
expect closing_at([40.0, 10.0, 40.0], 1) == :both
expect closing_at([-20.0, -20.0], 0) == :steady
expect closing_at([10.0, 10.5], 0) == :steady
