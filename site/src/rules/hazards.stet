// What can go wrong along a swing: a strike, a pinch, or links that are close to locking.
import ./angles { full_turn, is_between }
import ./design { Design }
import ./dips { Dip, dips }
import ./gaps
import ./geometry { Point }
import ./grazes { Graze }
import ./linkage { Linkage, Position }
import ./pairs { Pair }
import ./route { Route }

// With less leverage than this many degrees, a linkage is stiff to move and wears its pins.
pub const stiff_leverage = 15.0

// A gap that changes by less than this many millimeters isn't closing.
const least_closing = 1.0

// A stretch of the swing, by the driver's angles. It's worst at `angle`, where its measure has
// fallen to `least`, and `at` is the place to look.
pub data Spot { from: Int, angle: Int, to: Int, least: F64, at: Point }

pub fn Spot.spans(self, angle: Int) -> Bool { is_between(angle, @from, @to) }

// Which way the footrest is going when a gap closes. A `steady` gap keeps its width, because it's
// beside a joint or the parts cross. They still turn on each other, so a wedge next to it closes.
pub type Closing = opening | tucking | both | steady

pub type Hazard = strike(Pair, Spot) | pinch(Pair, Spot, Closing) | stiff(Spot)

pub fn Hazard.is_strike(self) -> Bool { self is :strike(..) }

pub fn has_strike(found: [Hazard]) -> Bool { found.any(hazard => hazard.is_strike()) }

// The width of one pair's gap at each position of a swing.
pub fn widths(design: Design, linkage: Linkage, swing: [Position], pair: Pair) -> List<F64> {
  require pair.is_in(design)

  swing.map(position => gaps.between(design, linkage, position, pair).width)
}

pub fn find(design: Design, linkage: Linkage, route: Route, swing: [Position]) -> List<Hazard> {
  proved require route.start.abs() <= 3 * full_turn, route.end.abs() <= 3 * full_turn
  claim if not has_strike(result) { is_clear(design, linkage, swing) }
  claim if result.all(hazard => hazard is :stiff(..)) { is_finger_safe(design, linkage, swing) }

  var found = List<Hazard>()
  for pair in pairs.all(design) { found.append(at_samples(design, linkage, swing, pair)) }
  found.append(stiff_stretches(linkage, swing))

  // Only a swing that would be called clear needs a look between its samples.
  if route.defect is none and not has_strike(found) {
    found.append(grazes.find(design, linkage, route).map(of_graze))
  }

  // A gap that closes all the way, at a sample or between two, is a strike and not also a pinch.
  found.filter(hazard => not closes_to_strike(hazard, found))
}

// Nothing goes into the floor or an obstacle, and the footrest doesn't go into the seat or the
// back.
pub spec fn is_clear(design: Design, linkage: Linkage, swing: [Position]) -> Bool {
  every pair in pairs.all(design) { is_pair_clear(design, linkage, swing, pair) }
}

spec fn is_pair_clear(design: Design, linkage: Linkage, swing: [Position], pair: Pair) -> Bool {
  every position in swing {
    not (pair.can_collide() and gaps.between(design, linkage, position, pair).width < 0.0)
  }
}

// No gap is narrower than a finger.
pub spec fn is_finger_safe(design: Design, linkage: Linkage, swing: [Position]) -> Bool {
  every pair in pairs.all(design) { is_pair_finger_safe(design, linkage, swing, pair) }
}

spec fn is_pair_finger_safe(
  design: Design,
  linkage: Linkage,
  swing: [Position],
  pair: Pair,
) -> Bool {
  every position in swing {
    not (gaps.between(design, linkage, position, pair).width < F64(design.finger_gap))
  }
}

// Each stretch of samples in which a pair collides, and each in which it's within a finger's width.
fn at_samples(design: Design, linkage: Linkage, swing: [Position], pair: Pair) -> List<Hazard> {
  require pair.is_in(design)
  claim never panics
  claim if not has_strike(result) { is_pair_clear(design, linkage, swing, pair) }

  claim if result.all(hazard => hazard is :stiff(..)) {
    is_pair_finger_safe(design, linkage, swing, pair)
  }

  measured = widths(design, linkage, swing, pair)
  var found = List<Hazard>()
  if pair.can_collide() {
    for dip in dips(measured, 0.0) {
      at = gaps.between(design, linkage, swing[dip.lowest], pair).at
      found.push(:strike(pair, spot(swing, measured, dip, at)))
    }
  }

  for dip in dips(measured, F64(design.finger_gap)) {
    at = gaps.between(design, linkage, swing[dip.lowest], pair).at
    found.push(:pinch(pair, spot(swing, measured, dip, at), closing_at(measured, dip.lowest)))
  }

  found
}

fn of_graze(graze: Graze) -> Hazard {
  Graze { pair, angle, gap } = graze
  :strike(pair, Spot { from: angle, angle, to: angle, least: gap.width, at: gap.at })
}

fn stiff_stretches(linkage: Linkage, swing: [Position]) -> List<Hazard> {
  leverages = swing.map(position => linkage.leverage(position))
  dips(leverages, stiff_leverage)
    .map(dip => Hazard.stiff(spot(swing, leverages, dip, swing[dip.lowest].follower_pin)))
}

// Whether a hazard is a pinch in whose stretch the same two parts strike.
fn closes_to_strike(hazard: Hazard, found: [Hazard]) -> Bool {
  :pinch(pinched, stretch, _) = hazard else return false
  found.any(it => it is :strike(pair, spot) and pair == pinched and stretch.spans(spot.angle))
}

fn closing_at(gaps: [F64], narrowest: Size) -> Closing {
  wider = gaps[narrowest] + least_closing
  match (gaps[..narrowest].any(gap => gap >= wider), gaps[narrowest..].any(gap => gap >= wider)) {
    (true, true) => :both
    (true, false) => :opening
    (false, true) => :tucking
    (false, false) => :steady
  }
}

fn spot(swing: [Position], values: [F64], dip: Dip, at: Point) -> Spot {
  Spot {
    from: swing[dip.first].angle,
    angle: swing[dip.lowest].angle,
    to: swing[dip.last].angle,
    least: values[dip.lowest],
    at,
  }
}

pub fn Hazard.spot(self) -> Spot {
  match self {
    :strike(_, spot) | :pinch(_, spot, _) | :stiff(spot) => spot
  }
}

expect closing_at([40.0, 10.0, 10.5], 1) == :opening
expect closing_at([10.0, 20.0], 0) == :tucking
expect closing_at([40.0, 10.0, 40.0], 1) == :both
expect closing_at([-20.0, -20.0], 0) == :steady
expect closing_at([10.0, 10.5], 0) == :steady
