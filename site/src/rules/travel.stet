// How far the driver can turn before the links lock.
//
// They lock when the footrest's holes come into line with the follower. That depends only on the
// distance from the driver's pin to the follower's pivot, which grows steadily as the driver turns
// away from that pivot. So the locks come from the law of cosines, and none can hide between two
// samples of the motion.
import ./angles { cosine, full_turn, half_turn, off_zero }
import ./drilling { millimeters }
import ./geometry { Point, is_within, squared_distance }
import ./joints { side_squared, spans }
import ./linkage { Linkage, Position }

// Friction jams real links a little before they're exactly in line, so this many degrees of
// leverage counts as none.
pub const locking_leverage = 3.0
const locking_cosine: F64 = locking_leverage.to_radians().cos()

// The links fold up once the driver is within `folded` of pointing at the other pivot, and pull
// straight once it's `straight` away. A lock that never comes is just outside the half turn.
pub data Travel { folded: Int, straight: Int }
  where -1 <= folded <= half_turn and 0 <= straight <= half_turn + 1

// All the angles that the driver can get to from some angle. `low` and `high` are the locks.
pub type Range = endless | between(low: Int, high: Int)

// At this angle the links meet, with the bend that they were put together with, and have 3° of
// leverage. The cosine of 3° is between 0.99862 and 0.99863.
pub spec fn moves_freely(linkage: Linkage, angle: Int) -> Bool {
  linkage.position(angle) is some(position)
    and linkage.lean(position) > 0.0
    and alignment(linkage, position).abs() <= 0.99863 * full_alignment(linkage) + 0.001
}

// At this angle the links don't meet, or have no more than 3° of leverage.
pub spec fn is_jammed(linkage: Linkage, angle: Int) -> Bool {
  position = linkage.position(angle) else return true
  alignment(linkage, position).abs() >= 0.99862 * full_alignment(linkage) - 0.001
}

// The cosine of the corner at the follower's pin, times the lengths of the two bars at that pin.
spec fn alignment(linkage: Linkage, position: Position) -> F64 {
  (position.follower_pin - position.driver_pin).dot(position.follower_pin - linkage.follower_pivot)
}

spec fn full_alignment(linkage: Linkage) -> F64 {
  millimeters(linkage.bracket) * millimeters(linkage.follower)
}

pub fn Travel.of_linkage(linkage: Linkage) -> Travel {
  claim every angle: Int {
    if result.is_free(angle) { moves_freely(linkage, angle) }
  }

  // A lock's own angle is rounded, so it may fall on either side.
  claim every angle: Int {
    if not (result.folded <= off_zero(angle) <= result.straight) { is_jammed(linkage, angle) }
  }

  // But one at either end of the half turn has no far side, so the links jam right there.
  claim every angle: Int {
    if off_zero(angle) == result.folded == 0 or off_zero(angle) == result.straight == half_turn {
      is_jammed(linkage, angle)
    }
  }

  proof angles.cosine_ends()
  folded = cosine_at(linkage, locking_cosine)
  straight = cosine_at(linkage, -locking_cosine)
  travel = Travel {
    folded: if folded > 1.0 { -1 } else { angles.arccosine(folded) },
    straight: if straight < -1.0 { half_turn + 1 } else { angles.arccosine(straight) },
  }

  prove every angle: Int {
    if travel.is_free(angle) { moves_freely(linkage, angle) }
  } by {
    cosines_decide(linkage, angle)
  }

  travel
}

// The cosine of the driver's angle, given that of the corner at the follower's pin. It's outside -1
// to 1 if the corner never gets there.
fn cosine_at(linkage: Linkage, corner: F64) -> F64 {
  proved require corner.abs() <= 1.0
  claim result.abs() <= 1e6

  (panel, driver) = (millimeters(linkage.side_panel), millimeters(linkage.driver))
  diagonal_squared =
    side_squared(millimeters(linkage.bracket), millimeters(linkage.follower), corner)
  (panel * panel + driver * driver - diagonal_squared) / (2.0 * panel * driver)
}

// The links are free while the driver's cosine is between those of the two locks, and only then.
proof fn cosines_decide(linkage: Linkage, angle: Int) {
  spec turned = cosine(off_zero(angle))
  spec folded = cosine_at(linkage, locking_cosine)
  spec straight = cosine_at(linkage, -locking_cosine)
  claim if straight <= turned <= folded { moves_freely(linkage, angle) }
  claim if turned >= folded or turned <= straight { is_jammed(linkage, angle) }

  spec bracket = millimeters(linkage.bracket)
  spec follower = millimeters(linkage.follower)
  spec diagonal = linkage.diagonal_squared(angle)
  diagonal_grows(linkage, turned, locking_cosine)
  diagonal_grows(linkage, turned, -locking_cosine)
  leverage_leaves_margin(bracket, follower, diagonal)
  if linkage.position(angle) is some(position) {
    corner_follows_diagonal(
      position.driver_pin, position.follower_pin, linkage.follower_pivot, bracket, follower,
      diagonal,
    )
  }
}

// The diagonal gets longer as the driver's cosine falls.
proof fn diagonal_grows(linkage: Linkage, turned: F64, corner: F64) {
  require turned.abs() <= 1.0, corner.abs() <= 1.0

  spec diagonal = side_squared(millimeters(linkage.side_panel), millimeters(linkage.driver), turned)
  spec at_corner = side_squared(millimeters(linkage.bracket), millimeters(linkage.follower), corner)
  claim if turned <= cosine_at(linkage, corner) { diagonal >= at_corner - 1e-5 }
  claim if turned >= cosine_at(linkage, corner) { diagonal <= at_corner + 1e-5 }
  claim diagonal.abs() <= 2e7
}

// With 3° of leverage, even the shortest bars are clear of lying in line.
proof fn leverage_leaves_margin(bracket: F64, follower: F64, diagonal: F64) {
  require 10.0 <= bracket <= 2000.0, 10.0 <= follower <= 2000.0, diagonal.abs() <= 2e7
  claim if side_squared(bracket, follower, locking_cosine) - 1e-5
      <= diagonal
      <= side_squared(bracket, follower, -locking_cosine) + 1e-5 {
    joints.can_bridge(diagonal, bracket, follower, 0.21)
  }
}

// The law of cosines again, for the corner at the follower's pin.
proof fn corner_follows_diagonal(
  from: Point,
  pin: Point,
  to: Point,
  bracket: F64,
  follower: F64,
  diagonal: F64,
) {
  require is_within(from, 1e4), is_within(pin, 2e4), is_within(to, 1e4)
  require 10.0 <= bracket <= 2000.0, 10.0 <= follower <= 2000.0, diagonal.abs() <= 2e7
  require spans(from, pin, bracket), spans(to, pin, follower)
  require (squared_distance(from, to) - diagonal).abs() <= 1e-4

  spec corner = (pin - from).dot(pin - to)
  spec full = bracket * follower
  spec folded = side_squared(bracket, follower, locking_cosine)
  spec straight = side_squared(bracket, follower, -locking_cosine)
  claim if folded - 1e-5 <= diagonal <= straight + 1e-5 { corner.abs() <= 0.99863 * full + 0.001 }
  claim if diagonal <= folded + 1e-5 or diagonal >= straight - 1e-5 {
    corner.abs() >= 0.99862 * full - 0.001
  }
}

// How many ticks the bracket and the follower have to spare when the driver points
// at the other pivot, and when it points away. Where that's negative, they can't meet at all.
pub fn slack(linkage: Linkage) -> (Int, Int) {
  (
    (linkage.side_panel - linkage.driver).abs() - (linkage.bracket - linkage.follower).abs(),
    linkage.bracket + linkage.follower - linkage.side_panel - linkage.driver,
  )
}

pub fn Travel.is_free(self, angle: Int) -> Bool { @folded < off_zero(angle) < @straight }

pub fn Travel.range_around(self, start: Int) -> Range {
  require -half_turn <= start <= half_turn, @is_free(start)
  claim if result is :endless {
    every angle: Int { @is_free(angle) }
  }

  claim if result is :between(low, high) {
    low < start < high <= low + full_turn and not @is_free(low) and not @is_free(high)
  }

  claim if result is :between(low, high) {
    every angle in low + 1..high { @is_free(angle) }
  }

  can_fold = @folded >= 0
  can_straighten = @straight <= half_turn
  if not can_fold and not can_straighten { return :endless }
  if not can_fold { return :between(-@straight, @straight) }
  far = if can_straighten { @straight } else { full_turn - @folded }
  if start > 0 { :between(@folded, far) } else { :between(-far, -@folded) }
}

// The links move freely at every angle of the range, whose locks are a turn apart at most.
pub spec fn is_free_range(linkage: Linkage, range: Range) -> Bool {
  if range is :between(low, high) and not (-full_turn <= low < high <= min(low, 0) + full_turn) {
    return false
  }

  every angle: Int {
    if range.has(angle) { moves_freely(linkage, angle) }
  }
}

// The range isn't cut short: the links jam at each of its locks, or a hundredth of a degree on.
pub spec fn is_whole_range(linkage: Linkage, range: Range) -> Bool {
  :between(low, high) = range else return true
  jams_within(linkage, low - 1, low) and jams_within(linkage, high, high + 1)
}

pub spec fn jams_within(linkage: Linkage, from: Int, to: Int) -> Bool {
  any angle: Int { from <= angle <= to and is_jammed(linkage, angle) }
}

// All the angles that a linkage's driver can get to from a free one.
pub fn range_of(linkage: Linkage, start: Int) -> Range {
  proved require -half_turn <= start <= half_turn, Travel.of_linkage(linkage).is_free(start)
  claim result.has(start) and is_free_range(linkage, result)
  claim is_whole_range(linkage, result)

  range = Travel.of_linkage(linkage).range_around(start)
  proof if range is :between(low, high) {
    prove is_jammed(linkage, low) or is_jammed(linkage, low - 1)
    prove is_jammed(linkage, high) or is_jammed(linkage, high + 1)
  }

  range
}

// Every range that the linkage can be put together in. A second is the mirror image of the first.
pub fn all_ranges(linkage: Linkage) -> List<Range> {
  claim every range in result {
    is_free_range(linkage, range) and is_whole_range(linkage, range)
  }

  travel = Travel.of_linkage(linkage)
  start = travel.folded + 1
  if start > half_turn or not travel.is_free(start) { return [] }
  range = range_of(linkage, start)
  if range.find(-start) is none { [range, range_of(linkage, -start)] } else { [range] }
}

// The first angle and the last, which for a crank make one turn.
pub fn Range.span(self) -> (Int, Int) {
  :between(low, high) = self else return (-half_turn, half_turn - 1)
  (low + 1, high - 1)
}

pub fn Range.has(self, angle: Int) -> Bool {
  :between(low, high) = self else return true
  low < angle < high
}

pub fn Range.ends_at(self, angle: Int) -> Bool { not (@has(angle - 1) and @has(angle + 1)) }

// The angle in the range that points the same way as `angle`, if there is one.
pub fn Range.find(self, angle: Int) -> Int? {
  :between(low, _) = self else return angle
  found = low + (angle - low).floor_mod(full_turn)
  if @has(found) { found } else { none }
}
