// How far the driver can turn before the links lock.
//
// They lock when the footrest's holes come into line with the follower. That depends only on the
// distance from the driver's pin to the follower's pivot, which grows steadily as the driver turns
// away from that pivot. So the locks come from the law of cosines, and none can hide between two
// samples of the motion.
import ./angles { full_turn, half_turn, one_degree }
import ./linkage { Linkage }

// Friction jams real links a little before they're exactly in line, so this many degrees of
// leverage counts as none.
pub const locking_leverage = 3.0

// The links fold up once the driver is within `folded` of pointing at the other pivot, and pull
// straight once it's `straight` away. A lock that never comes is just outside the half turn.
pub data Travel { folded: Int, straight: Int }
  where -1 <= folded <= half_turn and 0 <= straight <= half_turn + 1

// All the angles that the driver can get to from some angle. `low` and `high` are the locks.
pub type Range = endless | between(low: Int, high: Int)

pub fn Travel.of_linkage(linkage: Linkage) -> Travel {
  folded = cosine_at(linkage, locking_leverage)
  straight = cosine_at(linkage, 180.0 - locking_leverage)
  Travel {
    folded: if folded > 1.0 { -1 } else { angle_of(folded) },
    straight: if straight < -1.0 { half_turn + 1 } else { angle_of(straight) },
  }
}

// The cosine of the driver's angle when the corner at the follower's pin is so many degrees. It's
// outside -1 to 1 if the corner never gets there.
fn cosine_at(linkage: Linkage, corner: F64) -> F64 {
  (frame, driver) = (F64(linkage.frame), F64(linkage.driver))
  (bracket, follower) = (F64(linkage.bracket), F64(linkage.follower))
  diagonal_squared =
    bracket * bracket + follower * follower - 2.0 * bracket * follower * corner.to_radians().cos()

  (frame * frame + driver * driver - diagonal_squared) / (2.0 * frame * driver)
}

fn angle_of(cosine: F64) -> Int {
  degrees = cosine.clamp(-1.0, 1.0).acos().to_degrees()
  (degrees * F64(one_degree)).round().to_int_clamped(0, half_turn)
}

// How many tenths of a millimeter the bracket and the follower have to spare when the driver points
// at the other pivot, and when it points away. Where that's negative, they can't meet at all.
pub fn slack(linkage: Linkage) -> (Int, Int) {
  (
    (linkage.frame - linkage.driver).abs() - (linkage.bracket - linkage.follower).abs(),
    linkage.bracket + linkage.follower - linkage.frame - linkage.driver,
  )
}

pub fn Travel.is_free(self, angle: Int) -> Bool { @folded < angles.off_zero(angle) < @straight }

pub fn Travel.range_around(self, start: Int) -> Range {
  require -half_turn <= start <= half_turn, @is_free(start)
  claim if result is :endless {
    every angle: Int { @is_free(angle) }
  }

  claim if result is :between(low, high) {
    low < start < high and not @is_free(low) and not @is_free(high)
  }

  claim if result is :between(low, high) {
    every angle in low + 1..high { @is_free(angle) }
  }

  can_fold = @folded >= 0
  can_straighten = @straight <= half_turn
  if not can_fold and not can_straighten { return :endless }
  if not can_fold { return :between(-@straight, @straight) }
  far = if can_straighten { @straight } else { full_turn - @folded }
  if start > 0 { :between(@folded, far) } else { :between(-far, -@folded) }
}

pub fn Range.has(self, angle: Int) -> Bool {
  :between(low, high) = self else return true
  low < angle < high
}

pub fn Range.ends_at(self, angle: Int) -> Bool { not (@has(angle - 1) and @has(angle + 1)) }

// The angle in the range that points the same way as `angle`, if there is one.
pub fn Range.find(self, angle: Int) -> Int? {
  :between(low, _) = self else return angle
  found = low + (angle - low).floor_mod(full_turn)
  if @has(found) { found } else { none }
}
