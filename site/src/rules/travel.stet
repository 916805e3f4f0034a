// How far the driver can turn before the links lock.
//
// They lock when the footrest's holes come into line with the follower. That depends only on the
// distance from the driver's pin to the follower's pivot, which grows steadily as the driver turns
// away from that pivot. So the locks come from the law of cosines, and none can hide between two
// samples of the motion.
import ./linkage { Linkage, full_turn, half_turn, one_degree }

// The links fold up once the driver is within `folded` of pointing at the other pivot, and pull
// straight once it's `straight` away. A lock that never comes is just outside the half turn.
pub data Travel { folded: Int, straight: Int }
  where -1 <= folded <= half_turn and 0 <= straight <= half_turn + 1

// All the angles that the driver can get to from some angle. `low` and `high` are the locks.
pub type Range = endless | between(low: Int, high: Int)

pub fn Travel.of_linkage(linkage: Linkage) -> Travel {
  // A pin that's right on top of the other pivot leaves the follower free to spin, so a tenth of a
  // millimeter from there counts as folded.
  shortest = max((linkage.bracket - linkage.follower).abs(), 1)
  longest = linkage.bracket + linkage.follower
  can_fold = (linkage.frame - linkage.driver).abs() <= shortest
  can_straighten = linkage.frame + linkage.driver >= longest
  Travel {
    folded: if can_fold { whole(angle_at(linkage, shortest).ceil()) } else { -1 },
    straight: if can_straighten {
      whole(angle_at(linkage, longest).floor())
    } else {
      half_turn + 1
    },
  }
}

// The driver's angle when its pin is at a distance from the follower's pivot.
fn angle_at(linkage: Linkage, distance: Int) -> F64 {
  (frame, driver) = (linkage.frame, linkage.driver)
  cosine = F64(frame * frame + driver * driver - distance * distance) / F64(2 * frame * driver)
  cosine.clamp(-1.0, 1.0).acos().to_degrees() * F64(one_degree)
}

fn whole(angle: F64) -> Int { angle.to_int_clamped(0, half_turn) }

pub fn Travel.is_free(self, angle: Int) -> Bool {
  turned = angle.floor_mod(full_turn)
  @folded < min(turned, full_turn - turned) < @straight
}

pub fn Travel.range_around(self, start: Int) -> Range {
  require -half_turn <= start <= half_turn, @is_free(start)
  claim if result is :endless {
    every angle: Int { @is_free(angle) }
  }

  claim if result is :between(low, high) {
    low < start < high and not @is_free(low) and not @is_free(high)
  }

  claim if result is :between(low, high) {
    every angle in low + 1..high { @is_free(angle) }
  }

  can_fold = @folded >= 0
  can_straighten = @straight <= half_turn
  if not can_fold and not can_straighten { return :endless }
  if not can_fold { return :between(-@straight, @straight) }
  far = if can_straighten { @straight } else { full_turn - @folded }
  if start > 0 { :between(@folded, far) } else { :between(-far, -@folded) }
}

// The angle in the range that points the same way as `angle`, if there is one.
pub fn Range.find(self, angle: Int) -> Int? {
  :between(low, high) = self else return angle
  found = low + (angle - low).floor_mod(full_turn)
  if low < found < high { found } else { none }
}

// Whether the driver can turn from one angle to another, in either order, without meeting a lock.
pub fn Range.covers(self, from: Int, to: Int) -> Bool {
  :between(low, high) = self else return true
  low < from < high and low < to < high
}
