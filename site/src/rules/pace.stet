// How fast a part can move as the driver turns. A search that has some room at one angle can skip
// every angle at which the part can't yet have used that up.
import ./angles { one_degree }
import ./design { Design }
import ./drilling { millimeters }
import ./linkage { Linkage, Position }
import ./pairs { Mover }
import ./travel { locking_leverage }

// The links' corner is never flatter than this short of a lock, even though a lock is rounded.
const flattest_cosine: F64 = (locking_leverage - 0.1).to_radians().cos()

// How many hundredths of a degree the driver can turn from a position, either way, without any
// point of a part moving over `room` millimeters. That holds as far as a lock.
pub fn safe_turn(design: Design, linkage: Linkage, from: Position, part: Mover, room: F64) -> F64 {
  // The leverage may fall on the way, so the driver's pin may get less far than this.
  hoped = room / gearing(design, linkage, from, part, 0.0)
  pin_travel = room / gearing(design, linkage, from, part, hoped)
  (pin_travel / millimeters(linkage.driver)).to_degrees() * F64(one_degree)
}

// The most that a point of a part moves for each millimeter that the driver's pin moves, until that
// has gone `pin_travel`.
//
// The follower's pin is at most 1 / sin(leverage) times as fast as the driver's. So is its speed
// around the driver's pin, which sets how fast the footrest turns.
fn gearing(design: Design, linkage: Linkage, from: Position, part: Mover, pin_travel: F64) -> F64 {
  if part == :link(design.driven) { return 1.0 }
  sine = least_sine(linkage, from, pin_travel)
  if part is :link(_) { return 1.0 / sine }

  // The footrest's center line and the bracket's plate lie between its two ends and the two pins.
  (heel, toe) = design.board_ends(from.footrest)
  reach = max(from.driver_pin.distance_to(heel), from.driver_pin.distance_to(toe))
  1.0 + max(reach / millimeters(linkage.bracket), 1.0) / sine
}

// The leverage depends only on the distance from the driver's pin to the follower's pivot, and is
// least where that's shortest or longest.
fn least_sine(linkage: Linkage, from: Position, pin_travel: F64) -> F64 {
  diagonal = from.driver_pin.distance_to(linkage.follower_pivot)
  folded = corner_cosine(linkage, max(diagonal - pin_travel, 0.0))
  straight = corner_cosine(linkage, diagonal + pin_travel)
  cosine = min(max(folded.abs(), straight.abs()), flattest_cosine)
  (1.0 - cosine * cosine).sqrt()
}

fn corner_cosine(linkage: Linkage, diagonal: F64) -> F64 {
  (bracket, follower) = (millimeters(linkage.bracket), millimeters(linkage.follower))
  (bracket * bracket + follower * follower - diagonal * diagonal) / (2.0 * bracket * follower)
}
