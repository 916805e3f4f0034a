// Strikes that come and go between two samples of a swing. However close the samples are, a part
// can move a long way between them, so this goes by how fast it can move.
import ./angles { full_turn }
import ./capsules { Gap }
import ./design { Design }
import ./gaps
import ./linkage { Linkage }
import ./pace
import ./pairs { Pair }
import ./route { Route }

// A graze is looked for if it's deeper than this, and its depth is found to within `precision`. So
// none of 0.2 mm is missed.
const least_depth = 0.19
const precision = 0.005

// A hundredth of a degree has so many slivers. With the longest link, the shortest bracket and the
// least leverage, a part moves less than `precision` in one.
const slivers = 100_000

// The gap is negative, and `angle` is the nearest whole hundredth to where it's least.
pub data Graze { pair: Pair, angle: Int, gap: Gap }

// The deepest graze of each pair that has one.
pub fn find(design: Design, linkage: Linkage, route: Route) -> List<Graze> {
  proved require route.start.abs() <= 3 * full_turn, route.end.abs() <= 3 * full_turn
  claim never panics

  var found = List<Graze>()
  for pair in pairs.all(design) {
    if pair.can_collide() and deepest(design, linkage, route, pair) is some(graze) {
      found.push(graze)
    }
  }

  found
}

// Walks the whole swing, in strides that are too short for the gap to get past its least so far.
fn deepest(design: Design, linkage: Linkage, route: Route, pair: Pair) -> Graze? {
  proved require route.start.abs() <= 3 * full_turn, route.end.abs() <= 3 * full_turn
  require pair.is_in(design)
  claim never panics

  var found: Graze? = none, least = -least_depth
  var sliver = min(route.start, route.end) * slivers
  while sliver <= max(route.start, route.end) * slivers {
    // The links meet all along a route, but that's proved only at whole hundredths. If they didn't,
    // the swing couldn't be called clear.
    position = linkage.position_between(F64(sliver) / F64(slivers)) else return Graze {
      pair,
      angle: route.end,
      gap: Gap { width: least, at: linkage.follower_pivot },
    }

    gap = gaps.between(design, linkage, position, pair)
    if gap.width < least {
      (found, least) = (Graze { pair, angle: position.angle, gap }, gap.width)
    }

    turn = pace.safe_turn(design, linkage, position, pair.moving, gap.width - least + precision)
    sliver += (turn * F64(slivers)).floor().to_int_clamped(1, full_turn * slivers)
  }

  found
}
