// Strikes that come and go between two samples of a swing. However close the samples are, a part
// can move a long way between them, so this goes by how fast it can move.
import ./angles { full_turn }
import ./capsules { Gap }
import ./design { Design }
import ./gaps
import ./hazards { Hazard, Spot }
import ./linkage { Linkage }
import ./pace
import ./pairs { Pair }
import ./route { Route }

// A graze is looked for if it's deeper than this, and its depth is found to within `precision`. So
// none of 0.2 mm is missed.
const least_depth = 0.19
const precision = 0.005

// A hundredth of a degree has so many slivers. With the longest link, the shortest bracket and the
// least leverage, a part moves less than `precision` in one.
const slivers = 100_000

// Adds the deepest graze of each pair that has one, in place of the pinch that it had seemed to be.
pub fn add(edit found: List<Hazard>, design: Design, linkage: Linkage, route: Route) {
  proved require route.start.abs() <= 3 * full_turn, route.end.abs() <= 3 * full_turn
  claim identical(found, old found) or found.any(hazard => hazard is :strike(..))
  claim never panics

  for pair in pairs.all(design) {
    if not pair.can_collide() { continue }
    graze = deepest(design, linkage, route, pair) else continue
    found.retain(hazard => not is_pinch_at(hazard, pair, graze.angle))
    found.push(:strike(pair, graze))
  }
}

fn is_pinch_at(hazard: Hazard, pair: Pair, angle: Int) -> Bool {
  :pinch(pinched, spot, _) = hazard else return false
  pinched == pair and min(spot.from, spot.to) <= angle <= max(spot.from, spot.to)
}

// Walks the whole swing, in strides that are too short for the gap to get past its least so far.
fn deepest(design: Design, linkage: Linkage, route: Route, pair: Pair) -> Spot? {
  proved require route.start.abs() <= 3 * full_turn, route.end.abs() <= 3 * full_turn
  require pair.is_in(design)
  claim never panics

  var found: Spot? = none, least = -least_depth
  var sliver = min(route.start, route.end) * slivers
  while sliver <= max(route.start, route.end) * slivers {
    // The links meet all along a route, but that's proved only at whole hundredths. If they didn't,
    // the swing couldn't be called clear.
    position = linkage.position_between(F64(sliver) / F64(slivers))
      else return spot_at(route.end, Gap { width: least, at: linkage.follower_pivot })

    gap = gaps.between(design, linkage, position, pair)
    if gap.width < least { (found, least) = (spot_at(position.angle, gap), gap.width) }
    turn = pace.safe_turn(design, linkage, position, pair.moving, gap.width - least + precision)
    sliver += (turn * F64(slivers)).floor().to_int_clamped(1, full_turn * slivers)
  }

  found
}

fn spot_at(angle: Int, gap: Gap) -> Spot {
  Spot { from: angle, angle, to: angle, least: gap.width, at: gap.at }
}
