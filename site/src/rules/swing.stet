// The motion along a route, as positions that are close enough together to measure and to draw.
import ./angles { one_degree }
import ./design { Design }
import ./gaps
import ./linkage { Linkage, Position }
import ./pairs
import ./route { Route, is_drivable }

// The most that a pin or an end of the footrest moves from one position to the next, in mm.
const longest_move = 4.0

// The moves are this short while a part is within a long one of touching an obstacle, since a
// pinch's width and a strike's depth are read at the samples. It's grazes.stet that makes sure that
// no strike is missed.
const close_move = 1.0

// The positions are the linkage's own, and go one way from the route's start to its end, with no
// long move between two of them.
pub spec fn covers(design: Design, linkage: Linkage, route: Route, positions: [Position]) -> Bool {
  positions.size > 0
    and positions[0].angle == route.start
    and positions[positions.size - 1].angle == route.end
    and (every position in positions { is_position_of(linkage, position) })
    and every i in 1..positions.size { is_next(design, route, positions[i - 1], positions[i]) }
}

spec fn is_position_of(linkage: Linkage, position: Position) -> Bool {
  linkage.position(position.angle) is some(own) and identical(own, position)
}

// The driver has gone on by a degree at most. Unless that's just a hundredth, no pin and neither
// end of the footrest has moved over 4 mm.
spec fn is_next(design: Design, route: Route, from: Position, to: Position) -> Bool {
  turned = if route.start <= route.end { to.angle - from.angle } else { from.angle - to.angle }
  (heel, toe) = design.board_ends(from.footrest)
  (next_heel, next_toe) = design.board_ends(to.footrest)
  is_short = heel.distance_to(next_heel) <= 4.0
    and toe.distance_to(next_toe) <= 4.0
    and from.driver_pin.distance_to(to.driver_pin) <= 4.0
    and from.follower_pin.distance_to(to.follower_pin) <= 4.0

  turned == 1 or (1 < turned <= 100 and is_short)
}

// Near a lock the footrest races while the driver hardly turns, so there the strides get shorter.
pub fn sample(design: Design, linkage: Linkage, route: Route) -> List<Position> {
  proved require is_drivable(linkage, route)
  claim every position in result { linkage.holds(position) }
  claim covers(design, linkage, route, result)
  claim never panics

  var last = position_at(linkage, route.start)
  var positions: List<Position> = [last], stride = one_degree
  var allowed = move_allowed(design, linkage, last)
  while last.angle != route.end {
    decreases ((route.end - last.angle).abs(), stride)
    invariant 1 <= stride <= one_degree and close_move <= allowed <= longest_move
    invariant min(route.start, route.end) <= last.angle <= max(route.start, route.end)
    invariant identical(positions[positions.size - 1], last)

    next = position_at(linkage, last.angle + (route.end - last.angle).clamp(-stride, stride))
    if stride > 1 and not (greatest_move(design, last, next) <= allowed) {
      stride /= 2
    } else {
      positions.push(next)
      last = next
      allowed = move_allowed(design, linkage, last)
      stride = min(stride + stride / 4 + 1, one_degree)
    }
  }

  positions
}

// Every so many of a swing's positions, where a close move counts as just its share of a long one.
pub fn thinned(
  design: Design,
  linkage: Linkage,
  positions: [Position],
  moves: Int,
) -> List<Position> {
  var kept = List<Position>(), ahead = 0.0
  for position in positions {
    if ahead <= 0.0 {
      kept.push(position)
      ahead = F64(moves)
    }

    ahead -= move_allowed(design, linkage, position) / longest_move
  }

  kept
}

fn move_allowed(design: Design, linkage: Linkage, from: Position) -> F64 {
  claim close_move <= result <= longest_move
  claim never panics

  is_close = pairs.with_obstacles(design)
    .any(pair => gaps.between(design, linkage, from, pair).width.abs() < longest_move)
  if is_close { close_move } else { longest_move }
}

// For an angle on a route, where the links always meet.
pub fn position_at(linkage: Linkage, angle: Int) -> Position {
  claim linkage.holds(result) and result.angle == angle
  claim is_position_of(linkage, result)

  linkage.position(angle) else panic("the links meet at every angle of a route")
}

fn greatest_move(design: Design, from: Position, to: Position) -> F64 {
  (heel, toe) = design.board_ends(from.footrest)
  (next_heel, next_toe) = design.board_ends(to.footrest)
  max(
    max(heel.distance_to(next_heel), toe.distance_to(next_toe)),
    max(from.driver_pin.distance_to(to.driver_pin), from.follower_pin.distance_to(to.follower_pin)),
  )
}
