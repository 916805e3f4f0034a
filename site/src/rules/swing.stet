// The motion along a route, as positions that are close enough together to measure and to draw.
import ./design { Design }
import ./linkage { Linkage, Position, one_degree }
import ./route { Route }

// The most that a pin or an end of the footrest moves from one position to the next, in mm.
const longest_move = 4.0

// Near a lock the footrest races while the driver hardly turns, so there the strides get shorter.
pub fn sample(design: Design, linkage: Linkage, route: Route) -> List<Position> {
  claim every position in result { linkage.holds(position) }
  claim result.size > 0 and result[0].angle == route.start
  claim result[result.size - 1].angle == route.end

  var last = position_at(linkage, route.start)
  var positions: List<Position> = [last], stride = one_degree
  while last.angle != route.end {
    next = position_at(linkage, last.angle + (route.end - last.angle).clamp(-stride, stride))
    if stride > 1 and greatest_move(design, last, next) > longest_move {
      stride /= 2
    } else {
      positions.push(next)
      last = next
      stride = min(stride + stride / 4 + 1, one_degree)
    }
  }

  positions
}

// For an angle on a route, where the links always meet.
pub fn position_at(linkage: Linkage, angle: Int) -> Position {
  claim linkage.holds(result) and result.angle == angle

  linkage.position(angle) else panic("the links meet at every angle of a route")
}

fn greatest_move(design: Design, from: Position, to: Position) -> F64 {
  (heel, toe) = design.board_ends(from.footrest)
  (next_heel, next_toe) = design.board_ends(to.footrest)
  max(
    max(heel.distance_to(next_heel), toe.distance_to(next_toe)),
    max(from.driver_pin.distance_to(to.driver_pin), from.follower_pin.distance_to(to.follower_pin)),
  )
}
