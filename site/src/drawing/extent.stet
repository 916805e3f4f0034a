// How far a design reaches on the drawing.
import ../rules/blocks { Block }
import ../rules/design { Design, Link, Stage }
import ../rules/geometry { Point }
import ../rules/study { Study }
import ./lettering { Patch }

// How far the knob that tilts a pose is from its toe end.
const knob_reach = 42.0

// No handle, pivot or end of a part is drawn further than this from its middle, even on a phone.
const spot_reach = 39.0

pub fn knob(design: Design, stage: Stage) -> Point {
  footrest = design.pose(stage).placement()
  design.board_ends(footrest).1 + footrest.heading * knob_reach
}

// The lower rear and upper front corners of the poses, their handles, the swing, the pivots and the
// frame.
pub fn corners(design: Design, built: Study?) -> (Point, Point) {
  var spots = List<Point>()
  for stage in Stage.all {
    (heel, _) = design.board_ends(design.pose(stage).placement())
    spots.extend([heel, knob(design, stage), design.pin(:a, stage), design.pin(:b, stage)])
  }

  if built is some(study) {
    spots.append(Link.all.map(link => study.pivot(link)))
    for position in study.swing {
      (heel, toe) = design.board_ends(position.footrest)
      spots.extend([heel, toe, position.driver_pin, position.follower_pin])
    }
  }

  if design.frame.area is some(area) {
    (lower, upper) = area.corners()
    spots.extend([lower, upper])
  }

  var patches = spots.map(spot => Patch.around(spot, spot_reach))
  for obstacle in design.frame.obstacles {
    patches.extend([Patch.of_block(Block.of(obstacle)), Patch.of_name(obstacle)])
  }

  var low = spots[0], high = spots[0]
  for patch in patches {
    (from, to) = (patch.middle - patch.half, patch.middle + patch.half)
    low = Point { x: min(low.x, from.x), y: min(low.y, from.y) }
    high = Point { x: max(high.x, to.x), y: max(high.y, to.y) }
  }

  (low, high)
}
