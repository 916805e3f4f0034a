// The gap between a moving part and an obstacle. Both are solid, so one that's wholly inside the
// other overlaps it.
import ./capsules { Capsule, Gap, Plate }
import ./frame { Obstacle }
import ./geometry { Point }

// Everything that's within `radius` of an upright rectangle, which reaches `half` each way from its
// middle. A rail has no radius, and a tube has nothing else.
pub data Block { middle: Point, half: Point, radius: F64 }

pub fn Block.of(obstacle: Obstacle) -> Block {
  middle = Point { x: F64(obstacle.x), y: F64(obstacle.y) }
  match obstacle.shape {
    :rail(wide, high) => Block {
      middle,
      half: Point { x: F64(wide), y: F64(high) } / 2.0,
      radius: 0.0,
    }
    :tube(across) => Block { middle, half: Point {}, radius: F64(across) / 2.0 }
  }
}

pub fn Block.gap_to_bar(self, bar: Capsule) -> Gap {
  @gap_to_convex([bar.from, bar.to], bar.radius)
}

// A plate that's dented or crosses itself is two triangles, and the depth of an overlap is that of
// the deeper one.
pub fn Block.gap_to_plate(self, plate: Plate) -> Gap {
  Plate { corners, rim } = plate
  [a, b, c, d] = corners
  (first, second): ([Point; 3], [Point; 3]) = match (are_apart(b, d, a, c), are_apart(a, c, b, d)) {
    (true, true) => return @gap_to_convex(corners, rim)
    (true, false) => ([a, b, c], [a, c, d])
    (false, true) => ([a, b, d], [b, c, d])
    (false, false) => if are_apart(a, b, c, d) {
      crossing = meeting(a, b, c, d)
      ([crossing, b, c], [crossing, d, a])
    } else {
      crossing = meeting(b, c, d, a)
      ([crossing, a, b], [crossing, c, d])
    }
  }

  capsules.narrower(@gap_to_convex(first, rim), @gap_to_convex(second, rim))
}

// Whether two points are on opposite sides of the line through two others. One that's on the line,
// as nearly as the floats can tell, is on both sides.
fn are_apart(one: Point, other: Point, from: Point, to: Point) -> Bool {
  (left, other_left) = ((to - from).cross(one - from), (to - from).cross(other - from))
  min(left, other_left) <= 1e-6 and max(left, other_left) >= -1e-6
}

// Where the line through two points meets the line through two others.
fn meeting(from: Point, to: Point, other_from: Point, other_to: Point) -> Point {
  other = other_to - other_from
  from + (to - from) * ((other_from - from).cross(other) / (to - from).cross(other))
}

// The gap to everything that's within `radius` of a convex outline.
fn Block.gap_to_convex(self, corners: [Point], radius: F64) -> Gap {
  (near, own) = @nearest_points(corners)
  found = capsules.gap_between_discs(near, radius, own, @radius)

  // Two convex shapes are apart just if there's room between them across a side of one of them.
  var room = max(@room_along(Point { x: 1.0 }, corners), @room_along(Point { y: 1.0 }, corners))
  for i, from in corners {
    if room > 0.0 { break }
    to = corners[(i + 1) % corners.size]
    length = from.distance_to(to)

    // A pin may be right on another corner.
    if length < 1e-6 { continue }
    room = max(room, @room_along(Point { x: from.y - to.y, y: to.x - from.x } / length, corners))
  }

  if room > 0.0 { found } else { Gap { ..found, width: room - radius - @radius } }
}

// The point of an outline and the point of the rectangle that are nearest, if the two are apart.
fn Block.nearest_points(self, corners: [Point]) -> (Point, Point) {
  var best = (@middle, @middle), least = F64.infinity()
  for i, from in corners {
    // One of the two is a corner. If it's the rectangle's, it's the one that faces this side.
    line = corners[(i + 1) % corners.size] - from
    side = if line.cross(from - @middle) > 0.0 { 1.0 } else { -1.0 }
    facing = Point {
      x: @middle.x + if line.y * side > 0.0 { -@half.x } else { @half.x },
      y: @middle.y + if line.x * side > 0.0 { @half.y } else { -@half.y },
    }

    share = (facing - from).dot(line) / line.dot(line)
    for near in [from, if 0.0 < share < 1.0 { from + line * share } else { from }] {
      own = Point {
        x: min(max(near.x, @middle.x - @half.x), @middle.x + @half.x),
        y: min(max(near.y, @middle.y - @half.y), @middle.y + @half.y),
      }

      distance = geometry.squared_distance(near, own)
      if distance < least { (best, least) = ((near, own), distance) }
    }
  }

  best
}

// How far an outline is from the rectangle, along a direction of length 1. If they overlap that
// way, it's negative, by as much as one would have to move to clear the other.
fn Block.room_along(self, direction: Point, corners: [Point]) -> F64 {
  var least = F64.infinity(), most = -F64.infinity()
  for corner in corners {
    along = (corner - @middle).dot(direction)
    (least, most) = (min(least, along), max(most, along))
  }

  max(least, -most) - (@half.x * direction.x).abs() - (@half.y * direction.y).abs()
}
