// Shapes with round edges, and the gaps between them.
import ./geometry { Point }

// Everything that's within `radius` of a line, which makes a bar with round ends.
pub data Capsule { from: Point, to: Point, radius: F64 }

// A four-sided plate, with a rim all round it. Its corners are in order round its edge, which may
// be dented or may cross itself.
pub data Plate { corners: [Point; 4], rim: F64 }

// The narrowest place between two parts. The width is negative if they overlap.
pub data Gap { width: F64, at: Point }

pub fn Capsule.gap_to_floor(self) -> Gap {
  low = if @from.y < @to.y { @from } else { @to }
  Gap { width: low.y - @radius, at: Point { x: low.x, y: (low.y - @radius) / 2.0 } }
}

pub fn Capsule.gap_to(self, other: Capsule) -> Gap {
  if @crossing(other) is some(at) { return Gap { width: -@radius - other.radius, at } }

  // Two lines that don't cross are nearest at an end of one of them.
  narrower(
    narrower(@gap_to_disc(other.from, other.radius), @gap_to_disc(other.to, other.radius)),
    narrower(other.gap_to_disc(@from, @radius), other.gap_to_disc(@to, @radius)),
  )
}

// A plate's lowest corner is at an end of one of its diagonals.
pub fn Plate.gap_to_floor(self) -> Gap {
  [a, b, c, d] = @corners
  narrower(
    Capsule { from: a, to: c, radius: @rim }.gap_to_floor(),
    Capsule { from: b, to: d, radius: @rim }.gap_to_floor(),
  )
}

// This goes by the plate's edge alone.
pub fn Plate.gap_to(self, other: Capsule) -> Gap {
  var found = Gap { width: F64.infinity(), at: Point {} }
  for i, from in @corners {
    to = @corners[(i + 1) % 4]

    // A pin may be right on another corner.
    if from != to {
      found = narrower(found, Capsule { from, to, radius: @rim }.gap_to(other))
    }
  }

  found
}

pub fn narrower(a: Gap, b: Gap) -> Gap {
  if b.width < a.width { b } else { a }
}

fn Capsule.gap_to_disc(self, center: Point, radius: F64) -> Gap {
  line = @to - @from
  nearest = @from + line * ((center - @from).dot(line) / line.dot(line)).clamp(0.0, 1.0)
  gap_between_discs(nearest, @radius, center, radius)
}

pub fn gap_between_discs(center: Point, radius: F64, other: Point, other_radius: F64) -> Gap {
  distance = center.distance_to(other)
  width = distance - radius - other_radius
  share = if distance > 0.0 { ((radius + width / 2.0) / distance).clamp(0.0, 1.0) } else { 0.0 }
  Gap { width, at: center + (other - center) * share }
}

fn Capsule.crossing(self, other: Capsule) -> Point? {
  (line, other_line) = (@to - @from, other.to - other.from)
  divisor = line.cross(other_line)
  if divisor.abs() < 1e-9 { return none }
  share = (other.from - @from).cross(other_line) / divisor
  other_share = (other.from - @from).cross(line) / divisor
  if 0.0 <= share <= 1.0 and 0.0 <= other_share <= 1.0 { @from + line * share } else { none }
}
