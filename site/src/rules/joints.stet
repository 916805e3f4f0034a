// Finding where a pin can be when rigid links hold it. Every position of the linkage comes from
// here, so this is where it's claimed that a link never stretches or flips, even by rounding.
import ./geometry { Placement, Point, is_heading, is_within, squared_distance }
import ./joint_lemmas

// Which way the corner at a pin points, as seen on the way from one of its neighbors to the other.
pub type Bend = left | right

// Whether two points are `length` apart. Since a link has at least 10 mm, squares that agree this
// well mean that the lengths agree to a hundred-thousandth of a millimeter.
pub fn spans(a: Point, b: Point, length: F64) -> Bool {
  (squared_distance(a, b) - length * length).abs() <= 1e-4
}

// Whether `to` is so far along a heading from `from`.
pub spec fn is_ahead(from: Point, to: Point, heading: Point, distance: F64) -> Bool {
  (from.x + heading.x * distance - to.x).abs() <= 1e-10
    and (from.y + heading.y * distance - to.y).abs() <= 1e-10
}

// The line through two holes, which starts halfway between them.
pub fn line_through(from: Point, to: Point) -> Placement? {
  proved require is_within(from, 4000.0), is_within(to, 4000.0)
  claim if result is some(line) { is_line_through(line, from, to) }

  (heading, _) = try bearing(from, to)
  Placement { origin: from.halfway_to(to), heading }
}

pub spec fn is_line_through(line: Placement, from: Point, to: Point) -> Bool {
  is_heading(line.heading)
    and is_within(line.origin, 4001.0)
    and is_within(line.origin * 2.0 - from - to, 1e-10)
    and is_ahead(from, to, line.heading, from.distance_to(to))
}

// Two holes on a line, on either side of its start.
pub fn straddle(line: Placement, spacing: F64) -> (Point, Point) {
  proved require is_within(line.origin, 4001.0), is_heading(line.heading), 10.0 <= spacing <= 2000.0
  claim is_within(result.0, 5100.0) and is_within(result.1, 5100.0)
  claim is_ahead(result.0, result.1, line.heading, spacing) and spans(result.0, result.1, spacing)
  claim is_within(result.0 + result.1 - line.origin * 2.0, 1e-10)

  half = line.heading * (spacing / 2.0)
  (from, to) = (line.origin - half, line.origin + half)
  proof joint_lemmas.turning_keeps_length(from, to, line.heading, spacing, 0.0, spacing)
  (from, to)
}

// The `drilled` holes have the midpoint and the line of `from` and `to`, but their own spacing.
pub spec fn is_respaced(from: Point, to: Point, drilled: (Point, Point), spacing: F64) -> Bool {
  is_within(drilled.0 + drilled.1 - from - to, 1e-9)
    and is_within((drilled.1 - drilled.0) * from.distance_to(to) - (to - from) * spacing, 1e-5)
}

// The far end of a link that starts at `from`, and is turned from `heading` by the angle of `turn`.
pub fn link_end(from: Point, heading: Point, turn: Point, length: F64) -> Point {
  proved require is_within(from, 5100.0),
    is_heading(heading),
    is_heading(turn),
    10.0 <= length <= 2000.0
  claim spans(from, result, length) and is_within(result, 1e4)

  (ahead, left) = (turn.x * length, turn.y * length)
  end = from.moved(heading, ahead, left)
  proof joint_lemmas.turning_keeps_length(from, end, heading, ahead, left, length)
  end
}

// The square of a triangle's third side, given two and the cosine of the corner between them.
pub fn side_squared(side: F64, other_side: F64, cosine: F64) -> F64 {
  side * side + other_side * other_side - 2.0 * side * other_side * cosine
}

// How far a pin is to its bend's side of the line from `a` to `b`, times the length of that line.
pub spec fn lean(a: Point, b: Point, pin: Point, bend: Bend) -> F64 {
  if bend == :left { (b - a).cross(pin - a) } else { -(b - a).cross(pin - a) }
}

// Whether two links can bridge a gap with something to spare. The gap and the margin are squares.
pub spec fn can_bridge(gap: F64, a_length: F64, b_length: F64, margin: F64) -> Bool {
  (shortest, longest) = (a_length - b_length, a_length + b_length)
  shortest * shortest + margin <= gap <= longest * longest - margin
}

// The pin that joins a link from `a` to a link from `b`. There's none if the links can't meet.
pub fn elbow(a: Point, a_length: F64, b: Point, b_length: F64, bend: Bend) -> Point? {
  proved require is_within(a, 1e4), is_within(b, 1e4)
  proved require 10.0 <= a_length <= 2000.0, 10.0 <= b_length <= 2000.0
  claim if result is some(pin) { spans(a, pin, a_length) and spans(b, pin, b_length) }
  claim if result is some(pin) { is_within(pin, 2e4) }
  claim if result is some(pin) { lean(a, b, pin, bend) >= -1e-5 }
  claim if can_bridge(squared_distance(a, b), a_length, b_length, 0.2) {
    result is some(pin) and lean(a, b, pin, bend) > 0.0
  }

  proof joint_lemmas.bridging_makes_triangle(a, a_length, b, b_length)
  (heading, base) = try bearing(a, b)
  if base > a_length + b_length { return none }
  (ahead, height) = try apex(base, a_length, b_length)
  pin = a.moved(heading, ahead, if bend == :left { height } else { -height })
  proof joint_lemmas.top_joins_both_ends(
    a, a_length, b, b_length, bend, heading, base, ahead, height, pin,
  )
  pin
}

// Where a part is when its two holes are on two pins. The holes straddle `line`, in its own axes.
pub fn hang(line: Placement, spacing: F64, first: Point, second: Point) -> Placement {
  proved require is_within(line.origin, 4001.0), is_heading(line.heading), 10.0 <= spacing <= 2000.0
  proved require is_within(first, 1e4), is_within(second, 2e4), spans(first, second, spacing)
  claim is_hung(result, straddle(line, spacing), first, second)

  across = (second - first) / spacing
  prove is_within(across, 3001.0)
  prove is_within(across * spacing - (second - first), 1e-10)
  prove (across.dot(across) * (spacing * spacing) - spacing * spacing).abs() <= 1.2e-4
  prove (across.dot(across) - 1.0).abs() <= 1.5e-6
  prove is_within(across, 1.001)
  heading = Point { x: line.heading.dot(across), y: line.heading.cross(across) }
  prove (heading.dot(heading) - 1.0).abs() <= 2e-6
  prove is_within(heading, 1.001)
  middle = first.halfway_to(second)
  part = Placement { origin: middle.moved(heading, -line.origin.x, -line.origin.y), heading }
  spec holes = straddle(line, spacing)
  prove is_within(Point {}.moved(heading, line.heading.x, line.heading.y) - across, 1e-12)
  prove is_within(part.origin, 3e4) and is_within(middle, 2e4)
  prove is_ahead(line.origin, holes.0, line.heading, -spacing / 2.0)
  prove is_ahead(line.origin, holes.1, line.heading, spacing / 2.0)
  prove is_ahead(middle, first, across, -spacing / 2.0)
  prove is_ahead(middle, second, across, spacing / 2.0)
  spec pins = Placement { origin: middle, heading: across }
  proof joint_lemmas.lands_on_pin(part, line, holes.0, pins, first, -spacing / 2.0)
  proof joint_lemmas.lands_on_pin(part, line, holes.1, pins, second, spacing / 2.0)
  part
}

// The part has kept its size to a millionth, and each of its holes is on its pin.
pub spec fn is_hung(part: Placement, holes: (Point, Point), first: Point, second: Point) -> Bool {
  is_within(first, 1e4)
    and is_within(second, 2e4)
    and is_within(part.origin, 3e4)
    and is_within(part.heading, 1.001)
    and (part.heading.dot(part.heading) - 1.0).abs() <= 2e-6
    and is_within(part.point(holes.0) - first, 1e-6)
    and is_within(part.point(holes.1) - second, 1e-6)
}

// The heading and the distance from one point to another, unless they're too close to tell.
fn bearing(from: Point, to: Point) -> (Point, F64)? {
  proved require is_within(from, 1e4), is_within(to, 1e4)
  claim (result is none) == (from.distance_to(to) < 0.05)
  claim if result is some((heading, distance)) { is_heading(heading) and 0.05 <= distance <= 3e4 }
  claim if result is some((heading, distance)) {
    distance == from.distance_to(to) and is_ahead(from, to, heading, distance)
  }

  (dx, dy) = (to.x - from.x, to.y - from.y)
  distance = (dx * dx + dy * dy).sqrt()
  if distance < 0.05 { return none }
  (Point { x: dx / distance, y: dy / distance }, distance)
}

// The top of a triangle whose base runs from the origin along the x axis.
fn apex(base: F64, near: F64, far: F64) -> (F64, F64)? {
  proved require 0.05 <= base <= 3e4, 10.0 <= near <= 2000.0, 10.0 <= far <= 2000.0
  claim if result is some((x, y)) { x.abs() <= 2000.0 and 0.0 <= y <= 2001.0 }
  claim if result is some((x, y)) { (x * x + y * y - near * near).abs() <= 1e-6 }
  claim if result is some((x, y)) { ((x - base) * (x - base) + y * y - far * far).abs() <= 1e-6 }
  claim if is_triangle(base, near, far) { result is some((_, y)) and y >= 1e-4 }

  x = (base * base + near * near - far * far) / (2.0 * base)
  height_squared = near * near - x * x
  prove if is_triangle(base, near, far) { x.abs() <= near and height_squared >= 2e-8 } by {
    joint_lemmas.top_is_in_reach(base, near, far, x)
    prove (near - x) * (near + x) >= 5e-8 by { cases x >= 0.0 }
  }

  if x.abs() > near or height_squared < 0.0 { return none }
  (x, height_squared.sqrt())
}

// Three lengths make a triangle, with more to spare than rounding could use up.
pub spec fn is_triangle(base: F64, near: F64, far: F64) -> Bool {
  base >= 0.4
    and base + far - near >= 1e-5
    and base + near - far >= 1e-5
    and near + far - base >= 1e-5
}

expect elbow(Point {}, 30.0, Point { x: 50.0 }, 40.0, :left) == Point { x: 18.0, y: 24.0 }
expect elbow(Point {}, 30.0, Point { x: 50.0 }, 40.0, :right) == Point { x: 18.0, y: -24.0 }
expect elbow(Point {}, 30.0, Point { x: 71.0 }, 40.0, :left) is none
expect elbow(Point {}, 30.0, Point { x: 9.0 }, 40.0, :left) is none

expect link_end(Point { x: 1.0 }, Point { y: 1.0 }, Point { x: 0.8, y: -0.6 }, 50.0)
  == Point { x: 31.0, y: 40.0 }
