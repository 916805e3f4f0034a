// Finding where a pin can be when rigid links hold it. Every position of the linkage comes from
// here, so this is where it's proved that a link never stretches, even by rounding.
import ./geometry { Placement, Point, is_heading, is_within, squared_distance }

// Which way the corner at a pin points, as seen on the way from one of its neighbors to the other.
pub type Bend = left | right

// Whether two points are `length` apart. Since a link has at least 10 mm, squares that agree this
// well mean that the lengths agree to a hundred-thousandth of a millimeter.
pub fn spans(a: Point, b: Point, length: F64) -> Bool {
  (squared_distance(a, b) - length * length).abs() <= 1e-4
}

// Whether `to` is so far along a heading from `from`.
pub spec fn is_ahead(from: Point, to: Point, heading: Point, distance: F64) -> Bool {
  (from.x + heading.x * distance - to.x).abs() <= 1e-10
    and (from.y + heading.y * distance - to.y).abs() <= 1e-10
}

// The line through two holes, which starts halfway between them.
pub fn line_through(from: Point, to: Point) -> Placement? {
  require is_within(from, 4000.0), is_within(to, 4000.0)
  claim if result is some(line) { is_line_through(line, from, to) }

  (heading, _) = try bearing(from, to)
  Placement { origin: from.halfway_to(to), heading }
}

pub spec fn is_line_through(line: Placement, from: Point, to: Point) -> Bool {
  is_heading(line.heading)
    and is_within(line.origin, 4001.0)
    and is_within(line.origin * 2.0 - from - to, 1e-10)
    and is_ahead(from, to, line.heading, from.distance_to(to))
}

// Two holes on a line, on either side of its start.
pub fn straddle(line: Placement, spacing: F64) -> (Point, Point) {
  require is_within(line.origin, 4001.0), is_heading(line.heading), 10.0 <= spacing <= 2000.0
  claim is_within(result.0, 5100.0) and is_within(result.1, 5100.0)
  claim is_ahead(result.0, result.1, line.heading, spacing) and spans(result.0, result.1, spacing)
  claim is_within(result.0 + result.1 - line.origin * 2.0, 1e-10)

  half = line.heading * (spacing / 2.0)
  (from, to) = (line.origin - half, line.origin + half)
  proof turning_keeps_length(from, to, line.heading, spacing, 0.0, spacing)
  (from, to)
}

// The `drilled` holes have the midpoint and the line of `from` and `to`, and a spacing of their
// own.
pub spec fn is_respaced(from: Point, to: Point, drilled: (Point, Point), spacing: F64) -> Bool {
  is_within(drilled.0 + drilled.1 - from - to, 1e-9)
    and is_within((drilled.1 - drilled.0) * from.distance_to(to) - (to - from) * spacing, 1e-5)
}

pub proof fn straddle_respaces(from: Point, to: Point, line: Placement, spacing: F64) {
  require is_within(from, 4000.0), is_within(to, 4000.0), 10.0 <= spacing <= 2000.0
  require is_line_through(line, from, to)
  claim is_respaced(from, to, straddle(line, spacing), spacing)

  prove 0.0 <= from.distance_to(to) <= 12_000.0
}

// The far end of a link that starts at `from`, and is turned from `heading` by the angle of `turn`.
pub fn link_end(from: Point, heading: Point, turn: Point, length: F64) -> Point {
  require is_within(from, 5100.0), is_heading(heading), is_heading(turn), 10.0 <= length <= 2000.0
  claim spans(from, result, length) and is_within(result, 1e4)

  (ahead, left) = (turn.x * length, turn.y * length)
  end = from.moved(heading, ahead, left)
  proof turning_keeps_length(from, end, heading, ahead, left, length)
  end
}

// The pin that joins a link from `a` to a link from `b`. There's none if the links can't meet.
pub fn elbow(a: Point, a_length: F64, b: Point, b_length: F64, bend: Bend) -> Point? {
  require is_within(a, 1e4), is_within(b, 1e4)
  require 10.0 <= a_length <= 2000.0, 10.0 <= b_length <= 2000.0
  claim if result is some(pin) { spans(a, pin, a_length) and spans(b, pin, b_length) }

  (heading, base) = try bearing(a, b)
  if base > a_length + b_length { return none }
  (ahead, height) = try apex(base, a_length, b_length)
  left = if bend == :left { height } else { -height }
  pin = a.moved(heading, ahead, left)
  proof turning_keeps_length(a, pin, heading, ahead, left, a_length)
  proof stepping_from_either_end(a, b, heading, base, ahead, left)
  proof turning_keeps_length(b, pin, heading, ahead - base, left, b_length)
  pin
}

// The heading and the distance from one point to another, unless they're too close to tell.
fn bearing(from: Point, to: Point) -> (Point, F64)? {
  require is_within(from, 1e4), is_within(to, 1e4)
  claim if result is some((heading, distance)) { is_heading(heading) and 0.05 <= distance <= 3e4 }
  claim if result is some((heading, distance)) {
    distance == from.distance_to(to) and is_ahead(from, to, heading, distance)
  }

  (dx, dy) = (to.x - from.x, to.y - from.y)
  distance = (dx * dx + dy * dy).sqrt()
  if distance < 0.05 { return none }
  (Point { x: dx / distance, y: dy / distance }, distance)
}

// The top of a triangle whose base runs from the origin along the x axis.
fn apex(base: F64, near: F64, far: F64) -> (F64, F64)? {
  require 0.05 <= base <= 3e4, 10.0 <= near <= 2000.0, 10.0 <= far <= 2000.0
  claim if result is some((x, y)) { x.abs() <= 2000.0 and 0.0 <= y <= 2001.0 }
  claim if result is some((x, y)) { (x * x + y * y - near * near).abs() <= 1e-6 }
  claim if result is some((x, y)) { ((x - base) * (x - base) + y * y - far * far).abs() <= 1e-6 }

  x = (base * base + near * near - far * far) / (2.0 * base)
  height_squared = near * near - x * x
  if x.abs() > near or height_squared < 0.0 { return none }
  (x, height_squared.sqrt())
}

// A step of (ahead, left) has the same length whichever way one is heading.
proof fn turning_keeps_length(
  from: Point,
  to: Point,
  heading: Point,
  ahead: F64,
  left: F64,
  length: F64,
) {
  require is_within(from, 1e4), is_within(to, 2e4), is_heading(heading)
  require ahead.abs() <= 6004.0, left.abs() <= 2003.0, 10.0 <= length <= 2000.0
  require (to.x - from.x - (heading.x * ahead - heading.y * left)).abs() <= 1e-9
  require (to.y - from.y - (heading.y * ahead + heading.x * left)).abs() <= 1e-9
  require (ahead * ahead + left * left - length * length).abs() <= 1e-5
  claim spans(from, to, length)

  (dx, dy) = (heading.x * ahead - heading.y * left, heading.y * ahead + heading.x * left)
  prove (dx * dx + dy * dy - (ahead * ahead + left * left)).abs() <= 1e-5
  proof close_squares(to.x - from.x, dx)
  proof close_squares(to.y - from.y, dy)
}

proof fn close_squares(a: F64, b: F64) {
  require a.abs() <= 3e4, b.abs() <= 1e4, (a - b).abs() <= 1e-9
  claim (a * a - b * b).abs() <= 3e-5
}

// A step from `a` ends at the same place as a step from `b` that's `base` shorter.
proof fn stepping_from_either_end(
  a: Point,
  b: Point,
  heading: Point,
  base: F64,
  ahead: F64,
  left: F64,
) {
  require is_within(a, 1e4), is_within(b, 1e4), is_within(heading, 1.001)
  require 0.0 <= base <= 4000.0, ahead.abs() <= 2003.0, left.abs() <= 2003.0
  require is_ahead(a, b, heading, base)

  spec pin = a.moved(heading, ahead, left)
  claim (pin.x - b.x - (heading.x * (ahead - base) - heading.y * left)).abs() <= 1e-9
  claim (pin.y - b.y - (heading.y * (ahead - base) + heading.x * left)).abs() <= 1e-9
}

expect elbow(Point {}, 30.0, Point { x: 50.0 }, 40.0, :left) == Point { x: 18.0, y: 24.0 }
expect elbow(Point {}, 30.0, Point { x: 50.0 }, 40.0, :right) == Point { x: 18.0, y: -24.0 }
expect elbow(Point {}, 30.0, Point { x: 71.0 }, 40.0, :left) is none
expect elbow(Point {}, 30.0, Point { x: 9.0 }, 40.0, :left) is none

expect link_end(Point { x: 1.0 }, Point { y: 1.0 }, Point { x: 0.8, y: -0.6 }, 50.0)
  == Point { x: 31.0, y: 40.0 }
