// Finding where a pin can be when rigid links hold it. Every position of the linkage comes from
// here, so this is where it's proved that a link never stretches, even by rounding.
import ./geometry { Point, is_heading, is_within }

// Which way the corner at a pin points, as seen on the way from one of its neighbors to the other.
pub type Bend = left | right

// Whether two points are `length` apart. Since a link has at least 10 mm, squares that agree this
// well mean that the lengths agree to a thousandth of a millimeter.
pub fn spans(a: Point, b: Point, length: F64) -> Bool {
  ((b.x - a.x) * (b.x - a.x) + (b.y - a.y) * (b.y - a.y) - length * length).abs() <= 0.01
}

// The far end of a link that starts at `from` and points toward `target`.
pub fn link_end(from: Point, target: Point, length: F64) -> Point? {
  require is_within(from, 7000.0), is_within(target, 1e4), 10.0 <= length <= 2000.0
  claim if result is some(end) { spans(from, end, length) and is_within(end, 1e4) }

  (heading, _) = try bearing(from, target)
  end = from.moved(heading, length, 0.0)
  proof turning_keeps_length(from, end, heading, length, 0.0, length)
  end
}

// The pin that joins a link from `a` to a link from `b`. There's none if the links can't meet.
pub fn elbow(a: Point, a_length: F64, b: Point, b_length: F64, bend: Bend) -> Point? {
  require is_within(a, 1e4), is_within(b, 1e4)
  require 10.0 <= a_length <= 2000.0, 10.0 <= b_length <= 2000.0
  claim if result is some(pin) { spans(a, pin, a_length) and spans(b, pin, b_length) }

  (heading, base) = try bearing(a, b)
  if base > a_length + b_length { return none }
  (ahead, height) = try apex(base, a_length, b_length)
  left = if bend == :left { height } else { -height }
  pin = a.moved(heading, ahead, left)
  proof turning_keeps_length(a, pin, heading, ahead, left, a_length)
  proof stepping_from_either_end(a, b, heading, base, ahead, left)
  proof turning_keeps_length(b, pin, heading, ahead - base, left, b_length)
  pin
}

// The heading and the distance from one point to another, unless they're too close to tell.
fn bearing(from: Point, to: Point) -> (Point, F64)? {
  require is_within(from, 1e4), is_within(to, 1e4)
  claim if result is some((heading, distance)) { is_heading(heading) and 0.05 <= distance <= 3e4 }
  claim if result is some((heading, distance)) {
    (from.x + heading.x * distance - to.x).abs() <= 1e-9
      and (from.y + heading.y * distance - to.y).abs() <= 1e-9
  }

  (dx, dy) = (to.x - from.x, to.y - from.y)
  distance = (dx * dx + dy * dy).sqrt()
  if distance < 0.05 { return none }
  (Point { x: dx / distance, y: dy / distance }, distance)
}

// The top of a triangle whose base runs from the origin along the x axis.
fn apex(base: F64, near: F64, far: F64) -> (F64, F64)? {
  require 0.05 <= base <= 3e4, 10.0 <= near <= 2000.0, 10.0 <= far <= 2000.0
  claim if result is some((x, y)) { x.abs() <= 2000.0 and 0.0 <= y <= 2001.0 }
  claim if result is some((x, y)) { (x * x + y * y - near * near).abs() <= 1e-3 }
  claim if result is some((x, y)) { ((x - base) * (x - base) + y * y - far * far).abs() <= 1e-3 }

  x = (base * base + near * near - far * far) / (2.0 * base)
  height_squared = near * near - x * x
  if x.abs() > near or height_squared < 0.0 { return none }
  (x, height_squared.sqrt())
}

// A step of (ahead, left) has the same length whichever way one is heading.
proof fn turning_keeps_length(
  from: Point,
  to: Point,
  heading: Point,
  ahead: F64,
  left: F64,
  length: F64,
) {
  require is_within(from, 1e4), is_within(to, 2e4), is_heading(heading)
  require ahead.abs() <= 6001.0, left.abs() <= 2001.0, 10.0 <= length <= 2000.0
  require (to.x - from.x - (heading.x * ahead - heading.y * left)).abs() <= 1e-8
  require (to.y - from.y - (heading.y * ahead + heading.x * left)).abs() <= 1e-8
  require (ahead * ahead + left * left - length * length).abs() <= 2e-3
  claim spans(from, to, length)

  (dx, dy) = (heading.x * ahead - heading.y * left, heading.y * ahead + heading.x * left)
  prove (dx * dx + dy * dy - (ahead * ahead + left * left)).abs() <= 1e-5
  proof close_squares(to.x - from.x, dx)
  proof close_squares(to.y - from.y, dy)
}

proof fn close_squares(a: F64, b: F64) {
  require a.abs() <= 3e4, b.abs() <= 1e4, (a - b).abs() <= 1e-8
  claim (a * a - b * b).abs() <= 1e-3
}

// A step from `a` ends at the same place as a step from `b` that's `base` shorter.
proof fn stepping_from_either_end(
  a: Point,
  b: Point,
  heading: Point,
  base: F64,
  ahead: F64,
  left: F64,
) {
  require is_within(a, 1e4), is_within(b, 1e4), is_within(heading, 1.001)
  require 0.0 <= base <= 4000.0, ahead.abs() <= 2000.0, left.abs() <= 2001.0
  require (a.x + heading.x * base - b.x).abs() <= 1e-9, (a.y + heading.y * base - b.y).abs() <= 1e-9

  spec pin = a.moved(heading, ahead, left)
  claim (pin.x - b.x - (heading.x * (ahead - base) - heading.y * left)).abs() <= 1e-8
  claim (pin.y - b.y - (heading.y * (ahead - base) + heading.x * left)).abs() <= 1e-8
}

expect elbow(Point {}, 30.0, Point { x: 50.0 }, 40.0, :left) == Point { x: 18.0, y: 24.0 }
expect elbow(Point {}, 30.0, Point { x: 50.0 }, 40.0, :right) == Point { x: 18.0, y: -24.0 }
expect elbow(Point {}, 30.0, Point { x: 71.0 }, 40.0, :left) is none
expect elbow(Point {}, 30.0, Point { x: 9.0 }, 40.0, :left) is none
expect link_end(Point { x: 1.0 }, Point { x: 4.0, y: 4.0 }, 50.0) == Point { x: 31.0, y: 40.0 }
