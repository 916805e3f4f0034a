// Plane geometry for a side view of the chair. Lengths are in millimeters, x points the way that
// the sitter faces, and y points up from the floor.

pub data Point { x: F64 = 0.0, y: F64 = 0.0 }
pub Point is vector

// The point at a distance of 1 from the origin, counterclockwise from the x axis.
pub fn Point.at_degrees(degrees: F64) -> Point {
  Point { x: degrees.to_radians().cos(), y: degrees.to_radians().sin() }
}

pub fn Point.dot(self, other: Point) -> F64 { @x * other.x + @y * other.y }

// This is positive if `other` points to the left of self.
pub fn Point.cross(self, other: Point) -> F64 { @x * other.y - @y * other.x }

pub fn Point.length(self) -> F64 { (@x * @x + @y * @y).sqrt() }
pub fn Point.distance_to(self, other: Point) -> F64 { (other - self).length() }
pub fn Point.degrees(self) -> F64 { @y.atan2(@x).to_degrees() }
pub fn Point.halfway_to(self, other: Point) -> Point { (self + other) / 2.0 }

pub fn squared_distance(a: Point, b: Point) -> F64 {
  (b.x - a.x) * (b.x - a.x) + (b.y - a.y) * (b.y - a.y)
}

// A design's numbers are round, so a measure of it is often exactly on a limit. Rounding that to a
// millionth keeps the floats' noise from choosing its side.
pub fn settled(measure: F64) -> F64 { (measure * 1e6).round() / 1e6 }

pub fn is_within(point: Point, limit: F64) -> Bool {
  point.x.abs() <= limit and point.y.abs() <= limit
}

// Whether a point is at a distance of 1 from the origin, as nearly as floats allow.
pub fn is_heading(heading: Point) -> Bool {
  is_within(heading, 1.001) and (heading.x * heading.x + heading.y * heading.y - 1.0).abs() <= 1e-14
}

// Where one gets by going `ahead` along a heading of length 1, and then `left` across it.
pub fn Point.moved(self, heading: Point, ahead: F64, left: F64) -> Point {
  Point {
    x: @x + heading.x * ahead - heading.y * left,
    y: @y + heading.y * ahead + heading.x * left,
  }
}

// Where a rigid part is. Its own x axis starts at `origin`, and runs along `heading`.
pub data Placement { origin: Point, heading: Point }

// Where a point of the part is, given in the part's own axes.
pub fn Placement.point(self, own: Point) -> Point { @origin.moved(@heading, own.x, own.y) }

// The opposite of `point`.
pub fn Placement.own_point(self, point: Point) -> Point {
  Point { x: @heading.dot(point - @origin), y: @heading.cross(point - @origin) }
}

// The center of the circle through three points, which is where the perpendicular bisectors of its
// chords meet. There's none if the points are in a line, or if two of them are the same.
pub fn circle_center(first: Point, second: Point, third: Point) -> Point? {
  require is_within(first, 1300.0), is_within(second, 1300.0), is_within(third, 1300.0)
  claim if not is_sliver(first, second, third) { result is not none }
  claim if result is some(center) { is_within(center, 1e18) }
  claim if result is some(center)
      and is_within(center, 4000.0)
      and not is_sliver(first, second, third) {
    (squared_distance(center, second) - squared_distance(center, first)).abs() <= 0.008
      and (squared_distance(center, third) - squared_distance(center, first)).abs() <= 0.008
  }

  (b, c) = (second - first, third - first)
  divisor = 2.0 * b.cross(c)
  if divisor.abs() < 1e-6 { return none }
  scaled = Point { x: c.y * b.dot(b) - b.y * c.dot(c), y: b.x * c.dot(c) - c.x * b.dot(b) }
  offset = scaled / divisor
  center = first + offset
  proof if is_within(center, 4000.0) and divisor.abs() >= 400.0 {
    prove is_within(b, 2601.0) and is_within(c, 2601.0)
    prove is_within(scaled, 8e10) and divisor.abs() <= 3e7
    prove is_within(offset, 1e9)
    prove is_within(offset, 5400.0)
    prove is_within(offset * divisor - scaled, 1e-4)
    prove (2.0 * scaled.dot(b) - b.dot(b) * divisor).abs() <= 0.8
    prove (2.0 * scaled.dot(c) - c.dot(c) * divisor).abs() <= 0.8
    proof on_bisector(first, second, offset, scaled, divisor)
    proof on_bisector(first, third, offset, scaled, divisor)
  }

  center
}

// A point that meets the equation of a chord's bisector is equally far from the chord's two ends.
proof fn on_bisector(from: Point, to: Point, offset: Point, scaled: Point, divisor: F64) {
  spec chord = to - from

  require is_within(from, 1300.0), is_within(to, 1300.0), is_within(offset, 5400.0)
  require is_within(scaled, 8e10), 400.0 <= divisor.abs() <= 3e7
  require is_within(offset * divisor - scaled, 1e-4)
  require (2.0 * scaled.dot(chord) - chord.dot(chord) * divisor).abs() <= 0.8

  claim (squared_distance(from + offset, to) - squared_distance(from + offset, from)).abs() <= 0.008

  error = 2.0 * offset.dot(chord) - chord.dot(chord)
  prove is_within(chord, 2601.0) and error.abs() <= 1e8
  prove (error * divisor).abs() <= 3.0
  prove error.abs() <= 0.0076
}

// A link of 2 m can't take its pivot far from its pin.
pub proof fn stays_within(pin: Point, pivot: Point) {
  require is_within(pin, 1300.0), is_within(pivot, 1e18), not (pivot.distance_to(pin) > 2000.0)
  claim is_within(pivot, 4000.0) and 0.0 <= pivot.distance_to(pin) <= 2000.0
}

// Whether a triangle has under 100 mm² of area. Rounding may then move its circle a long way.
pub spec fn is_sliver(first: Point, second: Point, third: Point) -> Bool {
  (second - first).cross(third - first).abs() < 200.0
}

fn point(x: F64, y: F64) -> Point { Point { x, y } }

expect circle_center(point(13, 24), point(5, 20), point(10, 15)) == point(10, 20)
expect circle_center(point(0, 0), point(1, 2), point(3, 6)) is none
expect circle_center(point(4, 4), point(4, 4), point(9, 1)) is none
expect point(1, 1).moved(point(0, 1), 5, 2) == point(-1, 6)
