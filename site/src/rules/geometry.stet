// Plane geometry for a side view of the chair. Lengths are in millimeters, x points the way that
// the sitter faces, and y points up from the floor.

pub data Point { x: F64 = 0.0, y: F64 = 0.0 }
pub Point is vector

// The point at a distance of 1 from the origin, counterclockwise from the x axis.
pub fn Point.at_degrees(degrees: F64) -> Point {
  Point { x: degrees.to_radians().cos(), y: degrees.to_radians().sin() }
}

pub fn Point.dot(self, other: Point) -> F64 { @x * other.x + @y * other.y }

// This is positive if `other` points to the left of self.
pub fn Point.cross(self, other: Point) -> F64 { @x * other.y - @y * other.x }

pub fn Point.length(self) -> F64 { (@x * @x + @y * @y).sqrt() }
pub fn Point.distance_to(self, other: Point) -> F64 { (other - self).length() }
pub fn Point.degrees(self) -> F64 { @y.atan2(@x).to_degrees() }
pub fn Point.halfway_to(self, other: Point) -> Point { (self + other) / 2.0 }

pub fn is_within(point: Point, limit: F64) -> Bool {
  point.x.abs() <= limit and point.y.abs() <= limit
}

// Whether a point is at a distance of 1 from the origin, as nearly as floats allow.
pub fn is_heading(heading: Point) -> Bool {
  is_within(heading, 1.001) and (heading.x * heading.x + heading.y * heading.y - 1.0).abs() <= 1e-14
}

// Where one gets by going `ahead` along a heading of length 1, and then `left` across it.
pub fn Point.moved(self, heading: Point, ahead: F64, left: F64) -> Point {
  Point {
    x: @x + heading.x * ahead - heading.y * left,
    y: @y + heading.y * ahead + heading.x * left,
  }
}

// Where a rigid part is. Its own x axis starts at `origin`, and runs along `heading`.
pub data Placement { origin: Point, heading: Point }

// Where a point of the part is, given in the part's own axes.
pub fn Placement.point(self, own: Point) -> Point { @origin.moved(@heading, own.x, own.y) }

// The opposite of `point`.
pub fn Placement.own_point(self, point: Point) -> Point {
  Point { x: @heading.dot(point - @origin), y: @heading.cross(point - @origin) }
}

// The center of the circle through three points, which is where the perpendicular bisectors of its
// chords meet. There's none if the points are in a line, or if two of them are the same.
pub fn circle_center(first: Point, second: Point, third: Point) -> Point? {
  (b, c) = (second - first, third - first)
  divisor = 2.0 * b.cross(c)
  if divisor.abs() < 1e-6 { return none }
  first + Point { x: c.y * b.dot(b) - b.y * c.dot(c), y: b.x * c.dot(c) - c.x * b.dot(b) } / divisor
}

fn point(x: F64, y: F64) -> Point { Point { x, y } }

expect circle_center(point(13, 24), point(5, 20), point(10, 15)) == point(10, 20)
expect circle_center(point(0, 0), point(1, 2), point(3, 6)) is none
expect circle_center(point(4, 4), point(4, 4), point(9, 1)) is none
expect point(1, 1).moved(point(0, 1), 5, 2) == point(-1, 6)
