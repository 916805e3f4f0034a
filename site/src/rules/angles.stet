// Angles, in whole hundredths of a degree. The prover can't follow a sine or a cosine, but there
// are few enough of these angles for the build to try them all, and the proofs start from that.
import ./geometry { Point, is_heading, is_within }

pub const one_degree = 100
pub const half_turn = 18_000
pub const full_turn = 36_000

// How far an angle is from 0, whichever way round is shorter.
pub fn off_zero(angle: Int) -> Int {
  claim 0 <= result <= half_turn

  turned = angle.floor_mod(full_turn)
  min(turned, full_turn - turned)
}

// The point at a distance of 1 from the origin, counterclockwise from the x axis.
pub fn heading(angle: Int) -> Point {
  claim is_heading(result) and result.x == cosine(off_zero(angle))

  proof is_tried(off_zero(angle))
  upper = upper_heading(off_zero(angle))
  if angle.floor_mod(full_turn) <= half_turn { upper } else { mirrored(upper) }
}

fn mirrored(upper: Point) -> Point {
  proved require is_on_circle(upper)
  claim is_heading(result) and result.x == upper.x

  Point { ..upper, y: -upper.y }
}

pub fn cosine(angle: Int) -> F64 {
  require 0 <= angle <= half_turn
  claim result.abs() <= 1.0

  proof is_tried(angle)
  upper_heading(angle).x
}

fn upper_heading(angle: Int) -> Point { Point.at_degrees(F64(angle) / F64(one_degree)) }

// Only proofs read these, so they aren't sent to the browser.
const tried: List<Point> = List.filled_by(half_turn + 1, angle => upper_heading(angle))
const are_headings: Bool = are_all_headings(tried)

fn are_all_headings(points: [Point]) -> Bool { points.all(point => is_on_circle(point)) }

fn is_on_circle(point: Point) -> Bool {
  is_within(point, 1.0) and (point.x * point.x + point.y * point.y - 1.0).abs() <= 1e-15
}

proof fn is_tried(angle: Int) {
  require 0 <= angle <= half_turn
  claim is_on_circle(upper_heading(angle))
  claim identical(tried[angle], upper_heading(angle))

  prove are_headings
  prove are_all_headings(tried)
  prove identical(tried[angle], upper_heading(angle))
}

test "a heading points the way of its angle, over two turns either way" {
  for angle in -2 * full_turn..=2 * full_turn {
    expect is_heading(heading(angle))
    expect heading(angle).distance_to(Point.at_degrees(F64(angle) / 100.0)) < 1e-14
  }
}
