// Angles, in whole hundredths of a degree. The prover can't follow a sine or a cosine, but there
// are few enough of these angles for the build to try them all, and the proofs start from that.
import ./geometry { Point, is_heading, is_within }

pub const one_degree = 100
pub const half_turn = 18_000
pub const full_turn = 36_000

// How far an angle is from 0, whichever way round is shorter.
pub fn off_zero(angle: Int) -> Int {
  claim 0 <= result <= half_turn

  turned = angle.floor_mod(full_turn)
  min(turned, full_turn - turned)
}

// Whether an angle is in the stretch from one angle to another, whichever way that runs.
pub fn is_between(angle: Int, from: Int, to: Int) -> Bool {
  min(from, to) <= angle <= max(from, to)
}

// The point at a distance of 1 from the origin, counterclockwise from the x axis.
pub fn heading(angle: Int) -> Point {
  claim is_heading(result) and result.x == cosine(off_zero(angle))

  proof is_tried(off_zero(angle))
  upper = upper_heading(off_zero(angle))
  if angle.floor_mod(full_turn) <= half_turn { upper } else { mirrored(upper) }
}

fn mirrored(upper: Point) -> Point {
  proved require is_on_circle(upper)
  claim is_heading(result) and result.x == upper.x

  Point { ..upper, y: -upper.y }
}

pub fn cosine(angle: Int) -> F64 {
  require 0 <= angle <= half_turn
  claim result.abs() <= 1.0

  proof is_tried(angle)
  upper_heading(angle).x
}

// The angle that has a cosine, to the nearest hundredth. std's acos proposes it, and the loops
// would mend an answer that had some other angle on the wrong side.
pub fn arccosine(wanted: F64) -> Int {
  proved require wanted.abs() <= 1e6
  claim 0 <= result <= half_turn
  claim every angle in 0..result { cosine(angle) >= wanted }
  claim every angle in result + 1..=half_turn { cosine(angle) <= wanted }

  degrees = wanted.clamp(-1.0, 1.0).acos().to_degrees()
  var found = (degrees * F64(one_degree)).round().to_int_clamped(0, half_turn)
  while found < half_turn and cosine(found + 1) > wanted { found += 1 }

  while found > 0 and cosine(found - 1) < wanted {
    invariant found == half_turn or cosine(found + 1) <= wanted

    proof cosine_falls(found - 1, found)
    found -= 1
  }

  prove every angle in 0..found { cosine(angle) >= wanted } by { cosine_falls(angle, found - 1) }
  prove every angle in found + 1..=half_turn { cosine(angle) <= wanted } by {
    cosine_falls(found + 1, angle)
  }

  found
}

fn upper_heading(angle: Int) -> Point { Point.at_degrees(F64(angle) / F64(one_degree)) }

// Only proofs read these, so they aren't sent to the browser.
const tried: List<Point> = List.filled_by(half_turn + 1, angle => upper_heading(angle))
const are_headings: Bool = are_all_headings(tried)
const are_falling: Bool = are_all_falling(tried)
const has_exact_ends: Bool = tried[0].x == 1.0 and tried[half_turn].x == -1.0

fn are_all_falling(points: [Point]) -> Bool {
  every i in 1..points.size { points[i].x <= points[i - 1].x }
}

fn are_all_headings(points: [Point]) -> Bool { points.all(point => is_on_circle(point)) }

fn is_on_circle(point: Point) -> Bool {
  is_within(point, 1.0) and (point.x * point.x + point.y * point.y - 1.0).abs() <= 1e-15
}

proof fn is_tried(angle: Int) {
  require 0 <= angle <= half_turn
  claim is_on_circle(upper_heading(angle))
  claim identical(tried[angle], upper_heading(angle))

  prove are_headings
  prove are_all_headings(tried)
  prove identical(tried[angle], upper_heading(angle))
}

pub proof fn cosine_ends() {
  claim cosine(0) == 1.0 and cosine(half_turn) == -1.0

  prove has_exact_ends
}

proof fn cosine_falls(less: Int, more: Int) {
  require 0 <= less <= more <= half_turn
  claim cosine(more) <= cosine(less)

  if less < more {
    cosine_falls(less, more - 1)
    is_tried(more - 1)
    is_tried(more)
    prove are_falling
    prove tried[more].x <= tried[more - 1].x
  }
}

expect [1, 2, 5, 6].map(it => (is_between(it, 2, 5), is_between(it, 5, 2)))
  == [(false, false), (true, true), (true, true), (false, false)]

expect [2.0, 1.0, 0.5, 0.0, -1.0, -2.0].map(arccosine) == [0, 0, 6000, 9000, 18_000, 18_000]

test "a heading points the way of its angle, over two turns either way" {
  for angle in -2 * full_turn..=2 * full_turn {
    expect is_heading(heading(angle))
    expect heading(angle).distance_to(Point.at_degrees(F64(angle) / 100.0)) < 1e-14
  }
}
