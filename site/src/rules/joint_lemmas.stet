// The steps that prove the claims in joints.stet. None of this runs. Each is a fact of plane
// geometry, with room for the floats' rounding.
import ./geometry { Placement, Point, is_heading, is_within, squared_distance }
import ./joints {
  Bend, can_bridge, is_ahead, is_line_through, is_respaced, is_triangle, lean, link_end,
  side_squared, spans, straddle,
}

pub proof fn straddle_respaces(from: Point, to: Point, line: Placement, spacing: F64) {
  require is_within(from, 4000.0), is_within(to, 4000.0), 10.0 <= spacing <= 2000.0
  require is_line_through(line, from, to)
  claim is_respaced(from, to, straddle(line, spacing), spacing)

  prove 0.0 <= from.distance_to(to) <= 12_000.0
}

// The law of cosines, for the gap from a link's end to a point that's `base` along its heading.
pub proof fn gap_follows_cosine(
  from: Point,
  to: Point,
  heading: Point,
  base: F64,
  turn: Point,
  length: F64,
) {
  require is_within(from, 5100.0), is_within(to, 5100.0), is_heading(heading), is_heading(turn)
  require 10.0 <= length <= 2000.0, 10.0 <= base <= 2000.0, is_ahead(from, to, heading, base)

  spec end = link_end(from, heading, turn, length)
  claim (squared_distance(end, to) - side_squared(base, length, turn.x)).abs() <= 1e-4

  (ahead, left) = (turn.x * length, turn.y * length)
  prove ahead.abs() <= 2003.0 and left.abs() <= 2003.0
  proof stepping_from_either_end(from, to, heading, base, ahead, left)
  proof turning_keeps_squares(to, end, heading, ahead - base, left)
  prove (ahead * ahead + left * left - length * length).abs() <= 1e-6
  prove (2.0 * base * length * turn.x - 2.0 * base * ahead).abs() <= 1e-7
  proof expanding_square(ahead, left, base, length)
  prove (
    side_squared(base, length, turn.x) - (base * base + length * length - 2.0 * base * ahead)
  ).abs() <= 1e-6
  prove (squared_distance(end, to) - squared_distance(to, end)).abs() <= 1e-6
}

proof fn expanding_square(ahead: F64, left: F64, base: F64, length: F64) {
  require ahead.abs() <= 2003.0, left.abs() <= 2003.0, base.abs() <= 2000.0, length.abs() <= 2000.0
  require (ahead * ahead + left * left - length * length).abs() <= 1e-6
  claim (
    (ahead - base) * (ahead - base)
      + left * left
      - (base * base + length * length - 2.0 * base * ahead)
  ).abs() <= 5e-6
}

// A gap that's a little off uses up a little of the margin.
pub proof fn bridging_allows_error(gap: F64, near_gap: F64, a_length: F64, b_length: F64) {
  require 10.0 <= a_length <= 2000.0, 10.0 <= b_length <= 2000.0, (near_gap - gap).abs() <= 1e-4
  claim if can_bridge(gap, a_length, b_length, 0.21) {
    can_bridge(near_gap, a_length, b_length, 0.2)
  }
}

// If a part puts its line on the line of the pins, a hole lands on the pin that's as far along.
pub proof fn lands_on_pin(
  part: Placement,
  line: Placement,
  hole: Point,
  pins: Placement,
  pin: Point,
  along: F64,
) {
  require is_within(part.origin, 3e4), is_within(part.heading, 1.001), along.abs() <= 1000.0
  require is_within(line.origin, 4001.0), is_within(line.heading, 1.001), is_within(hole, 5100.0)
  require is_within(pins.origin, 2e4), is_within(pins.heading, 1.001), is_within(pin, 2e4)
  require part.origin == pins.origin.moved(part.heading, -line.origin.x, -line.origin.y)
  require is_within(
    Point {}.moved(part.heading, line.heading.x, line.heading.y) - pins.heading,
    1e-12,
  )
  require is_ahead(line.origin, hole, line.heading, along),
    is_ahead(pins.origin, pin, pins.heading, along)
  claim is_within(part.point(hole) - pin, 1e-6)

  prove is_within(part.point(line.origin) - pins.origin, 1e-9)

  spec turned = Point {}.moved(part.heading, line.heading.x, line.heading.y)
  prove is_within(part.point(hole) - part.point(line.origin) - turned * along, 1e-8)
  prove is_within(turned * along - pins.heading * along, 1e-8)
}

pub proof fn bridging_makes_triangle(a: Point, a_length: F64, b: Point, b_length: F64) {
  require is_within(a, 1e4), is_within(b, 1e4)
  require 10.0 <= a_length <= 2000.0, 10.0 <= b_length <= 2000.0
  claim if can_bridge(squared_distance(a, b), a_length, b_length, 0.2) {
    is_triangle(a.distance_to(b), a_length, b_length)
  }
}

// By the law of cosines, the top of a triangle is less than `near` along its base.
pub proof fn top_is_in_reach(base: F64, near: F64, far: F64, x: F64) {
  require 0.05 <= base <= 3e4, 10.0 <= near <= 2000.0, 10.0 <= far <= 2000.0
  require is_triangle(base, near, far), x == (base * base + near * near - far * far) / (2.0 * base)
  claim x.abs() <= near - 1e-8

  prove base <= 4000.0 and x.abs() <= 3e7
  prove (near - x) * (2.0 * base) >= 8.9e-5
  prove (near + x) * (2.0 * base) >= 8.9e-5
  prove near - x >= 1.1e-8
  prove near + x >= 1.1e-8
}

// A triangle keeps its sides when its base is laid from `a` to `b`, with its top on either side.
pub proof fn top_joins_both_ends(
  a: Point,
  a_length: F64,
  b: Point,
  b_length: F64,
  bend: Bend,
  heading: Point,
  base: F64,
  ahead: F64,
  height: F64,
  pin: Point,
) {
  spec left = if bend == :left { height } else { -height }

  require is_within(a, 1e4), is_within(b, 1e4), is_heading(heading), is_ahead(a, b, heading, base)
  require 10.0 <= a_length <= 2000.0, 10.0 <= b_length <= 2000.0
  require 0.0 <= base <= 4000.0, ahead.abs() <= 2000.0, 0.0 <= height <= 2001.0
  require (ahead * ahead + height * height - a_length * a_length).abs() <= 1e-6
  require ((ahead - base) * (ahead - base) + height * height - b_length * b_length).abs() <= 1e-6
  require identical(pin, a.moved(heading, ahead, left))

  claim spans(a, pin, a_length) and spans(b, pin, b_length) and is_within(pin, 2e4)
  claim lean(a, b, pin, bend) >= -1e-5
  claim if base >= 0.4 and height >= 1e-4 { lean(a, b, pin, bend) > 0.0 }

  prove is_within(pin, 2e4) and left.abs() <= 2001.0
  prove (left * left - height * height).abs() <= 1e-8
  proof turning_keeps_length(a, pin, heading, ahead, left, a_length)
  proof stepping_from_either_end(a, b, heading, base, ahead, left)
  proof turning_keeps_length(b, pin, heading, ahead - base, left, b_length)
  proof stepping_left_leans_left(a, b, heading, base, ahead, left)
  prove base * height >= 0.0
  prove ((b - a).cross(pin - a)).abs() <= 2e9
  prove (lean(a, b, pin, bend) - base * height).abs() <= 1e-5 - 1e-6 by { cases bend == :left }
  prove if base >= 0.4 and height >= 1e-4 { base * height >= 3e-5 }
}

// A step to the left of the line from `a` to `b` ends on that side of it.
proof fn stepping_left_leans_left(
  a: Point,
  b: Point,
  heading: Point,
  base: F64,
  ahead: F64,
  left: F64,
) {
  require is_within(a, 1e4), is_within(b, 1e4), is_heading(heading), is_ahead(a, b, heading, base)
  require 0.0 <= base <= 4000.0, ahead.abs() <= 2003.0, left.abs() <= 2003.0
  claim ((b - a).cross(a.moved(heading, ahead, left) - a) - base * left).abs() <= 5e-6

  spec step = Point {}.moved(heading, ahead, left)
  prove is_within(step, 4100.0)
  prove ((heading * base).cross(step) - base * left).abs() <= 1e-6
  prove ((b - a).cross(step) - (heading * base).cross(step)).abs() <= 2e-6
  prove ((b - a).cross(a.moved(heading, ahead, left) - a) - (b - a).cross(step)).abs() <= 1e-6
}

// A step of (ahead, left) has the same length whichever way one is heading.
pub proof fn turning_keeps_length(
  from: Point,
  to: Point,
  heading: Point,
  ahead: F64,
  left: F64,
  length: F64,
) {
  require is_within(from, 1e4), is_within(to, 2e4), is_heading(heading)
  require ahead.abs() <= 6004.0, left.abs() <= 2003.0, 10.0 <= length <= 2000.0
  require (to.x - from.x - (heading.x * ahead - heading.y * left)).abs() <= 1e-9
  require (to.y - from.y - (heading.y * ahead + heading.x * left)).abs() <= 1e-9
  require (ahead * ahead + left * left - length * length).abs() <= 1e-5
  claim spans(from, to, length)

  turning_keeps_squares(from, to, heading, ahead, left)
}

proof fn turning_keeps_squares(from: Point, to: Point, heading: Point, ahead: F64, left: F64) {
  require is_within(from, 1e4), is_within(to, 2e4), is_heading(heading)
  require ahead.abs() <= 6004.0, left.abs() <= 2003.0
  require (to.x - from.x - (heading.x * ahead - heading.y * left)).abs() <= 1e-9
  require (to.y - from.y - (heading.y * ahead + heading.x * left)).abs() <= 1e-9
  claim (squared_distance(from, to) - (ahead * ahead + left * left)).abs() <= 8e-5

  (dx, dy) = (heading.x * ahead - heading.y * left, heading.y * ahead + heading.x * left)
  proof close_squares(to.x - from.x, dx)
  proof close_squares(to.y - from.y, dy)
}

proof fn close_squares(a: F64, b: F64) {
  require a.abs() <= 3e4, b.abs() <= 1e4, (a - b).abs() <= 1e-9
  claim (a * a - b * b).abs() <= 3e-5
}

// A step from `a` ends at the same place as a step from `b` that's `base` shorter.
proof fn stepping_from_either_end(
  a: Point,
  b: Point,
  heading: Point,
  base: F64,
  ahead: F64,
  left: F64,
) {
  require is_within(a, 1e4), is_within(b, 1e4), is_within(heading, 1.001)
  require 0.0 <= base <= 4000.0, ahead.abs() <= 2003.0, left.abs() <= 2003.0
  require is_ahead(a, b, heading, base)

  spec pin = a.moved(heading, ahead, left)
  claim (pin.x - b.x - (heading.x * (ahead - base) - heading.y * left)).abs() <= 1e-9
  claim (pin.y - b.y - (heading.y * (ahead - base) + heading.x * left)).abs() <= 1e-9
}
