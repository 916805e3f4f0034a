// SVG's text for the rules' shapes. One unit is a millimeter, and y is turned over, since in SVG it
// points down.
import ../rules/capsules { Capsule }
import ../rules/geometry { Point }

pub fn coordinates(point: Point) -> Text { "{point.x.round_to(2)} {0.0 - point.y.round_to(2)}" }

pub fn translation(point: Point) -> Text { "translate({coordinates(point)})" }

pub fn line(points: [Point]) -> Text {
  if points.is_empty() { "" } else { "M " + points.map(coordinates).join(" L ") }
}

pub fn outline(capsule: Capsule) -> Text {
  Capsule { from, to, radius } = capsule
  heading = (to - from) / from.distance_to(to)
  arc = "A {radius} {radius} 0 0 1"
  "{line([from.moved(heading, 0.0, radius), to.moved(heading, 0.0, radius)])}"
    + " {arc} {coordinates(to.moved(heading, 0.0, -radius))}"
    + " L {coordinates(from.moved(heading, 0.0, -radius))}"
    + " {arc} {coordinates(from.moved(heading, 0.0, radius))} Z"
}

expect line([Point { x: 1.0, y: 2.126 }, Point { x: -3.5 }]) == "M 1 -2.13 L -3.5 0"

expect outline(Capsule { from: Point {}, to: Point { x: 50.0 }, radius: 5.0 })
  == "M 0 -5 L 50 -5 A 5 5 0 0 1 50 5 L 0 5 A 5 5 0 0 1 0 -5 Z"
