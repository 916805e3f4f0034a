// Which part of the drawing is on the screen.
import ../rules/geometry { Point }

// The part that's always in sight, in SVG's units. A frame of another shape shows more on both
// sides, or above.
pub const left = -490.0
pub const top = -620.0
pub const width = 900.0
pub const height = 680.0

// The point of the drawing that's under the pointer.
pub fn point_under(event: PointerEvent) -> Point {
  scale = min(event.width / width, event.height / height)
  Point {
    x: left + width / 2.0 + (event.x - event.width / 2.0) / scale,
    y: -(top + height + (event.y - event.height) / scale),
  }
}
