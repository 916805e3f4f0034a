// Which part of the drawing is on the screen.
import extra/gestures { Motion, Placement }
import ../rules/geometry { Point }

// The part that's in sight to begin with, in SVG's units. A frame of another shape shows more on
// both sides, or above.
pub const left = -470.0
pub const top = -620.0
pub const width = 900.0
pub const height = 680.0

const least_zoom = 0.25
const most_zoom = 8.0

pub var placement = Placement {}

// The point of the drawing that's under the pointer.
pub fn point_under(event: PointerEvent) -> Point {
  (across, down) = in_view_box(event, event.x, event.y)
  (x, y) = @placement.point_under(across, down)
  Point { x, y: -y }
}

// Pans and zooms with a gesture, which comes in the pixels of the event's element.
pub fn follow(event: PointerEvent, motion: Motion) {
  (x, y) = in_view_box(event, motion.x, motion.y)
  scale = pixels_per_unit(event)
  move(Motion { ..motion, x, y, dx: motion.dx / scale, dy: motion.dy / scale })
}

pub fn zoom(scale: F64) {
  move(Motion { x: left + width / 2.0, y: top + height * 0.6, scale })
}

// Looks further along a direction, by so many of the view box's units.
pub fn pan(by: Point) { move(Motion { x: 0.0, y: 0.0, dx: -by.x, dy: by.y }) }

pub fn reset() { @placement = Placement {} }

fn move(motion: Motion) {
  @placement.follow(motion, min_scale: least_zoom, max_scale: most_zoom)
}

fn pixels_per_unit(event: PointerEvent) -> F64 { min(event.width / width, event.height / height) }

fn in_view_box(event: PointerEvent, x: F64, y: F64) -> (F64, F64) {
  scale = pixels_per_unit(event)
  (left + width / 2.0 + (x - event.width / 2.0) / scale, top + height + (y - event.height) / scale)
}
