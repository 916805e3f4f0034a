// Which part of the drawing is on the screen.
import extra/gestures { Motion, Placement, Pointers }
import ../drawing/extent
import ../rules/geometry { Point }
import ./editor

// The part that's usually in sight, in SVG's units. A window of another shape shows more on
// both sides, or above.
pub const left = -470.0
pub const top = -620.0
pub const width = 900.0
pub const height = 680.0

// A design is fitted this far inside that, and further from the top, which the controls may cover.
const margin = 10.0
const headroom = 80.0

const least_zoom = 0.25
const most_zoom = 8.0

pub var placement = fitted()

// A large design may need a smaller scale than the least zoom.
var fitted_scale = @placement.scale

// The pointers that went down on the background, which pan and zoom.
var panning = Pointers.new()
pub live is_panning = @panning.count() > 0

pub fn press(event: PointerEvent) { @panning.press(event) }
pub fn lift(event: PointerEvent) { @panning.lift(event) }
pub fn cancel(event: PointerEvent) { @panning.cancel(event) }
pub fn let_go() { @panning = Pointers.new() }

pub fn drag(event: PointerEvent) {
  if @panning.move(event) is some(motion) { follow(event, motion) }
}

// The point of the drawing that's under the pointer.
pub fn point_under(event: PointerEvent) -> Point {
  (across, down) = in_view_box(event, event.x, event.y)
  (x, y) = @placement.point_under(across, down)
  Point { x, y: -y }
}

// Pans and zooms with a gesture, which comes in the pixels of the event's element.
pub fn follow(event: PointerEvent, motion: Motion) {
  (x, y) = in_view_box(event, motion.x, motion.y)
  scale = pixels_per_unit(event)
  move(Motion { ..motion, x, y, dx: motion.dx / scale, dy: motion.dy / scale })
}

pub fn zoom(scale: F64) {
  move(Motion { x: left + width / 2.0, y: top + height * 0.6, scale })
}

// Looks further along a direction, by so many of the view box's units.
pub fn pan(by: Point) { move(Motion { x: 0.0, y: 0.0, dx: -by.x, dy: by.y }) }

// Brings the whole design into sight, unless that would move the drawing under a drag.
pub fn reset() {
  if editor.held is not none or @is_panning { return }
  @placement = fitted()
  @fitted_scale = @placement.scale
}

// This is as near to the usual view as it can be.
fn fitted() -> Placement {
  (low, high) = extent.corners(editor.design, editor.built)
  size = high - low
  scale = min(1.0, min((width - 2.0 * margin) / size.x, (height - margin - headroom) / size.y))
  Placement {
    x: min(max(0.0, left + margin - low.x * scale), left + width - margin - high.x * scale),
    y: min(max(0.0, top + headroom + high.y * scale), top + height - margin + low.y * scale),
    scale,
  }
}

fn move(motion: Motion) {
  @placement.follow(motion, min_scale: min(least_zoom, @fitted_scale), max_scale: most_zoom)
}

fn pixels_per_unit(event: PointerEvent) -> F64 { min(event.width / width, event.height / height) }

fn in_view_box(event: PointerEvent, x: F64, y: F64) -> (F64, F64) {
  scale = pixels_per_unit(event)
  (left + width / 2.0 + (x - event.width / 2.0) / scale, top + height + (y - event.height) / scale)
}
