// The drawing as a whole, and what the pointer and the arrow keys do on it.
import icons { Icon }
import extra/gestures
import ../rules/design { Link }
import ../rules/handles { Handle }
import ../state/camera
import ../state/commands
import ../state/editor
import ../state/playback
import ./chair { Chair, Room }
import ./compass { Compass }
import ./framework { Framework, Names }
import ./grip
import ./marks { Captions, Locks, Marks }
import ./mechanism { Mechanism, Swing }
import ./poses { Poses }
import ./spots { Spots }

const zoom_step = 1.5
const pan_step = 20.0

var shows_construction = false

// A handle hears a press first, and leaves itself here for the sheet, which knows where it was.
var pressed: Handle? = none

// Only the pointer that began a drag can go on with it.
var dragging_pointer = 0

pub view Sheet() {
  live placement = camera.placement

  <div class="sheet">
    <svg
      class="drawing"
      viewBox="{camera.left} {camera.top} {camera.width} {camera.height}"
      preserveAspectRatio="xMidYMax meet"
      role="group"
      aria-label="Side view of the chair"
      tabindex="0"
      on.keydown={pan_by_key(event)}
      on.pointerdown={press(event)}
      on.pointermove={move(event)}
      on.pointerup={lift(event)}
      on.pointercancel={cancel(event)}
      on.wheel={turn_wheel(event)}
    >
      <g
        class="scene"
        transform="translate({@placement.x} {@placement.y}) scale({@placement.scale})"
      >
        <Scene/>
      </g>
    </svg>
    <Controls/>
  </div>
}

view Scene() {
  <Room/>
  <Chair design={editor.design}/>
  <Framework frame={editor.design.frame} on.press={@pressed = value}/>
  if @shows_construction {
    for link in Link.all { <Compass design={editor.design} link={link}/> }
  }
  if editor.built is some(study) {
    angle = playback.angle_on(study.route)
    <Swing study={study}/>
    <Mechanism study={study} position={study.position(angle)}/>
    <Locks study={study}/>
    <Marks study={study} angle={angle}/>
  }
  <Names frame={editor.design.frame}/>
  <Spots/>
  <Poses design={editor.design} on.press={@pressed = value}/>
  if editor.built is some(study) { <Captions study={study}/> }
}

view Controls() {
  <div class="controls">
    <p>"Drag the poses " <b>"1 2 3"</b> " and the points " <b>"A B"</b></p>
    <div class="tools">
      <label>
        <input type="checkbox" role="switch" checked={edit @shows_construction}/>
        "Construction"
      </label>
      <button
        class="ghost icon small"
        aria-label="Zoom out"
        data-tip="Zoom out"
        on.click={camera.zoom(1.0 / zoom_step)}
      >
        <Icon name={icons.minus}/>
      </button>
      <button
        class="ghost icon small"
        aria-label="Zoom in"
        data-tip="Zoom in"
        on.click={camera.zoom(zoom_step)}
      >
        <Icon name={icons.plus}/>
      </button>
      <button
        class="ghost icon small"
        aria-label="Reset the view"
        data-tip="Reset the view"
        on.click={camera.reset()}
      >
        <Icon name={icons.scan}/>
      </button>
    </div>
  </div>
}

fn is_dragging(event: PointerEvent) -> Bool {
  editor.held is not none and event.id == @dragging_pointer
}

fn press(event: PointerEvent) {
  under = @pressed.take()
  if event.button != 0 or editor.held is not none { return }

  // The second finger of a pinch may land on a handle.
  if under is some(handle) and not camera.is_panning {
    @dragging_pointer = event.id
    grip.pick_up(handle)
    editor.grab(handle, camera.point_under(event))
  } else {
    camera.press(event)
  }
}

fn move(event: PointerEvent) {
  if is_dragging(event) { editor.drag_to(camera.point_under(event)) }
  camera.drag(event)
}

fn lift(event: PointerEvent) {
  if is_dragging(event) { editor.release() }
  camera.lift(event)
}

fn cancel(event: PointerEvent) {
  if is_dragging(event) { editor.cancel_drag() }
  camera.cancel(event)
}

fn pan_by_key(event: KeyEvent) {
  if editor.held is not none { return }
  by = commands.arrow(event) else return
  event.prevent_default()
  camera.pan(by * pan_step)
}

// Where the page itself scrolls, a plain turn of the wheel is left to do that.
fn turn_wheel(event: PointerEvent) {
  if Window.matches_media("(width < 72rem)") and not (event.ctrl or event.meta) { return }
  event.prevent_default()
  camera.follow(event, gestures.wheel(event, always_zooms: true))
}

// A button that's let go in another window is never reported.
task release_on_blur {
  loop {
    await Window.wait_for(["blur"])
    editor.release()
    camera.let_go()
  }
}
