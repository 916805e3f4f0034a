// The drawing as a whole, and what the pointer does on it.
import ../rules/design { Link }
import ../rules/handles { Handle }
import ../state/camera
import ../state/editor
import ../state/playback
import ./chair { Chair, Room }
import ./compass { Compass }
import ./marks { Locks, Marks }
import ./mechanism { Mechanism, Swing }
import ./poses { Poses }
import ./spots { Spots }

var shows_construction = false

// A handle hears a press first, and leaves itself here for the sheet, which knows where it was.
var pressed: Handle? = none

// Only the pointer that began a drag can go on with it.
var dragging_pointer = 0

pub view Sheet() {
  <div class="sheet">
    <svg
      viewBox="{camera.left} {camera.top} {camera.width} {camera.height}"
      preserveAspectRatio="xMidYMax meet"
      role="group"
      aria-label="Side view of the chair"
      on.pointerdown={press(event)}
      on.pointermove={move(event)}
      on.pointerup={if is_dragging(event) { editor.release() }}
      on.pointercancel={if is_dragging(event) { editor.cancel_drag() }}
    >
      <Room/>
      <Chair design={editor.design}/>
      if @shows_construction {
        for link in Link.all { <Compass design={editor.design} link={link}/> }
      }
      if editor.built is some(study) {
        angle = playback.angle_on(study.route)
        <Swing study={study}/>
        <Mechanism study={study} position={study.position(angle)}/>
        <Locks study={study}/>
        <Marks study={study} angle={angle}/>
      }
      <Spots/>
      <Poses design={editor.design} on.press={@pressed = value}/>
    </svg>
    <div class="layers">
      <label>
        <input type="checkbox" role="switch" checked={edit @shows_construction}/>"Construction"
      </label>
    </div>
  </div>
}

fn is_dragging(event: PointerEvent) -> Bool {
  editor.held is not none and event.id == @dragging_pointer
}

fn press(event: PointerEvent) {
  handle = @pressed.take() else return
  if event.button != 0 or editor.held is not none { return }
  @dragging_pointer = event.id
  poses.attend_to(handle.stage())
  editor.grab(handle, camera.point_under(event))
}

fn move(event: PointerEvent) {
  if is_dragging(event) { editor.drag_to(camera.point_under(event)) }
}

// A button that's let go in another window is never reported.
task release_on_blur {
  loop {
    await Window.wait_for(["blur"])
    editor.release()
  }
}
