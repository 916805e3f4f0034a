// A handle on the drawing, for a pointer or the arrow keys.
import ../rules/design { Stage }
import ../rules/handles { Handle }
import ../state/commands
import ../state/editor
import ../state/playback

pub view Grip(handle: Handle, label: Str, children: view(), on.press: Handle) {
  <g
    class="grip"
    role="button"
    tabindex="0"
    aria-label={label}
    on.pointerdown={on.press(handle)}
    on.pointermove={}
    on.keydown={nudge(handle, event)}
  >
    children()
  </g>
}

// Picks a pose, and brings the linkage to it.
pub fn attend_to(stage: Stage) {
  editor.select(stage)
  playback.show_pose(stage)
}

pub fn pick_up(handle: Handle) {
  if handle.stage() is some(stage) { attend_to(stage) }
}

fn nudge(handle: Handle, event: KeyEvent) {
  if editor.held is not none { return }
  if event.key == "Enter" { return pick_up(handle) }
  by = commands.arrow(event) else return
  event.prevent_default()
  event.stop_propagation()
  pick_up(handle)
  editor.change_to(handles.nudged(editor.design, handle, by))
}
