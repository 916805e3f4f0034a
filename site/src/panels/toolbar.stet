// The buttons along the top.
import icons { Icon }
import ../state/editor

pub view Toolbar() {
  <button
    class="ghost icon"
    aria-label="Undo"
    data-tip="Undo"
    disabled={not editor.can_undo}
    on.click={editor.step_back()}
  >
    <Icon name={icons.undo_2}/>
  </button>
  <button
    class="ghost icon"
    aria-label="Redo"
    data-tip="Redo"
    disabled={not editor.can_redo}
    on.click={editor.step_forward()}
  >
    <Icon name={icons.redo_2}/>
  </button>
}
