// The buttons along the top.
import icons { Icon }
import widgets/menus
import ../rules/examples { Example }
import ../state/editor
import ../state/links
import ./help { Help }

pub view Toolbar() {
  var shows_help = false

  <menus.Menu class="ghost">
    view label() { "Examples" <Icon name={icons.chevron_down}/> }
    for example in Example.all {
      <menus.MenuItem on.click={editor.change_to(example.design())}>{example.label}</menus.MenuItem>
    }
  </menus.Menu>
  <button
    class="ghost icon"
    aria-label="Undo"
    data-tip="Undo"
    disabled={not editor.can_undo}
    on.click={editor.step_back()}
  >
    <Icon name={icons.undo_2}/>
  </button>
  <button
    class="ghost icon"
    aria-label="Redo"
    data-tip="Redo"
    disabled={not editor.can_redo}
    on.click={editor.step_forward()}
  >
    <Icon name={icons.redo_2}/>
  </button>
  <button class="ghost" aria-label="Copy link" on.click={links.copy_link()}>
    <Icon name={icons.link}/><span class="wide-only">"Copy link"</span>
  </button>
  <button
    class="ghost icon"
    aria-label="Help"
    data-tip="How it works"
    on.click={@shows_help = true}
  >
    <Icon name={icons.circle_question_mark}/>
  </button>
  if @shows_help { <Help on.close={@shows_help = false}/> }
}
