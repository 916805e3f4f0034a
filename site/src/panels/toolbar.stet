// The buttons along the top.
import icons { Icon }
import locale
import widgets/dialog
import widgets/menus
import ../rules/cut_list
import ../rules/design { Design }
import ../rules/examples { Example }
import ../rules/figures
import ../rules/shelf { Listing }
import ../state/editor
import ../state/links
import ./help { Help }

pub view Toolbar() {
  var shows_help = false

  if not editor.earlier.is_empty() { <EarlierDesigns/> }
  <menus.Menu class="ghost">
    view label() { "Examples" <Icon name={icons.chevron_down}/> }
    for example in Example.all {
      <menus.MenuItem on.click={editor.open(example.design())}>{example.label}</menus.MenuItem>
    }
  </menus.Menu>
  <button
    class="ghost icon"
    aria-label="Undo"
    data-tip="Undo"
    disabled={not editor.can_undo}
    on.click={editor.step_back()}
  >
    <Icon name={icons.undo_2}/>
  </button>
  <button
    class="ghost icon"
    aria-label="Redo"
    data-tip="Redo"
    disabled={not editor.can_redo}
    on.click={editor.step_forward()}
  >
    <Icon name={icons.redo_2}/>
  </button>
  <button class="ghost" aria-label="Copy link" on.click={links.copy_link()}>
    <Icon name={icons.link}/><span class="wide-only">"Copy link"</span>
  </button>
  <button
    class="ghost icon"
    aria-label="Help"
    data-tip="How it works"
    on.click={@shows_help = true}
  >
    <Icon name={icons.circle_question_mark}/>
  </button>
  if @shows_help { <Help on.close={@shows_help = false}/> }
}

view EarlierDesigns() {
  <menus.Menu class="ghost" aria-label="Earlier designs">
    view label() {
      <Icon name={icons.history}/><span class="wide-only">"Earlier designs"</span>
    }
    for entry in reverse editor.earlier {
      <div class="earlier" role="group">
        <menus.MenuItem on.click={editor.open(entry.design)}>
          <span>
            "Design {entry.number}, put aside {locale.date_time(entry.put_aside)}"
            <Summary design={entry.design}/>
          </span>
        </menus.MenuItem>
        <menus.MenuItem
          class="danger"
          aria-label="Remove Design {entry.number}"
          on.click={ask_to_remove(entry)}
        >
          "Remove"
        </menus.MenuItem>
      </div>
    }
  </menus.Menu>
}

view Summary(design: Design) {
  count = design.frame.obstacles.size

  <small class="muted">
    if cut_list.spacings(design) is some(spacings) {
      words = spacings.map(it => figures.brief(it, design.units))
      "{words[..3].join(", ")} and {words[3]} {design.units.symbol} · "
    }
    if count == 0 { "No obstacles" } else { {count.with_noun("obstacle", "obstacles")} }
  </small>
}

action ask_to_remove(entry: Listing) {
  skip if running

  is_sure = await dialog.confirm(
    "Remove Design {entry.number}?",
    detail: "It was put aside {locale.date_time(entry.put_aside)}. Removing it can't be undone.",
    accept: "Remove",
    is_destructive: true,
  )

  if is_sure { editor.remove_earlier(entry) }
}
