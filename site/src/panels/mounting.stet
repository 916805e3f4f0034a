// The mounting area's edges.
import widgets/toasts
import ../rules/design { Limits, x_limits, y_limits }
import ../rules/frame { Area, Frame, least_span }
import ../rules/frame_edits { Edge }
import ../rules/shapes
import ../state/editor
import ../state/typing

pub view MountingInputs() {
  // Until the area is set, its edges are only typed here, so they can come in any order.
  var drafts: List<Text> = ["", "", "", ""]
  live area = editor.design.frame.area

  fn set_or_clear() {
    if @area is not none { return put(none) }
    if Edge.all.filter_map(edge => drafted(edge, @drafts)) is [rear, front, bottom, top]
        and Area.between(rear, front, bottom, top) is some(typed) {
      @drafts.fill("")
      return put(typed)
    }

    // A bad entry stays until now, or this press would have taken its field to be blank.
    turn_down_drafts()
    for edge in Edge.all {
      if drafted(edge, @drafts) is none { @drafts[Int(edge)] = "" }
    }
  }

  <section class="mounting">
    <h2>"Mounting area"</h2>
    <div class="fields">
      for edge in Edge.all {
        <label>
          <small>{edge.label}</small>
          if @area is some(area) {
            <input
              type="number"
              aria-label="Area {edge.name}"
              value="{edge.read(area)}"
              on.change={set_edge(edge, value)}
            />
          } else {
            // A number field would give text that it can't read as no text at all.
            <input
              type="text"
              aria-label="Area {edge.name}"
              placeholder={panel_edge(edge)}
              value={edit @drafts[Int(edge)]}
              on.change={check_draft(edge, @drafts)}
            />
          }
        </label>
      }
    </div>
    if @area is none {
      <small class="muted">
        "None is set. An edge that you leave blank will be the side panel's."
        " The edges count once you set the area."
      </small>
    }
    <button class="small" on.click={set_or_clear()}>
      if @area is none { "Set the area" } else { "Clear the area" }
    </button>
  </section>
}

// An edge that's left blank is the side panel's.
fn panel_edge(edge: Edge) -> Text {
  (low, high) = shapes.side_panel(editor.design)
  [low.x, high.x, low.y, high.y][Int(edge)].to_fixed(0)
}

fn drafted(edge: Edge, drafts: [Text]) -> Int? {
  typed = drafts[Int(edge)].trim()
  number = try typing.whole_number(if typed.is_empty() { panel_edge(edge) } else { typed })
  if draft_limits(edge).has(number) { number } else { none }
}

fn draft_limits(edge: Edge) -> Limits {
  if edge is :rear | :front { x_limits } else { y_limits }
}

fn check_draft(edge: Edge, drafts: [Text]) {
  if drafted(edge, drafts) is none { typing.turn_down("Area {edge.name}", draft_limits(edge)) }
}

fn turn_down_drafts() {
  toasts.show(
    "The edges have to be whole numbers, with the front at least {least_span} past the rear, from"
      + " {x_limits.least} to {x_limits.most}, and the top as far over the bottom, from"
      + " {y_limits.least} to {y_limits.most}.",
    kind: :warning,
  )
}

fn set_edge(edge: Edge, typed: Str) {
  before = editor.design.frame.area else return
  if typing.whole_number(typed) is some(number) and edge.changed(before, number) is some(after) {
    return put(after)
  }

  typing.turn_down("With the edges {least_span} mm apart, the {edge.name}", edge.limits(before))
}

fn put(area: Area?) { editor.change_frame(Frame { ..editor.design.frame, area }) }
