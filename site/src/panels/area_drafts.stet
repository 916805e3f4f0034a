// The edges that are typed before the mounting area is set. They aren't part of the design yet, so
// they can come in any order.
import widgets/toasts
import ../rules/design { x_limits, y_limits }
import ../rules/entries { Allowed }
import ../rules/frame { Area, least_span }
import ../rules/frame_edits { Edge }
import ../rules/shapes
import ../state/editor
import ./number_field { complain }

var drafts: List<Text> = ["", "", "", ""]

pub view DraftField(edge: Edge) {
  // A browser gives a number field's text as blank if it can't read it, and here a blank counts.
  <input
    type="text"
    aria-label="Area {edge.name}"
    placeholder="{panel_edge(edge)}"
    value={edit @drafts[Int(edge)]}
    on.change={if drafted(edge) is none { complain(allowed(edge)) }}
  />
}

// The area that's been typed, whose fields are then emptied. If there's none, this says why.
pub fn submit() -> Area? {
  if Edge.all.filter_map(edge => drafted(edge)) is [rear, front, bottom, top]
      and Area.between(rear, front, bottom, top) is some(area) {
    @drafts.fill("")
    return area
  }

  toasts.show(
    "The edges have to be whole numbers, with the front at least {least_span} past the rear, from"
      + " {x_limits.least} to {x_limits.most}, and the top as far over the bottom, from"
      + " {y_limits.least} to {y_limits.most}.",
    kind: :warning,
  )

  // A bad entry stays until now, or this press would have taken its field to be blank.
  for edge in Edge.all {
    if drafted(edge) is none { @drafts[Int(edge)] = "" }
  }

  none
}

// An edge that's left blank is the side panel's.
fn drafted(edge: Edge) -> Int? {
  if typed(edge).is_empty() { panel_edge(edge) } else { allowed(edge).read(typed(edge)) }
}

fn typed(edge: Edge) -> Text { @drafts[Int(edge)].trim() }

fn panel_edge(edge: Edge) -> Int { edge.read(shapes.side_panel(editor.design)) }

fn allowed(edge: Edge) -> Allowed {
  limits = if edge is :rear | :front { x_limits } else { y_limits }
  Allowed { subject: "Area {edge.name}", limits }
}
