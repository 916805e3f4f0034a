// The mounting area's edges.
import ../rules/entries { Allowed }
import ../rules/frame { Area, Frame, least_span }
import ../rules/frame_edits { Edge }
import ../state/editor
import ./area_drafts { DraftField }
import ./number_field { NumberField }

pub view MountingInputs() {
  live area = editor.design.frame.area

  <section class="mounting">
    <h2>"Mounting area"</h2>
    <div class="fields">
      for edge in Edge.all {
        <label>
          <small>{edge.label}</small>
          if @area is some(area) {
            <EdgeField edge={edge} area={area}/>
          } else {
            <DraftField edge={edge}/>
          }
        </label>
      }
    </div>
    if @area is none {
      <small class="muted">
        "None is set. An edge that you leave blank will be the side panel's."
        " The edges count once you set the area."
      </small>
    }
    // This is one button, so that it keeps the focus.
    <button class="small" on.click={if @area is none { set_from_drafts() } else { put(none) }}>
      if @area is none { "Set the area" } else { "Clear the area" }
    </button>
  </section>
}

view EdgeField(edge: Edge, area: Area) {
  subject = "With the edges {least_span} mm apart, the {edge.name}"

  <NumberField
    aria-label="Area {edge.name}"
    number={edge.read(area)}
    allowed={Allowed { subject, limits: edge.limits(area) }}
    on.enter={set_edge(edge, value)}
  />
}

fn set_from_drafts() {
  if area_drafts.submit() is some(area) { put(area) }
}

fn set_edge(edge: Edge, number: Int) {
  before = editor.design.frame.area else return
  put(edge.changed(before, number) else panic("the field has its limits"))
}

fn put(area: Area?) { editor.change_frame(Frame { ..editor.design.frame, area }) }
