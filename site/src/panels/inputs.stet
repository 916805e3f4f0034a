// The design as numbers, for when dragging isn't exact enough.
import widgets/toasts
import ../drawing/grip
import ../rules/design { Design, Link, Stage, step_limits }
import ../rules/drilling { Units }
import ../rules/settings { Setting }
import ../state/editor
import ../state/typing

type Tenths = Decimal(1)

const step_tip = "Every hole spacing is rounded to a multiple of this"

pub view PoseInputs() {
  <section>
    <h2>"Poses"</h2>
    <div class="grid poses">
      <span></span>
      <small>"Forward"</small>
      <small>"Height"</small>
      <small>"Tilt °"</small>
      for stage in Stage.all {
        <button
          class="plain name"
          aria-label="Select {stage.label}"
          aria-pressed={stage == editor.selected}
          on.click={grip.attend_to(stage)}
        >
          <b>"{stage.number}"</b>{stage.label}
        </button>
        <NumberField setting={:x(stage)} label="{stage.label} forward"/>
        <NumberField setting={:y(stage)} label="{stage.label} height"/>
        <NumberField setting={:tilt(stage)} label="{stage.label} tilt"/>
      }
    </div>
  </section>
}

pub view PointInputs() {
  <section>
    <h2>"Attachment points"</h2>
    <div class="grid points">
      <span></span>
      <small>"Along"</small>
      <small>"Under"</small>
      <small>"Driven"</small>
      for link in Link.all {
        <span class="name link-{link.name}"><b>{link.letter}</b>"Point"</span>
        <NumberField setting={:along(link)} label="Point {link.letter} along"/>
        <NumberField setting={:depth(link)} label="Point {link.letter} under"/>
        <input
          type="radio"
          name="driven"
          aria-label="Drive link {link.letter}"
          checked={editor.design.driven == link}
          on.change={editor.change_to(Design { ..editor.design, driven: link })}
        />
      }
    </div>
  </section>
}

pub view ShopInputs() {
  live is_in_inches = editor.design.units == :inches

  <section>
    <h2>"Shop and chair"</h2>
    <div class="grid shop">
      <label>
        "Spacings in"
        <select
          value={editor.design.units}
          on.change={editor.change_to(Design { ..editor.design, units: value })}
        >
          for units in Units.all { <option value={units.name}>{units.label}</option> }
        </select>
      </label>
      <label data-tip={step_tip}>
        "Drilling step"
        <input
          type="number"
          step="0.1"
          data-tip={step_tip}
          disabled={@is_in_inches}
          value="{Tenths.units(editor.design.step)}"
          on.change={set_step(value)}
        />
      </label>
      <ShopField
        setting={:tolerance}
        label="Pose tolerance"
        tip="How far either end of the footrest may miss a pose"
      />
      <ShopField
        setting={:finger_gap}
        label="Finger gap"
        tip="A gap that closes to less than this is a pinch point"
      />
      <ShopField
        setting={:seat_height}
        label="Seat height"
        tip="From the floor to the top of the cushion"
      />
      <ShopField
        setting={:board_length}
        label="Footrest length"
        tip="From its heel end to its toe end"
      />
    </div>
    <small>
      if @is_in_inches {
        "Spacings go to 1/16 in, not to the drilling step. Other lengths are in millimeters."
      } else {
        "Lengths are in millimeters."
      }
    </small>
  </section>
}

// The label has the tip for a pointer, and the field has it for the focus.
view ShopField(setting: Setting, label: Str, tip: Str) {
  <label data-tip={tip}>
    {label} <NumberField setting={setting} label={label} data-tip={tip}/>
  </label>
}

view NumberField(setting: Setting, label: Str, ...input) {
  <input
    type="number"
    aria-label={label}
    value="{setting.read(editor.design)}"
    on.change={set_number(setting, label, value)}
    ...
  />
}

fn set_number(setting: Setting, label: Str, typed: Str) {
  if not accept(setting, typing.whole_number(typed)) { typing.turn_down(label, setting.limits()) }
}

fn set_step(typed: Str) {
  if accept(:step, typing.tenths(typed)) { return }
  (least, most) = (Tenths.units(step_limits.least), Tenths.units(step_limits.most))
  toasts.show("Drilling step has to be from {least} to {most}, in tenths.", kind: :warning)
}

// Returns false if there's no number, or the setting doesn't allow it.
fn accept(setting: Setting, number: Int?) -> Bool {
  changed = setting.changed(editor.design, number else return false) else return false
  editor.change_to(changed)
  true
}
