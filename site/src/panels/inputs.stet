// The design as numbers, for when dragging isn't exact enough.
import ../drawing/grip
import ../rules/design { Design, Link, Stage }
import ../rules/drilling { Units }
import ../rules/entries { Allowed }
import ../rules/settings { Setting }
import ../state/editor
import ./number_field { NumberField }

pub view PoseInputs() {
  <section>
    <h2>"Poses"</h2>
    <div class="grid poses">
      <span></span>
      <small>"Forward"</small>
      <small>"Height"</small>
      <small>"Tilt °"</small>
      for stage in Stage.all {
        <button
          class="plain name"
          aria-label="Select {stage.label}"
          aria-pressed={stage == editor.selected}
          on.click={grip.attend_to(stage)}
        >
          <b>"{stage.number}"</b>{stage.label}
        </button>
        <SettingField setting={:x(stage)} label="{stage.label} forward"/>
        <SettingField setting={:y(stage)} label="{stage.label} height"/>
        <SettingField setting={:tilt(stage)} label="{stage.label} tilt"/>
      }
    </div>
  </section>
}

pub view PointInputs() {
  <section>
    <h2>"Attachment points"</h2>
    <div class="grid points">
      <span></span>
      <small>"Along"</small>
      <small>"Under"</small>
      <small>"Driven"</small>
      for link in Link.all {
        <span class="name link-{link.name}"><b>{link.letter}</b>"Point"</span>
        <SettingField setting={:along(link)} label="Point {link.letter} along"/>
        <SettingField setting={:depth(link)} label="Point {link.letter} under"/>
        <input
          type="radio"
          name="driven"
          aria-label="Drive link {link.letter}"
          checked={editor.design.driven == link}
          on.change={editor.change_to(Design { ..editor.design, driven: link })}
        />
      }
    </div>
  </section>
}

pub view ShopInputs() {
  live is_in_inches = editor.design.units == :inches

  <section>
    <h2>"Shop and chair"</h2>
    <div class="grid shop">
      <label>
        "Spacings in"
        <select
          value={editor.design.units}
          on.change={editor.change_to(Design { ..editor.design, units: value })}
        >
          for units in Units.all { <option value={units.name}>{units.label}</option> }
        </select>
      </label>
      <ShopField
        setting={:step}
        label="Drilling step"
        tip="Every hole spacing is rounded to a multiple of this"
        disabled={@is_in_inches}
      />
      <ShopField
        setting={:tolerance}
        label="Pose tolerance"
        tip="How far either end of the footrest may miss a pose"
      />
      <ShopField
        setting={:finger_gap}
        label="Finger gap"
        tip="A gap that closes to less than this is a pinch point"
      />
      <ShopField
        setting={:seat_height}
        label="Seat height"
        tip="From the floor to the top of the cushion"
      />
      <ShopField
        setting={:board_length}
        label="Footrest length"
        tip="From its heel end to its toe end"
      />
    </div>
    <small>
      if @is_in_inches {
        "Spacings go to 1/16 in, not to the drilling step. Other lengths are in millimeters."
      } else {
        "Lengths are in millimeters."
      }
    </small>
  </section>
}

// The label has the tip for a pointer, and the field has it for the focus.
view ShopField(setting: Setting, label: Str, tip: Str, ...input) {
  <label data-tip={tip}>
    {label} <SettingField setting={setting} label={label} data-tip={tip} .../>
  </label>
}

view SettingField(setting: Setting, label: Str, ...input) {
  <NumberField
    aria-label={label}
    number={setting.read(editor.design)}
    allowed={Allowed { subject: label, limits: setting.limits(), precision: setting.precision() }}
    on.enter={set(setting, value)}
    ...
  />
}

fn set(setting: Setting, number: Int) {
  editor.change_to(setting.changed(editor.design, number) else panic("the field has its limits"))
}
