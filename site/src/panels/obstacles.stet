// The obstacles' names and numbers.
import icons { Icon }
import unicode
import widgets/toasts
import ../rules/entries { Allowed }
import ../rules/frame { Obstacle, Shape, longest_name, most_obstacles }
import ../rules/frame_edits { Measure }
import ../state/editor
import ./number_field { NumberField }

pub view ObstacleInputs() {
  <section class="obstacles" tabindex="-1">
    <h2>"Obstacles"</h2>
    for at, obstacle in editor.design.frame.obstacles key at {
      <ObstacleFields at={at} obstacle={obstacle}/>
    }
    <div class="row">
      <button class="small" on.click={add(:rail(50, 30))}>
        <Icon name={icons.square}/>"Add a rail"
      </button>
      <button class="small" on.click={add(:tube(30))}>
        <Icon name={icons.circle}/>"Add a tube"
      </button>
    </div>
  </section>
}

view ObstacleFields(at: Int, obstacle: Obstacle) {
  <div class="fields obstacle" role="group" aria-label="Obstacle {at + 1}">
    <div class="title">
      <input
        type="text"
        aria-label="Name of obstacle {at + 1}"
        value="{obstacle.name}"
        on.change={rename(at, value)}
      />
      <button
        class="ghost icon small"
        aria-label="Remove {obstacle.name}"
        on.click={editor.change_frame(frame_edits.removed(editor.design.frame, at))}
      >
        <Icon name={icons.trash}/>
      </button>
    </div>
    for measure in Measure.all {
      number = measure.read(obstacle) else continue
      <label>
        <small>{measure.label}</small>
        <NumberField
          aria-label="{obstacle.name} {measure.name}"
          number={number}
          allowed={Allowed {
            subject: "{measure.label} for {obstacle.name}",
            limits: measure.limits,
          }}
          on.enter={set_measure(at, measure, value)}
        />
      </label>
    }
  </div>
}

fn add(shape: Shape) {
  after = frame_edits.added(editor.design.frame, shape)
    else return toasts.show("A design can have up to {most_obstacles} obstacles.", kind: :warning)
  editor.change_frame(after)
}

fn rename(at: Int, typed: Str) {
  name = unicode.trim(typed)
  if not frame.is_name(name) {
    return toasts.show("A name has to be 1 to {longest_name} printable characters.", kind: :warning)
  }

  put(at, Obstacle { ..editor.design.frame.obstacles[at], name })
}

fn set_measure(at: Int, measure: Measure, number: Int) {
  before = editor.design.frame.obstacles[at]
  put(at, measure.changed(before, number) else panic("the field has its limits"))
}

fn put(at: Int, obstacle: Obstacle) {
  after = frame_edits.replaced(editor.design.frame, at, obstacle)
    else return toasts.show("Another obstacle is already called {obstacle.name}.", kind: :warning)
  editor.change_frame(after)
}
