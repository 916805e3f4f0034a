// The work of advising on attachment points, spread over frames so that the page keeps moving.
import widgets/toasts
import ../rules/advice { Grade, Search }
import ../rules/design { Attachment, Link }
import ./camera
import ./editor

const reviews_per_frame = 24

// The map has a dot every so many millimeters.
const map_interval = 15

pub data Dot { place: Attachment, grade: Grade }

// The attachment point whose good places are mapped, if any, and those that have been found so far.
pub var mapped: Link? = none
pub var dots = List<Dot>()
pub var is_map_done = false

// The map doesn't depend on where its own point is, so it stays while that point is dragged.
live surroundings = @mapped.map(
  link => (link, advice.with_attachment(editor.design, link, Attachment { along: 0, depth: 0 }))
)

pub fn toggle_map(link: Link) {
  @mapped = if @mapped == link { none } else { link }
}

task draw_map {
  restart on @surroundings

  @dots.clear()
  @is_map_done = false
  (link, design) = @surroundings else return
  for i, place in advice.places(map_interval) {
    if i % reviews_per_frame == 0 { _ = await Window.next_frame() }
    grade = advice.grade(advice.with_attachment(design, link, place))
    if grade != :refused { @dots.push(Dot { place, grade }) }
  }

  @is_map_done = true
}

pub action suggest() {
  skip if running

  from = editor.design
  var search = Search(from)
  while not search.is_done() {
    for _ in 0..reviews_per_frame { search.try_next() }
    _ = await Window.next_frame()

    // The advice would be for another design, and would undo what has just been done.
    if editor.design != from or editor.held is not none {
      return toasts.show("The search stopped, because the design changed.")
    }
  }

  if not search.has_found() {
    return toasts.show("No points were found that work. Try moving a pose.", kind: :warning)
  }

  if search.best == from {
    toasts.show("No better points were found.")
  } else {
    editor.change_to(search.best)
    driven = search.best.driven
    also = if driven == from.driven { "" } else { ", and made link {driven.letter} the driven one" }
    toasts.show("Moved the attachment points{also}. Undo puts them back.", kind: :success)
  }

  camera.reset()
}
