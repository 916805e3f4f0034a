// The design that's being worked on, its review, and its history.
import json { Json }
import storage
import extra/undo
import widgets/toasts
import ../rules/design { Design, Stage }
import ../rules/examples { Example }
import ../rules/frame { Frame }
import ../rules/geometry { Point }
import ../rules/handles { Handle }
import ../rules/shelf { Listing, Shelf }
import ../rules/study { Study }
import ./camera

// A drag is always worked out from where it began, so that rounding doesn't build up along the way.
data Drag { handle: Handle, from: Point, before: Design }

const design_key = "footrest-design"
const shelf_key = "footrest-shelf"

live saved = storage.slot(design_key, examples.starting_design(), on.outside_change: adopt_saved())

live shelf = storage.slot(shelf_key, Shelf())

// This runs ahead of what's saved only during a drag.
pub var design = @saved.value

// The pose that shows the attachment points.
pub var selected = Stage.open

var history = undo.History<Design>.new()
var drag: Drag? = none

pub live review = study.review(@design)
pub live built: Study? = if @review is :built(found) { found } else { none }
pub live is_accepted = @built?.is_accepted() else false
pub live held: Handle? = @drag?.handle
pub live can_undo = @history.can_undo()
pub live can_redo = @history.can_redo()
pub live earlier = @shelf.value.listings()

pub fn select(stage: Stage) { @selected = stage }

// Makes a change as one step of the history.
pub fn change_to(next: Design) {
  release()
  if next == @design { return }
  @history.record(@design)
  @design = next
  save()
}

pub fn change_frame(frame: Frame) { change_to(Design { ..@design, frame }) }

// Opens a different design, but only once those that it replaces are safe on the shelf. Undo ends
// with the tab. The saved design is the one on the page, unless a save failed or wasn't heard of.
pub fn open(next: Design) {
  replaced = [stored<Design>(design_key) else @design, @design].filter(
    it => it != next and not is_example(it)
  )
  if not replaced.is_empty() {
    if not put_aside(replaced) {
      return toasts.show(
        "That design wasn't opened, since this browser has no room to keep the one that you have.",
        kind: :error,
      )
    }

    if replaced.has(@design) {
      toasts.show("The design that you had is under Earlier designs.")
    }
  }

  change_to(next)
  camera.reset()
}

fn is_example(design: Design) -> Bool { Example.all.any(example => example.design() == design) }

// Returns false if they couldn't be saved there, and then the shelf is as it was.
fn put_aside(designs: [Design]) -> Bool {
  now = Clock.now()
  before = @shelf.change(it => {
    unchanged = copy it
    for design in designs { it.put(design, now) }
    unchanged
  })

  is_kept = stored<Shelf>(shelf_key) is some(after) and designs.all(design => after.has(design))
  if not is_kept { @shelf.set(before) }
  is_kept
}

// What a reload would find. A slot goes on showing a value that it failed to save.
fn stored<T: Json + Owned>(key: Str) -> T? { json.try_decode<T>(try Storage.get(:local, key)) }

pub fn remove_earlier(unwanted: Listing) { @shelf.change(it => it.remove(unwanted)) }

pub fn grab(handle: Handle, at: Point) {
  release()
  @drag = Drag { handle, from: at, before: @design }
}

pub fn drag_to(at: Point) {
  if @drag is some(drag) {
    @design = handles.dragged(drag.before, drag.handle, drag.from, at)
  }
}

// Ends a drag, which becomes one step of the history.
pub fn release() {
  ended = @drag.take() else return
  if ended.before == @design { return }
  @history.record(ended.before)
  save()
}

pub fn cancel_drag() {
  if @drag.take() is some(ended) { @design = ended.before }
}

// In the middle of a drag, it's the drag that's undone.
pub fn step_back() {
  if @drag is not none { return cancel_drag() }
  if @history.undo(edit @design) { save() }
}

pub fn step_forward() {
  if @drag is none and @history.redo(edit @design) { save() }
}

fn save() { @saved.set(@design) }

// Another tab has changed the design. The history goes, or Undo would erase that tab's work.
fn adopt_saved() {
  @drag = none
  @design = @saved.value
  @history.clear()
}
