// The keyboard's shortcuts.
import widgets/shortcuts { Command }
import ../rules/geometry { Point }
import ./editor
import ./playback

pub type Shortcut = play | undo | redo | cancel

pub const all: List<Command<Shortcut>> = [
  Command { id: :play, label: "Play or pause", keys: "p" },
  Command { id: :undo, label: "Undo", keys: "mod+z" },
  Command { id: :redo, label: "Redo", keys: "mod+shift+z" },
  Command { id: :cancel, label: "Cancel a drag", keys: "escape" },
]

var listener = shortcuts.Listener()

pub fn press(event: KeyEvent) {
  shortcut = @listener.press(event, all) else return
  match shortcut {
    :play => playback.toggle()
    :undo => editor.step_back()
    :redo => editor.step_forward()
    :cancel => editor.cancel_drag()
  }
}

// The way that an arrow key points. It goes 1, or 10 with Shift.
pub fn arrow(event: KeyEvent) -> Point? {
  if event.ctrl or event.meta or event.alt { return none }
  direction = match event.key {
    "ArrowLeft" => Point { x: -1.0 }
    "ArrowRight" => Point { x: 1.0 }
    "ArrowUp" => Point { y: 1.0 }
    "ArrowDown" => Point { y: -1.0 }
    else => return none
  }

  direction * if event.shift { 10.0 } else { 1.0 }
}
