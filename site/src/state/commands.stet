// The keyboard's shortcuts.
import widgets/shortcuts { Command }
import ./editor
import ./playback

pub type Shortcut = play | undo | redo | cancel

pub const all: List<Command<Shortcut>> = [
  Command { id: :play, label: "Play or pause", keys: "p" },
  Command { id: :undo, label: "Undo", keys: "mod+z" },
  Command { id: :redo, label: "Redo", keys: "mod+shift+z" },
  Command { id: :cancel, label: "Cancel a drag", keys: "escape" },
]

var listener = shortcuts.Listener()

pub fn press(event: KeyEvent) {
  shortcut = @listener.press(event, all) else return
  match shortcut {
    :play => playback.toggle()
    :undo => editor.step_back()
    :redo => editor.step_forward()
    :cancel => editor.cancel_drag()
  }
}
