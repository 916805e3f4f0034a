// The field for any of a design's numbers.
import widgets/toasts
import ../rules/entries { Allowed }

// `on.enter` hears only a number that's allowed. After any other entry, `number` shows again.
pub view NumberField(number: Int, allowed: Allowed, on.enter: Int, ...input) {
  fn enter(typed: Str) {
    entered = allowed.read(typed) else return complain(allowed)
    on.enter(entered)
  }

  // Given an Int for its value, Stet would drop an entry such as 2.5 without running the handler,
  // and nobody could be told why. So the value is a Text.
  <input
    type="number"
    step={if allowed.precision == :tenths { some("0.1") } else { none }}
    value={allowed.written(number)}
    on.change={enter(value)}
    ...
  />
}

pub fn complain(allowed: Allowed) { toasts.show(allowed.complaint(), kind: :warning) }
