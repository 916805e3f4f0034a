// Typed entries, and a click on a control while a number or a name is being typed.
//
// A field enters its number when it loses the focus, and the new findings move the controls. If the
// press took the focus, the control could be gone from under the mouse before it was let go. So the
// focus moves on the release, when the click's target is settled but its handler hasn't yet run.
import browser
import widgets/toasts
import ../rules/design { Limits }

var pressed: HTMLElement? = none

pub fn press(event: PointerEvent) {
  is_typing = document.active_element?.matches("input:is([type=number], [type=text])") else false
  @pressed = if is_typing and event.button == 0 { control_under(event) } else { none }
  if @pressed is not none { event.prevent_default() }
}

pub fn release() {
  if @pressed.take() is some(control) { control.focus(prevent_scroll: true) }
}

fn control_under(event: PointerEvent) -> HTMLElement? {
  target = try browser.event_of(event.handle)?.target?.as<Element>()
  target.closest("button, summary, input[type=radio]")?.as<HTMLElement>()
}

// A field drops an entry that doesn't fit its value's type without a word. So every field holds
// plain text, and a number is read here.
pub fn whole_number(typed: Str) -> Int? { count_of(typed, 1.0) }

pub fn tenths(typed: Str) -> Int? { count_of(typed, 10.0) }

// How many parts a number has, at so many to the unit, if it has a whole number of them.
fn count_of(typed: Str, parts: F64) -> Int? {
  number = try typed.to_float()
  count = (number * parts).round()
  if count / parts == number { count.to_int() } else { none }
}

pub fn turn_down(subject: Str, limits: Limits) {
  toasts.show(
    "{subject} has to be a whole number from {limits.least} to {limits.most}.",
    kind: :warning,
  )
}

expect ["50", "050", "50.00", "5e1"].all(it => whole_number(it) == 50)
expect ["", "50.5", "1e30", "1e999"].all(it => whole_number(it) is none)
expect [".5", "0.50", "5", "0.25"].map(tenths) == [some(5), some(5), some(50), none]
expect every count in 1..=500 { tenths("{count / 10}.{count % 10}") == count }
