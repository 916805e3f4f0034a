// When the focus moves, if a control is clicked while a number or a name is being typed.
//
// A field enters its number when it loses the focus, and the new findings move the controls. If the
// press took the focus, the control could be gone from under the mouse before it was let go. So the
// focus moves on the release, when the click's target is settled but its handler hasn't yet run.
import browser

var pressed: HTMLElement? = none

pub fn press(event: PointerEvent) {
  is_typing = document.active_element?.matches("input:is([type=number], [type=text])") else false
  @pressed = if is_typing and event.button == 0 { control_under(event) } else { none }
  if @pressed is not none { event.prevent_default() }
}

pub fn release() {
  if @pressed.take() is some(control) { control.focus(prevent_scroll: true) }
}

fn control_under(event: PointerEvent) -> HTMLElement? {
  target = try browser.event_of(event.handle)?.target?.as<Element>()
  target.closest("button, summary, input[type=radio]")?.as<HTMLElement>()
}
