// Helpers for the page tests, which open the page and work it as a designer would.
import test_tabs { BrowserTab, css, open_tab, wait }
import ./reading { area_fields, sheet }
import ./rules/design { Design }
import ./rules/sharing

// Opens the page, and stops the animation at the first pose.
pub fn open_still(address: Str = "/") -> BrowserTab {
  tab = open_tab(address)
  tab.click("Go to Tucked")
  tab
}

pub fn open_design(design: Design) -> BrowserTab { open_still("/?design={sharing.encode(design)}") }

pub fn open_example(label: Str) -> BrowserTab {
  tab = open_tab("/")
  pick_example(tab, label)
  tab.click("Go to Tucked")
  tab
}

// A test has to run every frame of the animation, which starts again at each load. With only one a
// second, a test that loads or waits a lot is far quicker.
pub fn skip_frames(tab: BrowserTab) { tab.set_frame_rate(1) }

pub fn pick_example(tab: BrowserTab, label: Str) {
  tab.click("Examples")
  tab.click(label)
}

pub fn pick_pinch_example(tab: BrowserTab) { pick_example(tab, "Pinches a finger") }

// Opens one of the earlier designs.
pub fn go_back_to(tab: BrowserTab, number: Int) {
  tab.click("Earlier designs")
  tab.click(css("[role=menuitem]", showing: "Design {number},"))
}

pub fn point_to(tab: BrowserTab, x: F64, y: F64) { tab.point_at(css(sheet), x, -y) }

// Presses at one point of the drawing and moves to another, without letting go.
pub fn pull(tab: BrowserTab, from: (F64, F64), to: (F64, F64)) {
  point_to(tab, from.0, from.1)
  tab.pointer_down()
  point_to(tab, (from.0 + to.0) / 2.0, (from.1 + to.1) / 2.0)
  point_to(tab, to.0, to.1)
}

pub fn enter(tab: BrowserTab, label: Str, text: Str) {
  tab.type(label, text)
  tab.press("enter")
}

// Clicks as a hand does: the mouse stays where it is, and its button is down for a moment.
pub fn click_by_hand(tab: BrowserTab, target: Str) {
  box = tab.bounding_box(target)
  tab.point_at(target, box.width / 2.0, box.height / 2.0)
  tab.pointer_down()
  wait(100ms)
  tab.pointer_up()
}

// Adds the first obstacle. It's a tube if it has one size, and a rail if it has two.
pub fn add_obstacle(tab: BrowserTab, name: Str, sizes: [Int], x: Int, y: Int) {
  tab.click(if sizes.size == 1 { "Add a tube" } else { "Add a rail" })
  enter(tab, "Name of obstacle 1", name)
  words: List<Text> = if sizes.size == 1 { ["across"] } else { ["wide", "high"] }
  for i, word in words { enter(tab, "{name} {word}", "{sizes[i]}") }
  enter(tab, "{name} forward", "{x}")
  enter(tab, "{name} height", "{y}")
}

pub fn set_area(tab: BrowserTab, edges: [Int]) {
  for i, field in area_fields { enter(tab, field, "{edges[i]}") }
  if tab.is_visible("Set the area") { tab.click("Set the area") }
}
