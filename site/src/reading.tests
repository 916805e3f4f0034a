// Helpers for the page tests, which read the drawing back in millimeters.
import test_tabs { BrowserTab, css, open_tab, wait }
import ./rules/design { Design }
import ./rules/geometry { Point }
import ./rules/sharing

// Opens the page, and stops the animation at the first pose.
pub fn open_still(address: Str = "/") -> BrowserTab {
  tab = open_tab(address)
  tab.click("Go to Tucked")
  tab
}

pub fn open_design(design: Design) -> BrowserTab { open_still("/?design={sharing.encode(design)}") }

// Where an element has been translated to.
pub fn place_of(tab: BrowserTab, selector: Str) -> Point {
  transform = tab.attribute(css(selector), "transform") else panic("it has no transform")
  (numbers, _) = transform.replace("translate(", "").cut(')')
  points_in(numbers)[0]
}

// The corners of a path that's made of straight lines.
pub fn path_of(tab: BrowserTab, selector: Str) -> List<Point> {
  points_in(tab.attribute(css(selector), "d") else panic("it isn't a path"))
}

fn points_in(text: Str) -> List<Point> {
  numbers = text.split(' ').list().filter_map(word => word.to_float())
  List.filled_by(numbers.size / 2, i => Point { x: numbers[2 * i], y: -numbers[2 * i + 1] })
}

pub fn is_near(point: Point, x: F64, y: F64, within: F64 = 1.0) -> Bool {
  point.distance_to(Point { x, y }) <= within
}

pub const sheet = "svg[aria-label='Side view of the chair']"

pub fn point_to(tab: BrowserTab, x: F64, y: F64) { tab.point_at(css(sheet), x, -y) }

// Presses at one point of the drawing and moves to another, without letting go.
pub fn pull(tab: BrowserTab, from: (F64, F64), to: (F64, F64)) {
  point_to(tab, from.0, from.1)
  tab.pointer_down()
  point_to(tab, (from.0 + to.0) / 2.0, (from.1 + to.1) / 2.0)
  point_to(tab, to.0, to.1)
}

pub fn open_example(label: Str) -> BrowserTab {
  tab = open_tab("/")
  tab.click("Examples")
  tab.click(label)
  tab.click("Go to Tucked")
  tab
}

pub fn verdict(tab: BrowserTab) -> Text { tab.texts(css(".verdict"))[0] }

pub fn enter(tab: BrowserTab, label: Str, text: Str) {
  tab.type(label, text)
  tab.press("enter")
}

// Clicks as a hand does: the mouse stays where it is, and its button is down for a moment.
pub fn click_by_hand(tab: BrowserTab, target: Str) {
  box = tab.bounding_box(target)
  tab.point_at(target, box.width / 2.0, box.height / 2.0)
  tab.pointer_down()
  wait(100ms)
  tab.pointer_up()
}

// The title and the detail of each fault and warning.
pub fn problems(tab: BrowserTab) -> List<Text> {
  tab.texts(css(".findings :is(.tone-fault, .tone-caution) div"))
}

// Adds the first obstacle. It's a tube if it has one size, and a rail if it has two.
pub fn add_obstacle(tab: BrowserTab, name: Str, sizes: [Int], x: Int, y: Int) {
  tab.click(if sizes.size == 1 { "Add a tube" } else { "Add a rail" })
  enter(tab, "Name of obstacle 1", name)
  words: List<Text> = if sizes.size == 1 { ["across"] } else { ["wide", "high"] }
  for i, word in words { enter(tab, "{name} {word}", "{sizes[i]}") }
  enter(tab, "{name} forward", "{x}")
  enter(tab, "{name} height", "{y}")
}

const area_fields: List<Text> = ["Area rear", "Area front", "Area bottom", "Area top"]

pub fn set_area(tab: BrowserTab, edges: [Int]) {
  for i, field in area_fields { enter(tab, field, "{edges[i]}") }
  if tab.is_visible("Set the area") { tab.click("Set the area") }
}

pub fn area_edges(tab: BrowserTab) -> Text { area_fields.map(field => tab.value(field)).join(" ") }
