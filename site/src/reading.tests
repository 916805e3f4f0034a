// Helpers for the page tests, which read back what the page shows. The drawing is in millimeters.
import test_tabs { BrowserTab, css }
import ./rules/geometry { Point }

// Where an element has been translated to.
pub fn place_of(tab: BrowserTab, selector: Str) -> Point {
  transform = tab.attribute(css(selector), "transform") else panic("it has no transform")
  (numbers, _) = transform.replace("translate(", "").cut(')')
  points_in(numbers)[0]
}

// The corners of a path that's made of straight lines.
pub fn path_of(tab: BrowserTab, selector: Str) -> List<Point> {
  points_in(tab.attribute(css(selector), "d") else panic("it isn't a path"))
}

fn points_in(text: Str) -> List<Point> {
  numbers = text.split(' ').list().filter_map(word => word.to_float())
  List.filled_by(numbers.size / 2, i => Point { x: numbers[2 * i], y: -numbers[2 * i + 1] })
}

pub fn is_near(point: Point, x: F64, y: F64, within: F64 = 1.0) -> Bool {
  point.distance_to(Point { x, y }) <= within
}

pub const sheet = "svg[aria-label='Side view of the chair']"

pub fn verdict(tab: BrowserTab) -> Text { tab.texts(css(".verdict"))[0] }

// The title and the detail of each fault and warning.
pub fn problems(tab: BrowserTab) -> List<Text> {
  tab.texts(css(".findings :is(.tone-fault, .tone-caution) div"))
}

pub const area_fields: List<Text> = ["Area rear", "Area front", "Area bottom", "Area top"]

pub fn area_edges(tab: BrowserTab) -> Text { area_fields.map(field => tab.value(field)).join(" ") }

// A test that follows several designs knows each by its seat's height. The examples' is 450.
pub fn seat(tab: BrowserTab) -> Int {
  tab.value("Seat height").to_int() else panic("it's a number")
}
