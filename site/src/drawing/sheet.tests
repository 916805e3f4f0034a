import test_tabs { BrowserTab, css }
import ../driving { enter, open_still, point_to, pull }
import ../reading { is_near, place_of, sheet }

with test_tabs

fn is_midway_at(tab: BrowserTab, x: F64, y: F64) -> Bool {
  is_near(place_of(tab, ".midway .number"), x, y, within: 2.0)
}

test "a pose follows the pointer, the pivots move, and one Undo takes back the whole drag" {
  tab = open_still()
  tab.resize(each(1900, 1100), 900)
  pull(tab, (135.0, 215.0), (105.0, 195.0))
  tab.pointer_up()
  point_to(tab, 300.0, 100.0)
  expect is_midway_at(tab, 105.0, 195.0)
  expect not is_near(place_of(tab, ".link-a .pivot"), -51.4, 310.7)

  tab.click("Undo")
  expect is_midway_at(tab, 135.0, 215.0) and tab.is_disabled("Undo")
  tab.click("Redo")
  expect is_midway_at(tab, 105.0, 195.0)
}

test "the knob tilts a pose about its middle" {
  tab = open_still()
  pull(tab, (342.0, 420.0), (340.0, 570.0))
  tab.pointer_up()
  expect is_near(place_of(tab, ".open .number"), 190.0, 420.0)
  expect is_near(place_of(tab, ".open .knob"), 297.5, 527.5, within: 3.0)
}

test "an attachment point is dragged, and then shows on whichever pose is picked" {
  tab = open_still()
  pull(tab, (135.0, 280.0), (155.0, 270.0))
  tab.pointer_up()
  expect is_near(place_of(tab, ".link-a .letter"), 155.0, 270.0, within: 2.0)
  expect is_near(place_of(tab, ".link-a .pin"), 155.0, 270.0, within: 3.0)

  // It's now 35 mm behind the footrest's middle, and 150 mm under it.
  tab.press_in("Move Midway", "enter")
  expect is_near(place_of(tab, ".link-a .letter"), 20.3, 112.2, within: 2.0)
}

test "Escape or Undo in the middle of a drag puts the pose back, and ends the drag" {
  tab = open_still()
  pull(tab, (135.0, 215.0), (105.0, 195.0))
  tab.press(each("escape", "ctrl+z"))
  point_to(tab, 90.0, 180.0)
  tab.pointer_up()
  expect is_midway_at(tab, 135.0, 215.0) and tab.is_disabled("Undo")
}

test "a second finger doesn't take over a drag, and a canceled touch puts the pose back" {
  tab = open_still()
  tab.finger_down(css(sheet), 135.0, -215.0)
  tab.finger_down(css(sheet), 190.0, -420.0, finger: 2)
  tab.finger_move(css(sheet), 105.0, -195.0)
  tab.finger_move(css(sheet), 250.0, -420.0, finger: 2)
  tab.finger_up(finger: 2)
  expect is_midway_at(tab, 105.0, 195.0) and is_near(place_of(tab, ".open .number"), 190.0, 420.0)
  tab.cancel_touch()
  expect is_midway_at(tab, 135.0, 215.0)
}

test "a click that moves nothing leaves nothing to undo" {
  tab = open_still()
  pull(tab, (135.0, 215.0), (135.0, 215.0))
  tab.pointer_up()
  expect tab.count(css(".midway.selected")) == 1 and tab.is_disabled("Undo")
}

test "the arrow keys move a handle by 1 mm, or by 10 with Shift" {
  tab = open_still()
  tab.press_in("Move Midway", "left")
  tab.press_in("Move Midway", "shift+up")
  expect is_near(place_of(tab, ".midway .number"), 134.0, 225.0, within: 0.01)
  tab.press("ctrl+z")
  expect is_near(place_of(tab, ".midway .number"), 134.0, 215.0, within: 0.01)
}

test "after a pan, a handle is dragged where it now shows, and Reset brings the view back" {
  tab = open_still()
  pull(tab, (-300.0, 100.0), (-400.0, 150.0))
  tab.pointer_up()
  expect is_near(place_of(tab, ".scene"), -100.0, 50.0, within: 2.0) and tab.is_disabled("Undo")

  pull(tab, (35.0, 265.0), (5.0, 245.0))
  tab.pointer_up()
  expect is_midway_at(tab, 105.0, 195.0)
  tab.click("Reset the view")
  expect tab.attribute(css(".scene"), "transform") == "translate(0 0) scale(1)"
}

test "zoomed in, the pointer moves a pose less" {
  tab = open_still()
  tab.click("Zoom in")

  // The view has grown by half about (-20, 212).
  pull(tab, (212.5, 216.5), (152.5, 216.5))
  tab.pointer_up()
  expect is_midway_at(tab, 95.0, 215.0)
}

test "a pinch zooms, even if its second finger lands on a handle" {
  tab = open_still()
  tab.finger_down(css(sheet), -265.0, -115.0)
  tab.finger_down(css(sheet), 135.0, -215.0, finger: 2)
  tab.finger_move(css(sheet), 335.0, -315.0, finger: 2)
  expect is_midway_at(tab, 135.0, 215.0)
  expect tab.attribute(css(".scene"), "transform") != "translate(0 0) scale(1)"
}

test "the wheel zooms, unless the window is so narrow that the page scrolls" {
  tab = open_still()
  width = each(1400, 900)
  tab.resize(width, 800)
  tab.scroll_by(css(sheet), 0.0, -100.0)
  expect (tab.attribute(css(".scene"), "transform") == "translate(0 0) scale(1)") == (width == 900)
}

test "the arrow keys pan the drawing while it has the focus, and move no pose" {
  tab = open_still()
  tab.press_in(css(sheet), "right")
  tab.press_in(css(sheet), "shift+up")
  expect is_near(place_of(tab, ".scene"), -20.0, -200.0) and tab.is_disabled("Undo")

  // A handle keeps the keys for itself.
  tab.press_in("Move Midway", "left")
  expect is_near(place_of(tab, ".scene"), -20.0, -200.0) and tab.value("Midway forward") == "134"
}

test "the keys undo and redo a nudge, while its handle has the focus" {
  tab = open_still()
  enter(tab, "Open tilt", "-4")
  tab.focus("Move Midway")
  for (key, forward) in [("left", "134"), ("ctrl+z", "135"), ("ctrl+shift+z", "134")] {
    tab.press(key)
    expect tab.value("Midway forward") == forward
  }
}
