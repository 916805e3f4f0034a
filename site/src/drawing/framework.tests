import test_tabs { css }
import ../driving { open_design, pull }
import ../reading { area_edges, is_near, place_of, verdict }
import ../rules/helpers { area, framed, motor, mounted, rail, tube }

with test_tabs

test "each obstacle is drawn at its size with its name, and so is the area" {
  name = `Côté "A", 2_x&<b>`
  tab = open_design(framed([tube(name, 25, -300, 320), motor()], area: area(-200, -20, 250, 350)))
  expect tab.texts(css(".obstacle-name")) == [name, "Motor"]
  expect is_near(place_of(tab, ".section:has(rect)"), -170.0, 100.0, within: 0.0)
  expect tab.attribute(css("circle.solid"), "r") == "12.5"
  for (shape, wanted) in [
    ("rect.solid", "-50 -30 100 60"), (".mounting-area", "-200 -350 180 100"),
  ] {
    expect ["x", "y", "width", "height"].filter_map(it => tab.attribute(css(shape), it)).join(" ")
      == wanted
  }
}

test "an obstacle is dragged clear of the swing, as one step of Undo" {
  tab = open_design(framed([motor()]))
  tab.reload()
  pull(tab, (-200.0, 80.0), (-350.0, 90.0))
  tab.pointer_up()
  expect is_near(place_of(tab, ".section"), -320.0, 110.0, within: 2.0)
    and verdict(tab) == "Accepted"
  tab.click("Undo")
  expect tab.value("Motor forward") == "-170" and tab.is_disabled("Undo")
}

test "so is the area, and Escape puts it back" {
  tab = open_design(mounted(area(-200, -20, 250, 350)))
  tab.reload()
  pull(tab, (-180.0, 270.0), (-280.0, 270.0))
  expect verdict(tab) == "Not accepted"
  if each(true, false) {
    tab.press("escape")
    tab.pointer_up()
  } else {
    tab.pointer_up()
    tab.click("Undo")
  }

  expect area_edges(tab) == "-200 -20 250 350" and tab.is_disabled("Undo")
}

test "a small obstacle can be dragged off a larger one that was added later" {
  tab = open_design(framed([tube("Pin", 5, -400, 60), rail("Box", 120, 200, -400, 120)]))
  pull(tab, (-400.0, 60.0), (-300.0, 60.0))
  tab.pointer_up()
  expect tab.value("Pin forward") is "-301" | "-300" | "-299" and tab.value("Box forward") == "-400"
}

test "the arrow keys move an obstacle and the area" {
  tab = open_design(framed([motor()], area: area(-200, -20, 250, 350)))
  for handle in ["Move Motor", "Move the mounting area"] {
    tab.press_in(handle, "left")
    tab.press("shift+down")
  }

  expect (tab.value("Motor forward"), tab.value("Motor height")) == ("-171", "90")
  expect area_edges(tab) == "-201 -21 240 340"
}
