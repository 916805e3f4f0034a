import test_tabs { becomes_true, css, wait }
import ../driving { enter, open_design, open_example, open_still, pull, set_area }
import ../reading { area_edges, place_of, verdict }
import ../rules/design { Design }
import ../rules/helpers { area, framed, motor, recliner_design }
import ../rules/sharing

with test_tabs

test "Suggest points rescues a design, and Undo puts the old points back" {
  set_time_limit(120s)
  tab = open_example("Has to be taken apart")
  tab.click("Suggest points")
  expect becomes_true(3s, () => verdict(tab).starts_with("Accepted"))
  expect tab.value("Midway forward") == "130"
  tab.click("Undo")
  expect verdict(tab) == "Not accepted" and tab.value("Point A along") == "-40"
}

test "an edit during the search isn't overwritten" {
  tab = open_example("Has to be taken apart")
  tab.click("Suggest points")
  enter(tab, "Point A along", "-101")
  wait(3s)
  expect tab.value("Point A along") == "-101"
  expect tab.is_visible("The search stopped, because the design changed.")
}

test "the search and the map say so when nothing works" {
  set_time_limit(120s)
  tab = open_still()
  enter(tab, "Tucked height", "50")
  tab.click("Suggest points")
  tab.click("Map point B")
  wait(2s)
  expect tab.is_visible("No points were found that work. Try moving a pose.")
  expect tab.is_visible("No spot works for B. Move point A, or a pose.")
}

test "a point that's dragged to a green dot gives a clean design" {
  set_time_limit(120s)
  tab = open_still()
  enter(tab, "Point B along", "-120")
  expect verdict(tab) != "Accepted"
  tab.click("Map point B")
  wait(1s)
  dots = tab.count(css(".spots circle"))
  green = place_of(tab, ".spots circle:nth-child(1 of .clean)")
  pull(tab, (70.0, 220.0), (green.x, green.y))
  tab.pointer_up()
  expect verdict(tab) == "Accepted" and tab.count(css(".spots circle")) == dots

  tab.click("Map point B")
  expect tab.count(css(".spots circle")) == 0
}

test "Suggest points says so just when it changes which link is driven" {
  set_time_limit(120s)
  (seed, changes) = each((1, false), (2, true))
  design = Design { ..recliner_design(seed), finger_gap: 25, driven: :b }
  tab = open_still("/?design={sharing.encode(design)}")
  tab.click("Suggest points")
  expect becomes_true(3s, () => tab.has_text(css("body"), "Moved the attachment points"))
  expect tab.is_checked("Drive link A") == changes
  expect tab.has_text(css("body"), "made link A the driven one") == changes
}

test "Suggest points and the map keep to the frame, and leave it alone" {
  set_time_limit(120s)
  tab = open_design(framed([motor()], area: area(-200, -20, 250, 350)))
  tab.click("Suggest points")
  expect becomes_true(3s, () => verdict(tab).starts_with("Accepted"))
  expect area_edges(tab) == "-200 -20 250 350"
  expect ["Motor forward", "Motor height", "Motor wide", "Motor high", "Midway forward"].map(
    it => tab.value(it)
  ) == ["-170", "100", "100", "60", "135"]

  tab.click("Map point A")
  wait(1s)
  expect tab.count(css(".spots circle")) > 0

  set_area(tab, [-500, -300, 20, 200])
  before = tab.stored(:local, "footrest-design")
  tab.click("Suggest points")
  wait(2s)
  expect tab.is_visible("No points were found that work. Try moving a pose.")
  expect tab.stored(:local, "footrest-design") == before and tab.count(css(".spots circle")) == 0
  tab.click("Map point B")
  wait(1s)
  expect tab.is_visible("No spot works for B. Move point A, or a pose.")
}
