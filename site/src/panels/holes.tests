import test_tabs { css }
import ../reading { click_by_hand, enter, open_example, open_still, verdict }

with test_tabs

test "the spacings are listed, whichever link is driven" {
  tab = open_still()
  tab.click(each("Drive link A", "Drive link B"))
  expect tab.texts(css(".holes td")) == [
    "Link A", "188.94", "189.0 mm",
    "Link B", "138.44", "138.0 mm",
    "Footrest bracket", "161.55", "162.0 mm",
    "Side panel", "72.90", "73.0 mm",
  ]

  tab.click("Where the holes go")
  expect tab.texts(css(".holes details p")) == [
    "Pivot A 51.4 behind the seat's front, 310.7 above the floor",
    "Pivot B 124.2 behind the seat's front, 305.2 above the floor",
    "Point A 54.8 from the footrest's middle toward its heel, 139.9 under",
    "Point B 205.2 from the footrest's middle toward its heel, 200.1 under",
  ]
}

test "they follow the drilling step" {
  tab = open_still()
  enter(tab, "Drilling step", "2.5")
  expect tab.is_visible("Hole spacings, to 2.5 mm")
  expect tab.texts(css(".holes td strong")) == ["190.0 mm", "137.5 mm", "162.5 mm", "72.5 mm"]
}

test "both files have the drilled spacings, and the template is at full size" {
  tab = open_still()
  tab.click("CSV")
  tab.click("Drilling template")
  [csv, svg] = tab.downloads().map(file => file.text()) else panic("there should be two files")
  expect csv.split_text("\r\n").list() == [
    "Part,Drill at (mm),Exact (mm)",
    "Link A,189.0,188.94",
    "Link B,138.0,138.44",
    "Footrest bracket,162.0,161.55",
    "Side panel,73.0,72.90",
    "",
  ]

  expect svg.contains(`width="239mm" height="225mm" viewBox="0 0 239 225"`)
  for spacing in ["189.0", "138.0", "162.0", "73.0"] {
    expect svg.contains("<circle cx=\"0\" r=\"3\"/><circle cx=\"{spacing}\"")
  }
}

test "a refused design has its spacings listed, but can't be downloaded" {
  tab = open_example("Strikes the floor")
  expect tab.texts(css(".holes td strong")) == ["217.0 mm", "100.0 mm", "140.0 mm", "94.0 mm"]
  expect tab.is_disabled("CSV") and tab.is_disabled("Drilling template")
  for button in ["CSV", "Drilling template"] { tab.press_in(button, "enter") }
  expect tab.downloads().is_empty()
}

test "a click straight after typing a number gives one file" {
  tab = open_still()
  tab.resize(1440, 900)
  tab.type("Finger gap", "30")
  click_by_hand(tab, each("CSV", "Drilling template"))
  expect verdict(tab) == "Accepted, with 3 warnings" and tab.downloads().size == 1
}

test "it gives none if that number gets the design refused" {
  tab = open_still()
  tab.resize(1440, 900)
  tab.type("Drilling step", "16")
  click_by_hand(tab, each("CSV", "Drilling template"))
  expect verdict(tab) == "Not accepted" and tab.downloads().is_empty()
  expect tab.is_visible("No file was made. Misses Tucked by 10.7 mm.")
}

test "or if it leaves no linkage to build" {
  tab = open_still()
  enter(tab, "Point A along", "-205")
  tab.type("Point A under", "200")
  click_by_hand(tab, "CSV")
  expect tab.is_visible("Points A and B are too close") and tab.downloads().is_empty()
}
