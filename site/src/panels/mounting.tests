import test_tabs { css }
import ../driving { click_by_hand, enter, open_still, set_area, skip_frames }
import ../reading { area_edges, problems, verdict }

with test_tabs

test "each pivot has to be 10 mm inside the area, as it's drilled" {
  tab = open_still()
  set_area(tab, [-135, -41, 295, 321])
  expect verdict(tab) == "Accepted"
  enter(tab, "Area front", "-42")
  expect verdict(tab) == "Not accepted"
    and tab.is_disabled("CSV")
    and problems(tab) == [
      "Pivot A is outside the mounting area It's 0.7 mm short of being 10 mm inside every edge.",
    ]

  enter(tab, "Area front", "-41")
  enter(tab, "Pose tolerance", "10")
  enter(tab, "Drilling step", "5")
  tab.click("Where the holes go")
  expect tab.has_text(css(".holes"), "Pivot A 50.4 behind")
    and tab.has_text(css(".holes"), "Pivot B 125.2 behind")
  expect verdict(tab) == "Not accepted"
    and tab.texts(css(".findings .tone-fault strong"))
      == ["Pivot A is outside the mounting area", "Pivot B is outside the mounting area"]

  tab.click("Clear the area")
  expect verdict(tab).starts_with("Accepted")
  tab.click("Undo")
  expect area_edges(tab) == "-135 -41 295 321"
}

test "the area takes the place of the warnings about the side panel" {
  code = "a_-30_140_-80_220_215_-35_380_420_0_-54_96_-80_109_10_3_25_450_220"
  tab = open_still("/?design={code}")
  tab.click("Copy link")
  expect verdict(tab) == "Accepted, with 5 warnings" and (tab.copied() else "").ends_with("={code}")
  others = problems(tab).filter(it => not it.contains("side panel"))
  set_area(tab, [-40, 60, 480, 570])
  expect verdict(tab) == "Accepted, with 3 warnings" and problems(tab) == others
}

test "an edge that's left blank is the side panel's" {
  tab = open_still()
  enter(tab, "Area bottom", "100")
  expect tab.is_disabled("Undo")
  tab.click("Set the area")
  expect area_edges(tab) == "-480 0 100 450"
}

test "edges that are out of range, or under 20 mm apart, are turned down" {
  tab = open_still()
  set_area(tab, each([-100, -81, 0, 20], [-601, 0, 0, 20], [0, 20, 300, 200]))
  expect tab.has_text(css("body"), "The edges have to be whole numbers") and tab.is_disabled("Undo")

  set_area(tab, [-100, -80, 0, 20])
  for (field, typed) in [("Area rear", "-99"), ("Area front", "2.5"), ("Area top", "19")] {
    enter(tab, field, typed)
    expect area_edges(tab) == "-100 -80 0 20"
  }

  expect tab.is_visible(
    "With the edges 20 mm apart, the top has to be a whole number from 20 to 800."
  )
}

test "a mistyped edge isn't taken as blank" {
  set_time_limit(120s)
  tab = open_still()
  skip_frames(tab)
  typed = each("-100-", "--100")
  for field in ["Area rear", "Area bottom", "Area top", "Area front"] {
    tab.type(field, typed)
    click_by_hand(tab, "Set the area")
    expect tab.is_visible("Set the area") and tab.is_disabled("Undo")
    expect tab.has_text(css("[data-kind]"), "{field} has to be a whole number")
  }

  tab.type("Area front", "-100")
  click_by_hand(tab, "Set the area")
  expect area_edges(tab) == "-480 -100 40 450" and verdict(tab) == "Not accepted"
  expect problems(tab)
    == ["Pivot A is outside the mounting area It's 58.7 mm short of being 10 mm inside every edge."]
}

test "an edge that's too near the side panel's opposite one is kept, for that one to be typed" {
  tab = open_still()
  enter(tab, "Seat height", "500")
  enter(tab, "Area front", "-470")
  expect tab.count(css("[data-kind]")) == 0
  tab.click("Set the area")
  expect tab.texts(css("[data-kind]")) is [only]
    and only.starts_with("The edges have to be whole numbers")
  expect tab.is_visible("Set the area") and tab.value("Area front") == "-470"

  tab.type("Area rear", "-490")
  tab.click("Set the area")
  expect area_edges(tab) == "-490 -470 40 500" and verdict(tab) == "Not accepted"
}

test "the button keeps the focus, and a typed edge outlasts an area that comes and goes" {
  tab = open_still()
  tab.press_in("Set the area", "enter")
  expect tab.is_focused("Clear the area")
  tab.press("enter")
  enter(tab, "Area bottom", "100")
  tab.click("Undo")
  expect tab.value("Area bottom") == "40"
  tab.click("Redo")
  expect tab.value("Area bottom") == "100"
}
