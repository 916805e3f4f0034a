import test_tabs { css, open_tab, role }
import ./driving { enter, open_still, pick_example }
import ./reading { is_near, path_of, place_of, verdict }

with test_tabs

// The figures for the starting design were worked out apart from this program.
test "the first screen has the pivots, and the toe's curve from tucked to open" {
  tab = open_still()
  expect is_near(place_of(tab, ".mechanism .link-a .pivot"), -51.4, 310.7, within: 0.1)
  expect is_near(place_of(tab, ".mechanism .link-b .pivot"), -124.2, 305.2, within: 0.1)

  toe = path_of(tab, ".trace.toe")
  expect is_near(toe[0], -10.9, 31.7) and is_near(toe[toe.size - 1], 300.0, 420.0)
  expect toe.any(it => is_near(it, 225.1, 151.9, within: 2.5))

  heel = path_of(tab, ".trace.heel")
  expect is_near(heel[0], -49.1, 248.3) and is_near(heel[heel.size - 1], 80.0, 420.0)
}

test "the example in README.md runs as shown" {
  tab = open_tab("/")
  pick_example(tab, "A clean swing")
  enter(tab, "Open height", "440")
  enter(tab, "Drilling step", "10")
  expect verdict(tab) == "Not accepted" and tab.is_visible("Misses Tucked by 5.1 mm")
  enter(tab, "Drilling step", "1")
  expect verdict(tab) == "Accepted"

  tab.click("CSV")
  [file] = tab.downloads() else panic("there should be one file")
  expect file.name == "footrest-holes.csv"
    and file.text().lines() == [
      "Part,Drill at (mm),Exact (mm)",
      "Link A,187.0,187.07",
      "Link B,131.0,130.86",
      "Footrest bracket,162.0,161.55",
      "Side panel,81.0,80.70",
    ]
}

test "P plays and pauses, but not while a number is being typed" {
  tab = open_still()
  tab.press("p")
  expect tab.is_visible("Pause")
  tab.press_in("Seat height", "p")
  expect tab.is_visible("Pause")
}

test "the help opens, with the limits that the checks use, and closes" {
  tab = open_still()
  tab.click("Help")
  expect tab.has_text(role(:dialog), "stiff under 15°, and locks at 3°")
  tab.click("Close")
  expect tab.count(role(:dialog)) == 0
}

test "it fits a phone, a tablet and a laptop" {
  tab = open_still()
  for width in [360, 800, 1200] {
    tab.resize(width, 740)
    expect not tab.overflows_horizontally(css("html"))
    expect tab.bounding_box(css(".sheet")).height > 250.0
  }
}

test "clicking and typing at random breaks nothing" {
  set_time_limit(120s)
  tab = open_tab("/")
  tab.set_frame_rate(4)
  tab.run_random_steps(80)
}

test "each tip is on a control that can take the focus, or on that control's label too" {
  tab = open_still()
  expect tab.count(css("[data-tip]")) > 10
  expect tab.count(css("[data-tip]:not(button, input, label:has(input[data-tip]))")) == 0
}
