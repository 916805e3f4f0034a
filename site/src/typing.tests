import test_tabs { BrowserTab, css, open_tab }
import ./driving { click_by_hand, enter, open_design, open_still, skip_frames }
import ./reading { problems, verdict }
import ./rules/helpers { framed, rail }

with test_tabs

// This is the example that pinches a finger. With a footrest of 300 mm, it strikes the floor.
fn open_with(length: Int, width: Int, browser: Str) -> BrowserTab {
  code = "a_-30_140_-80_110_190_-35_190_420_0_-55_140_-205_200_10_3_25_450_{length}"
  tab = open_tab("/?design={code}", browser: browser)
  skip_frames(tab)
  tab.resize(width, 900)
  tab.click("Go to Tucked")
  tab
}

// Each number moves the controls. The second also makes a refused design an accepted one.
fn check_click(control: Str, width: Int) {
  (length, field, number) = each((220, "Finger gap", "40"), (300, "Footrest length", "200"))
  compare_with_enter(length, field, number, control, width)
}

fn compare_with_enter(length: Int, field: Str, number: Str, control: Str, width: Int) {
  careful = open_with(length, width, "careful")
  careful.type(field, number)
  careful.press("enter")
  click_by_hand(careful, control)

  hasty = open_with(length, width, "hasty")
  hasty.type(field, number)
  click_by_hand(hasty, control)
  expect hasty.downloads() == careful.downloads() and hasty.screen() == careful.screen()
  expect hasty.is_focused(control)
}

test "a click on a file's button does the same whether or not Enter came after the number" {
  set_time_limit(120s)
  check_click(each("CSV", "Drilling template"), each(1440, 390))
}

test "so does a click on any other control that the findings can move" {
  set_time_limit(120s)
  (control, width) = each(
    ("Show: Pinch between link A and the footrest", 1440),
    ("Where the holes go", 1440),
    ("Drive link B", 390),
    ("Select Midway", 390),
  )

  check_click(control, width)
}

test "and one on a pose's stop, which the number moves along the slider" {
  compare_with_enter(220, "Midway height", "260", "Go to Midway", 1440)
}

test "a finger's tap enters the number first too" {
  (careful, hasty) = (open_with(220, 390, "careful"), open_with(220, 390, "hasty"))
  for tab in [careful, hasty] { tab.type("Finger gap", "40") }
  careful.press("enter")
  for tab in [careful, hasty] { tab.tap("CSV") }
  expect hasty.downloads().size == 1 and hasty.downloads() == careful.downloads()
}

test "a menu that's opened straight after typing gets the keys" {
  tab = open_with(220, 1440, "hasty")
  tab.type("Finger gap", "40")
  click_by_hand(tab, "Examples")
  for key in ["end", "enter"] { tab.press(key) }
  expect tab.value("Drilling step") == "16.0"
  tab.click("Undo")
  expect tab.value("Finger gap") == "40"
}

fn open_renaming() -> BrowserTab {
  tab = open_design(framed([rail("Rail", 40, 60, -310, 250)]))
  tab.reload()
  skip_frames(tab)
  tab.resize(1440, 900)
  tab.type("Name of obstacle 1", "The rear cross rail")
  tab
}

test "a click straight after typing a name gives a file that has that name" {
  tab = open_renaming()
  click_by_hand(tab, "CSV")
  expect tab.downloads() is [file] and file.text().contains("link B and The rear cross rail")
}

test "and Show works, though the name changes its finding" {
  tab = open_renaming()
  click_by_hand(tab, "Show: Pinch between link B and Rail")
  expect tab.texts(css(".turned")) == ["6°"] and tab.is_visible("Remove The rear cross rail")
}

fn open_wide() -> BrowserTab {
  tab = open_still()
  skip_frames(tab)
  tab.resize(1440, 900)
  tab
}

fn type_and_click(tab: BrowserTab, field: Str, typed: Str, control: Str) {
  tab.type(field, typed)
  click_by_hand(tab, control)
}

test "a fraction is turned down, and the whole number that's typed next decides the file" {
  tab = open_wide()
  click_by_hand(tab, "Drilling template")
  type_and_click(tab, "Footrest length", "304.8", "Drilling template")
  expect tab.is_visible("Footrest length has to be a whole number from 120 to 400.")
  expect tab.value("Footrest length") == "220"
  expect tab.downloads() is [untouched, file] and file.text() == untouched.text()

  type_and_click(tab, "Footrest length", "305", "Drilling template")
  expect tab.value("Footrest length") == "305" and verdict(tab) == "Not accepted"
  expect problems(tab)[0].starts_with("The footrest strikes the floor It goes 11.1 mm deep")
  expect tab.downloads().size == 2
}

test "a file has the warnings of a finger gap that was typed after a bad one" {
  tab = open_wide()
  type_and_click(tab, "Finger gap", each("38.1", ""), "CSV")
  type_and_click(tab, "Finger gap", "38", "CSV")
  expect verdict(tab) == "Accepted, with 7 warnings"
  expect tab.downloads().map(file => file.text().lines().count(it => it.starts_with("Warning")))
    == [0, 7]
}

test "a number may have zeros to spare" {
  tab = open_wide()
  type_and_click(tab, "Drilling step", "0.50", "CSV")
  spacings: List<Text> = ["189.0", "138.5", "161.5", "73.0"]
  expect tab.texts(css(".holes td strong")) == spacings.map(it => "{it} mm")
  expect tab.downloads() is [file]
    and file.text().lines()[1..].map(row => Text(row.split(',').list()[1])) == spacings

  type_and_click(tab, "Drilling step", "0.25", "CSV")
  expect tab.is_visible("Drilling step has to be from 0.1 to 50.0, in tenths.")
  expect tab.value("Drilling step") == "0.5"

  enter(tab, "Finger gap", "50.0")
  enter(tab, "Midway forward", "130.0")
  tab.reload()
  expect (tab.value("Finger gap"), tab.value("Midway forward")) == ("50", "130")
}
