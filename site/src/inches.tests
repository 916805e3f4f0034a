// Hole spacings in inches, as the designer meets them on the page.
import test_tabs { BrowserTab, css, open_tab, wait }
import ./driving { add_obstacle, enter, open_still, pick_example }
import ./kept_designs { saved_before_inches }
import ./reading { verdict }

with test_tabs

const in_sixteenths: List<Text> = ["7 7/16 in", "5 7/16 in", "6 3/8 in", "2 7/8 in"]
const in_millimeters: List<Text> = ["189.0 mm", "138.0 mm", "162.0 mm", "73.0 mm"]

fn choose(tab: BrowserTab, units: Str) { tab.type("Spacings in", units) }
fn chosen(tab: BrowserTab) -> Text { tab.value("Spacings in") }
fn drill_at(tab: BrowserTab) -> List<Text> { tab.texts(css(".holes td strong")) }

fn open_in_inches() -> BrowserTab {
  tab = open_still()
  choose(tab, "Inches")
  tab
}

fn download(tab: BrowserTab, button: Str) -> Text {
  tab.click(button)
  (tab.downloads().last() else panic("there should be a file")).text()
}

fn copied_code(tab: BrowserTab) -> Text {
  tab.click("Copy link")
  (tab.copied() else "").cut('=').1 else panic("a link has a code")
}

test "choosing Inches gives sixteenths, as one step of Undo" {
  tab = open_in_inches()
  expect tab.is_visible("Hole spacings, to 1/16 in") and drill_at(tab) == in_sixteenths
  expect tab.texts(css(".holes td .muted")) == ["7.439", "5.450", "6.360", "2.870"]
  expect verdict(tab) == "Accepted" and tab.is_disabled("Drilling step")

  tab.click("Undo")
  expect chosen(tab) == "millimeters" and drill_at(tab) == in_millimeters
  expect tab.is_disabled("Undo") and not tab.is_disabled("Drilling step")
  tab.click("Redo")
  expect chosen(tab) == "inches" and drill_at(tab) == in_sixteenths
}

test "where the holes go is still in millimeters, for the linkage as it's drilled in inches" {
  tab = open_in_inches()
  for (field, number) in [("A along", -140), ("A under", 130), ("B along", -115), ("B under", 95)] {
    enter(tab, "Point {field}", "{number}")
  }

  // The bracket's 43.01 mm is drilled at 1 11/16 in, or 42.86, so each hole moves in by 0.07.
  tab.click("Where the holes go")
  expect tab.texts(css(".holes details :is(p, small)"))[2..] == [
    "Point A 140.0 from the footrest's middle toward its heel, 129.9 under",
    "Point B 115.0 from the footrest's middle toward its heel, 95.1 under",
    "These are in millimeters.",
  ]
}

test "the keyboard's Undo works straight after the choice" {
  tab = open_in_inches()
  tab.press_in("Spacings in", "ctrl+z")
  expect chosen(tab) == "millimeters" and drill_at(tab) == in_millimeters
}

test "the CSV has decimals" {
  expect download(open_in_inches(), "CSV").split_text("\r\n").list() == [
    "Part,Drill at (in),Exact (in)",
    "Link A,7.4375,7.439",
    "Link B,5.4375,5.450",
    "Footrest bracket,6.3750,6.360",
    "Side panel,2.8750,2.870",
    "",
  ]
}

test "the template is labeled in inches, is at full size, and says what's in millimeters" {
  svg = download(open_in_inches(), "Drilling template")
  for words in [
    `width="238.9125mm" height="225mm" viewBox="0 0 238.9125 225"`,
    ">Footrest linkage, drilled to 1/16 in<",
    ">The four spacings and the check line are in inches. Link A is driven.<",
    ">The places of the pivots and points, and lengths in warnings, are in millimeters.<",
    ">Link A: 7 7/16 in<",
    `<circle cx="0" r="3"/><circle cx="188.9125"`,
    ">Link B: 5 7/16 in<",
    `<circle cx="0" r="3"/><circle cx="138.1125"`,
    ">Footrest bracket: 6 3/8 in<",
    `<circle cx="0" r="3"/><circle cx="161.9250"`,
    ">Side panel: 2 7/8 in<",
    `<circle cx="0" r="3"/><circle cx="73.0250"`,
    ">Pivot A: 51.4 behind",
    "v 3 h 101.6 v -3",
    "check that this line is 4 in.<",
  ] {
    expect svg.contains(words)
  }
}

test "an old link is in Millimeters, and is the same after a spell in Inches" {
  code = "a_-30_140_-80_135_215_-35_190_420_0_-140_130_-115_95_10_3_25_450_220"
  tab = open_still("/?design={code}")
  expect chosen(tab) == "millimeters"
  choose(tab, "Inches")
  expect drill_at(tab) == ["4 7/8 in", "5 in", "1 11/16 in", "15/16 in"]
  expect verdict(tab) == "Accepted, with 2 warnings"

  (csv, svg) = (download(tab, "CSV"), download(tab, "Drilling template"))
  expect csv.lines()[1..5].map(line => Text(line.split(',').list()[1]))
    == ["4.8750", "5.0000", "1.6875", "0.9375"]
  warnings = tab.texts(css(".findings .tone-caution :is(strong, p)"))
  expect warnings.size == 4
    and warnings.all(it => csv.contains(it) and svg.contains(it.replace("'", "&#39;")))

  choose(tab, "Millimeters")
  expect copied_code(tab) == code
}

fn all_of(tab: BrowserTab) -> List<Text> {
  tab.texts(css(".findings li"))
    + [copied_code(tab), download(tab, "CSV"), download(tab, "Drilling template")]
}

test "the drilling step isn't used in Inches, and is still there after a reload" {
  tab = open_still()
  enter(tab, "Drilling step", "2.5")
  before = all_of(tab)
  choose(tab, "Inches")
  expect drill_at(tab) == in_sixteenths
  tab.reload()
  choose(tab, "Millimeters")
  expect tab.value("Drilling step") == "2.5" and all_of(tab) == before
}

test "a design that only misses a pose at sixteenths is refused in Inches, and gives no file" {
  tab = open_still()
  enter(tab, "Midway forward", "132")
  enter(tab, "Pose tolerance", "1")
  expect verdict(tab) == "Accepted"
  choose(tab, "Inches")
  expect verdict(tab) == "Not accepted" and tab.is_visible("Misses Midway by 1.1 mm")
  tab.press_in("CSV", "enter")
  expect tab.downloads().is_empty()
}

test "a link, a reload and another tab all have the units and the frame" {
  (tab, beside) = (open_still(), open_still())
  add_obstacle(tab, "Tube", [25], -380, 200)
  choose(tab, "Inches")
  friend = open_tab("/?design={copied_code(tab)}", browser: "friend")
  wait(100ms)
  tab.reload()
  for it in [friend, tab, beside] {
    expect chosen(it) == "inches" and drill_at(it) == in_sixteenths
    expect ["across", "forward", "height"].map(word => it.value("Tube {word}"))
      == ["25", "-380", "200"]
  }
}

test "an example is in Millimeters, and the design that it replaces is put aside in Inches" {
  tab = open_in_inches()
  pick_example(tab, "Strikes the floor")
  expect chosen(tab) == "millimeters" and tab.is_visible("Hole spacings, to 1.0 mm")

  choose(tab, "Inches")
  expect verdict(tab) == "Not accepted" and tab.is_visible("The footrest strikes the floor")
  for button in ["CSV", "Drilling template"] { tab.press_in(button, "enter") }
  expect tab.downloads().is_empty()

  choose(tab, "Millimeters")
  tab.reload()
  tab.click("Earlier designs")
  entry = css("[role=menuitem]", showing: "put aside")
  expect tab.texts(entry) is [only]
    and only.ends_with(" 7 7/16, 5 7/16, 6 3/8 and 2 7/8 in · No obstacles")
  tab.click(entry)
  expect chosen(tab) == "inches" and drill_at(tab) == in_sixteenths
}

test "a design that was saved or put aside before there were inches is in Millimeters" {
  tab = open_still()
  old_text = saved_before_inches(470)
  old_shelf = `{"entries":[{"design":`
    + old_text
    + `,"put_aside":"2026-12-01T10:00:00Z","removed_before":0}],"removed":0}`
  tab.store(:local, "footrest-design", old_text, is_heard: false)
  tab.store(:local, "footrest-shelf", old_shelf, is_heard: false)
  tab.reload()
  expect tab.value("Seat height") == "470" and drill_at(tab) == in_millimeters
  tab.click("Earlier designs")
  expect tab.is_visible("189, 138, 162 and 73 mm · No obstacles")
}
