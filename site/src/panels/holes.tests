import test_tabs { css }
import ../driving { click_by_hand, enter, open_example, open_still }
import ../reading { verdict }

with test_tabs

test "the spacings are listed, whichever link is driven" {
  tab = open_still()
  tab.click(each("Drive link A", "Drive link B"))
  expect tab.texts(css(".holes td")) == [
    "Link A", "188.94", "189.0 mm",
    "Link B", "138.44", "138.0 mm",
    "Footrest bracket", "161.55", "162.0 mm",
    "Side panel", "72.90", "73.0 mm",
  ]

  tab.click("Where the holes go")
  expect tab.texts(css(".holes details p")) == [
    "Pivot A 51.4 behind the seat's front, 310.7 above the floor",
    "Pivot B 124.2 behind the seat's front, 305.2 above the floor",
    "Point A 54.8 from the footrest's middle toward its heel, 139.9 under",
    "Point B 205.2 from the footrest's middle toward its heel, 200.1 under",
  ]
}

test "they follow the drilling step" {
  tab = open_still()
  enter(tab, "Drilling step", "2.5")
  expect tab.is_visible("Hole spacings, to 2.5 mm")
  expect tab.texts(css(".holes td strong")) == ["190.0 mm", "137.5 mm", "162.5 mm", "72.5 mm"]
}

test "both files have the drilled spacings, and the template is at full size" {
  tab = open_still()
  tab.click("CSV")
  tab.click("Drilling template")
  [csv, svg] = tab.downloads().map(file => file.text()) else panic("there should be two files")
  expect csv.split_text("\r\n").list() == [
    "Part,Drill at (mm),Exact (mm)",
    "Link A,189.0,188.94",
    "Link B,138.0,138.44",
    "Footrest bracket,162.0,161.55",
    "Side panel,73.0,72.90",
    "",
  ]

  expect svg.contains(`width="239mm" height="225mm" viewBox="0 0 239 225"`)
  for spacing in ["189.0", "138.0", "162.0", "73.0"] {
    expect svg.contains("<circle cx=\"0\" r=\"3\"/><circle cx=\"{spacing}\"")
  }
}

test "a refused design has its spacings listed, but can't be downloaded" {
  tab = open_example("Strikes the floor")
  expect tab.texts(css(".holes td strong")) == ["217.0 mm", "100.0 mm", "140.0 mm", "94.0 mm"]
  expect tab.is_disabled("CSV") and tab.is_disabled("Drilling template")
  for button in ["CSV", "Drilling template"] { tab.press_in(button, "enter") }
  expect tab.downloads().is_empty()
}

test "a click straight after typing a number gives one file, which has that number's warnings" {
  tab = open_still()
  tab.resize(1440, 900)
  tab.type("Finger gap", "30")
  click_by_hand(tab, each("CSV", "Drilling template"))
  expect verdict(tab) == "Accepted, with 3 warnings" and tab.downloads().size == 1

  var rest = tab.downloads()[0].text()
  for words in [
    "189.0", "138.0", "162.0", "73.0", "Warning",
    "Pinch between link A and the seat", "29.3 mm",
    "Pinch between link A and the footrest", "29.2 mm",
    "Pinch between link A and link B", "29.1 mm",
  ] {
    rest = rest.cut_text(words).1 else panic("the file should go on to {words}")
  }
}

test "it gives none if that number gets the design refused" {
  tab = open_still()
  tab.resize(1440, 900)
  tab.type("Drilling step", "16")
  click_by_hand(tab, each("CSV", "Drilling template"))
  expect verdict(tab) == "Not accepted" and tab.downloads().is_empty()
  expect tab.is_visible("No file was made. Misses Tucked by 10.7 mm.")
}

test "or if it leaves no linkage to build" {
  tab = open_still()
  enter(tab, "Point A along", "-205")
  tab.type("Point A under", "200")
  click_by_hand(tab, "CSV")
  expect tab.is_visible("Points A and B are too close") and tab.downloads().is_empty()
}

test "the CSV ends with a row for each warning, which a spreadsheet can read" {
  tab = open_example("Pinches a finger")
  tab.click("CSV")
  expect tab.downloads()[0].text().split_text("\r\n").list() == [
    "\u{feff}Part,Drill at (mm),Exact (mm)",
    "Link A,176.0,175.97",
    "Link B,131.0,131.41",
    "Footrest bracket,162.0,161.55",
    "Side panel,96.0,96.14",
    `Warning,Pinch between link A and the footrest,"The gap closes to 3.4 mm both ways, 12° into the swing."`,
    "",
  ]
}

test "a design with no warnings has nothing more on its template" {
  tab = open_still()
  tab.click("Drilling template")
  expect tab.downloads()[0].text() == """
    <svg xmlns="http://www.w3.org/2000/svg" width="239mm" height="225mm" viewBox="0 0 239 225"
      font-family="sans-serif" font-size="3.5">
    <text x="25" y="14" font-size="5">Footrest linkage, drilled to 1.0 mm</text>
    <text x="25" y="20">Lengths are in millimeters. Link A is driven.</text>
    <g transform="translate(25 44)">
    <text y="-12">Link A: 189.0 mm</text>
    <g fill="none" stroke="black" stroke-width="0.2">
    <rect x="-10" y="-10" width="209" height="20" rx="10"/>
    <circle cx="0" r="3"/><circle cx="189.0" r="3"/>
    <path d="M -6 0 H 195 M 0 -6 V 6 M 189.0 -6 V 6"/>
    </g>
    </g><g transform="translate(25 80)">
    <text y="-12">Link B: 138.0 mm</text>
    <g fill="none" stroke="black" stroke-width="0.2">
    <rect x="-10" y="-10" width="158" height="20" rx="10"/>
    <circle cx="0" r="3"/><circle cx="138.0" r="3"/>
    <path d="M -6 0 H 144 M 0 -6 V 6 M 138.0 -6 V 6"/>
    </g>
    </g><g transform="translate(25 116)">
    <text y="-12">Footrest bracket: 162.0 mm</text>
    <g fill="none" stroke="black" stroke-width="0.2">
    <rect x="-10" y="-10" width="182" height="20" rx="10"/>
    <circle cx="0" r="3"/><circle cx="162.0" r="3"/>
    <path d="M -6 0 H 168 M 0 -6 V 6 M 162.0 -6 V 6"/>
    </g>
    </g><g transform="translate(25 152)">
    <text y="-12">Side panel: 73.0 mm</text>
    <g fill="none" stroke="black" stroke-width="0.2">
    <rect x="-10" y="-10" width="93" height="20" rx="10"/>
    <circle cx="0" r="3"/><circle cx="73.0" r="3"/>
    <path d="M -6 0 H 79 M 0 -6 V 6 M 73.0 -6 V 6"/>
    </g>
    </g>
    <text x='25' y='176'>Pivot A: 51.4 behind the seat&#39;s front, 310.7 above the floor</text><text x='25' y='182'>Pivot B: 124.2 behind the seat&#39;s front, 305.2 above the floor</text><text x='25' y='188'>Point A: 54.8 from the footrest&#39;s middle toward its heel, 139.9 under</text><text x='25' y='194'>Point B: 205.2 from the footrest&#39;s middle toward its heel, 200.1 under</text>
    <path d="M 25 205 v 3 h 100 v -3" fill="none" stroke="black" stroke-width="0.2"/>
    <text x="25" y="214">Print at full size, and check that this line is 100 mm.</text>
    </svg>
    """
}

test "with link B driven, each spacing and each hole still goes by its own letter" {
  tab = open_still("/?design=b_-30_140_-80_220_215_-35_380_420_0_-54_96_-80_109_10_3_25_450_220")
  expect tab.texts(css(".holes td strong")) == ["380.0 mm", "358.0 mm", "29.0 mm", "10.0 mm"]
  tab.click("Where the holes go")
  expect tab.texts(css(".holes details p")) == [
    "Pivot A 6.4 ahead of the seat's front, 529.9 above the floor",
    "Pivot B 9.1 ahead of the seat's front, 520.3 above the floor",
    "Point A 54.0 from the footrest's middle toward its heel, 96.0 under",
    "Point B 80.0 from the footrest's middle toward its heel, 109.0 under",
  ]
}
