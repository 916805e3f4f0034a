import test_tabs { css, open_tab }
import ../driving { add_obstacle, enter, open_design, open_still }
import ../reading { problems, verdict }
import ../rules/helpers { framed, motor, tube }

with test_tabs

// To the nearest tenth these are 6.4, 21.1 and 3.6 mm. The page rounds a depth up, and a gap down.
test "a tube that link B strikes refuses the design, and only pinches when it's higher" {
  tab = open_still()
  add_obstacle(tab, "Cross tube", [20], -200, 320)
  expect verdict(tab) == "Not accepted"
    and problems(tab) == [
      "Link B strikes Cross tube It goes 6.5 mm deep, at Tucked.",
      "Pinch between the bracket and Cross tube The gap closes to 21.0 mm as it tucks, at Tucked.",
    ]

  for button in ["CSV", "Drilling template"] { tab.press_in(button, "enter") }
  expect tab.downloads().is_empty() and not tab.is_visible("Swings clear")
  expect tab.is_visible("No file was made. Link B strikes Cross tube.")

  enter(tab, "Cross tube height", "330")
  expect verdict(tab) == "Accepted, with 1 warning"
    and problems(tab)
      == ["Pinch between link B and Cross tube The gap closes to 3.5 mm as it tucks, at Tucked."]

  expect tab.texts(css(".reading.gap")) == ["3 mm"]
  expect tab.is_visible(
    "It stays 30.8 mm above the floor, and off the seat, the back and the obstacle."
  )
  tab.click("Undo")
  expect tab.is_visible("Link B strikes Cross tube")
  tab.click("Redo")
  tab.reload()
  expect verdict(tab) == "Accepted, with 1 warning" and tab.value("Cross tube height") == "330"
}

test "a rail that's clear of all three poses is struck on the way between them" {
  tab = open_still()
  add_obstacle(tab, "Motor", [100, 60], -170, 100)
  expect verdict(tab) == "Not accepted"
    and problems(tab) == [
      "Link A strikes Motor It goes 5.8 mm deep, 21° into the swing.",
      "The bracket strikes Motor It goes 5.8 mm deep, 21° into the swing.",
    ]

  expect tab.count(css(".mark.strike")) == 2
  for stage in ["Tucked", "Midway", "Open"] {
    tab.click("Go to {stage}")
    expect tab.count(css(".strike.now")) == 0
  }

  tab.click("Show: Link A strikes Motor")
  expect tab.count(css(".strike.now")) == 2
  expect tab.texts(css(".turned, .reading.gap")) == ["21°", "0 mm"]
}

test "a name with accents and punctuation reads as it was typed, here and by a link" {
  (tab, name) = (open_still(), `Côté "A", 2_x&<b>`)
  add_obstacle(tab, name, [40, 60], -310, 250)
  tab.click("Copy link")
  (_, query) = (tab.copied() else "").cut('?')
  friend = open_tab("/?{query else ""}", browser: "friend")
  for it in [tab, friend] {
    expect verdict(it) == "Accepted, with 2 warnings"
      and problems(it) == [
        "Pinch between link B and {name} The gap closes to 19.7 mm both ways, 6° into the swing.",
        "Pinch between the bracket and {name} The gap closes to 19.7 mm both ways, 6° into the swing.",
      ]

    expect it.value("Name of obstacle 1") == name
    expect ["forward", "height", "wide", "high"].map(word => it.value("{name} {word}"))
      == ["-310", "250", "40", "60"]
  }

  for button in ["CSV", "Drilling template"] { tab.click(button) }
  [csv, svg] = tab.downloads().map(file => file.text()) else panic("there should be two files")
  expect csv.contains(`"Pinch between link B and Côté ""A"", 2_x&<b>"`)
  expect svg.contains(">Pinch between the bracket and Côté &quot;A&quot;, 2_x&amp;&lt;b&gt;</text>")

  tab.click("Add a tube")
  enter(tab, "Name of obstacle 2", name)
  expect tab.is_visible("Another obstacle is already called {name}.")
  expect tab.value("Name of obstacle 2") == "Tube 1"
}

test "a bad entry is turned down with a notice, and changes nothing" {
  tab = open_design(framed([motor(), tube("Côté", 20, -400, 200)]))
  size = "has to be a whole number from 5 to 500."
  entries: List<(Text, Text, Text)> = [
    ("Motor wide", "4", "Wide for Motor {size}"),
    ("Motor high", "501", "High for Motor {size}"),
    ("Côté across", "20.5", "Across for Côté {size}"),
    ("Côté forward", "", "Forward for Côté has to be a whole number from -600 to 800."),
    ("Motor height", "-1", "Height for Motor has to be a whole number from 0 to 800."),
    (
      "Name of obstacle 1",
      each("", "  ", "x".repeat(21)),
      "A name has to be 1 to 20 printable characters.",
    ),
    ("Name of obstacle 1", " co\u{302}té ", "Another obstacle is already called co\u{302}té."),
  ]

  for (field, typed, notice) in entries {
    tab.reload()
    before = tab.value(field)
    enter(tab, field, typed)
    expect tab.is_visible(notice) and tab.value(field) == before and tab.is_disabled("Undo")
  }
}

test "up to eight can be added, out of the way, and removing one leaves the others" {
  tab = open_still()
  for i in 0..9 {
    tab.click(if i < 3 { "Add a tube" } else { "Add a rail" })
  }

  expect tab.count(css(".obstacles [role=group]")) == 8 and verdict(tab) == "Accepted"
  expect tab.is_visible("A design can have up to 8 obstacles.")
  tab.click("Remove Tube 2")
  expect [1, 2, 3, 7].map(it => tab.value("Name of obstacle {it}"))
    == ["Tube 1", "Tube 3", "Rail 1", "Rail 5"]

  enter(tab, "Seat height", "500")
  expect tab.value("Tube 3 height") == "210"
}

test "Swings clear speaks of the obstacles when there are several" {
  tab = open_still()
  for button in ["Add a tube", "Add a rail"] { tab.click(button) }
  expect verdict(tab) == "Accepted"
  expect tab.is_visible(
    "It stays 30.8 mm above the floor, and off the seat, the back and the obstacles."
  )
}
