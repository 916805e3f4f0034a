// Every number field gets a run of good and bad entries, and is left in each of the ways there are.
import json
import random
import test_tabs { BrowserTab, css, wait }
import ./driving { click_by_hand, open_design, open_still, skip_frames }
import ./reading { area_edges }
import ./rules/design { Design }
import ./rules/helpers { area, framed, rail, tube }
import ./rules/sharing

with test_tabs

// `at` is the field's place among the numbers of a link. The limits are in the field's last digit.
data Field { label: Text, at: Int, least: Int, most: Int, has_tenths: Bool = false }

fn field(label: Str, at: Int, least: Int, most: Int) -> Field { Field { label, at, least, most } }

fn all_fields() -> List<Field> {
  var fields = List<Field>()
  for i, pose in ["Tucked", "Midway", "Open"] {
    fields.push(field("{pose} forward", 3 * i, -600, 800))
    fields.push(field("{pose} height", 3 * i + 1, 0, 800))
    fields.push(field("{pose} tilt", 3 * i + 2, -180, 180))
  }

  fields + [
    field("Point A along", 9, -240, 240),
    field("Point A under", 10, 0, 240),
    field("Point B along", 11, -240, 240),
    field("Point B under", 12, 0, 240),
    Field { ..field("Drilling step", 13, 1, 500), has_tenths: true },
    field("Pose tolerance", 14, 1, 25),
    field("Finger gap", 15, 5, 50),
    field("Seat height", 16, 350, 600),
    field("Footrest length", 17, 120, 400),
    field("Motor wide", 18, 5, 500),
    field("Motor high", 19, 5, 500),
    field("Motor forward", 20, -600, 800),
    field("Motor height", 21, 0, 800),
    field("Pole across", 22, 5, 500),
    field("Pole forward", 23, -600, 800),
    field("Pole height", 24, 0, 800),
    field("Area rear", 25, -600, -40),
    field("Area front", 26, -180, 800),
    field("Area bottom", 27, 0, 330),
    field("Area top", 28, 270, 800),
  ]
}

fn open_with_every_field() -> BrowserTab {
  obstacles = [rail("Motor", 50, 30, -400, 80), tube("Pole", 20, -400, 200)].list()
  tab = open_design(framed(obstacles, area: area(-200, -20, 250, 350)))
  skip_frames(tab)
  tab
}

// The checksum and both names have letters in their hex, so they don't pass for numbers.
fn saved_numbers(tab: BrowserTab) -> List<Int> {
  saved = json.decode<Design>(tab.stored(:local, "footrest-design") else panic("it's saved"))
  sharing.encode(saved).replace(".", "_").split('_').list().filter_map(it => it.to_int())
}

fn Field.written(self, number: Int) -> Text {
  if @has_tenths { (F64(number) / 10.0).to_fixed(1) } else { "{number}" }
}

type Entry =
  | plain
  | zeros_after
  | zeros_before
  | too_fine
  | too_small
  | too_large
  | blank
  | mistyped

fn Entry.is_allowed(self) -> Bool { self is :plain | :zeros_after | :zeros_before }

fn Entry.spelling(self, field: Field, number: Int) -> Text {
  (plain, point) = (field.written(number), if field.has_tenths { "" } else { "." })
  match self {
    :plain => plain
    :zeros_after => "{plain}{point}00"
    :zeros_before => if number < 0 { plain.replace("-", "-00") } else { "00{plain}" }
    :too_fine => "{plain}{point}5"
    :too_small => field.written(field.least - 1)
    :too_large => field.written(field.most + 1)
    :blank => ""
    :mistyped => "{plain}-"
  }
}

fn check_entries(field: Field, take entries: List<Entry>, leave: fn(BrowserTab)) {
  tab = open_with_every_field()
  var rng = random.new(field.at), expected = saved_numbers(tab)
  rng.shuffle(edit entries)
  for entry in entries {
    number = field.least + rng.below(field.most - field.least + 1)
    tab.type(field.label, entry.spelling(field, number))
    leave(tab)
    if entry.is_allowed() { expected[field.at] = number }
    expect saved_numbers(tab) == expected
    expect tab.value(field.label) == field.written(expected[field.at])

    messages = tab.texts(css("[data-kind]")).map(it => it.lower_ascii())
    expect messages.size == if entry.is_allowed() { 0 } else { 1 }
    for message in messages {
      expect message.contains(field.label.cut_last(' ').1?.lower_ascii() else "")
      expect message.contains("from {field.written(field.least)} to {field.written(field.most)}")
      tab.click(css("[data-kind] button"))
    }
  }
}

test "the list here has every number field" {
  expect open_with_every_field().count(css("input[type=number]")) == all_fields().size
}

// A misplaced sign and a click by hand both need Chromium, which is too slow for every field.
test "once a field is left, its number is in the design, or a message says what it allows" {
  set_time_limit(120s)
  (field, key) = (all_fields()[each(0..all_fields().size)], each("enter", "tab"))
  check_entries(field, Entry.all.filter(it => it != :mistyped), tab => tab.press(key))
}

test "the same goes for leaving each kind of field by a click, whatever was typed before" {
  set_time_limit(120s)
  label = each("Seat height", "Drilling step", "Pole forward", "Area rear")
  field = all_fields().first_where(it => it.label == label) else panic("it's listed")
  check_entries(field, Entry.all[..] + Entry.all, tab => click_by_hand(tab, "Select Open"))
}

// What's typed before the area is set has no number in the design to go back to.
test "the area gets each edge as it was typed, or the side panel's for an empty one, or isn't set" {
  set_time_limit(120s)
  edge = each(0..4)
  (label, least, most, number): (Text, Int, Int, Int) = [
    ("Area rear", -600, 800, -300),
    ("Area front", -600, 800, -100),
    ("Area bottom", 0, 800, 100),
    ("Area top", 0, 800, 400),
  ][edge]

  tab = open_still()
  skip_frames(tab)
  for i, entry in Entry.all {
    tab.type(label, entry.spelling(field(label, edge, least, most), number))
    if (edge + i) % 3 > 0 { tab.press(["enter", "tab"][(edge + i) % 3 - 1]) }
    click_by_hand(tab, "Set the area")
    if entry.is_allowed() or entry == :blank {
      var edges = [-480, 0, 40, 450]
      if entry != :blank { edges[edge] = number }
      expect area_edges(tab) == edges.map(it => "{it}").join(" ")
      tab.click("Clear the area")
    } else {
      expect tab.is_visible("Set the area")
      expect tab.is_visible("{label} has to be a whole number from {least} to {most}.")
      wait(6s)
    }

    expect tab.count(css("[data-kind]")) == 0
  }
}
