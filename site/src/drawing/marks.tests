import test_tabs { BrowserTab, css, open_tab }
import ../driving { enter, open_example, open_still, pick_pinch_example, skip_frames }
import ../reading { is_near, path_of, place_of }
import ../rules/design { Design }
import ../rules/examples { starting_design }
import ../rules/helpers { framed, in_random_frame, model_of, rail, study_of, wild_design }
import ../rules/sharing

with test_tabs

test "a strike is marked where the toe goes into the floor, and lights up as it happens" {
  tab = open_example("Strikes the floor")
  expect is_near(place_of(tab, ".mark.strike"), 54.0, -2.0, within: 2.5)
  expect tab.count(css(".strike.now")) == 0 and tab.count(css(".mark.pinch")) == 2
  tab.click("Show: The footrest strikes the floor")
  expect tab.count(css(".strike.now")) == 1
}

test "both locks are drawn, and the one that's in the way stands out" {
  tab = open_example("Locks on the way")
  expect is_near(place_of(tab, ".lock.met .padlock"), 75.7, 425.4)
  expect is_near(place_of(tab, ".lock:not(.met) .padlock"), -298.8, 458.0)
  expect is_near(path_of(tab, ".lock.met .skeleton")[2], -35.4, 287.7)
}

test "they're drawn where the model jams when the driven link turns clockwise too" {
  code = "a_-30_140_-80_120_250_-50_190_420_0_-200_90_-210_0_10_3_25_450_220"
  design = sharing.decode(code) else panic("that's a design")
  found = study_of(design)
  bars = model_of(design)
  tab = open_still("/?design={code}")
  for (way, lock) in [(1, ".lock:has(+ .lock)"), (-1, ".lock + .lock")] {
    angle = bars.turn_until_jammed(found.route.start, way) else panic("it should jam")
    pin = bars.stance(angle)?.driver_pin else panic("the model's links should meet")
    expect is_near(place_of(tab, "{lock} .padlock"), pin.x, pin.y, within: 0.1)
  }
}

test "a clean design has no marks" { expect open_still().count(css(".mark, .lock")) == 0 }

test "the construction's bisectors run from the middles of the chords to the pivot" {
  tab = open_still()
  expect tab.count(css(".compass")) == 0
  tab.click("Construction")
  lines = path_of(tab, ".link-a .bisectors")
  expect is_near(lines[0], -83.9, 150.9) and is_near(lines[1], -51.4, 310.7)
  expect is_near(lines[2], 72.3, 205.9)
}

test "a pinch is marked in its gap, with its width" {
  tab = open_example("Pinches a finger")
  expect is_near(place_of(tab, ".mark.pinch"), -53.9, 245.7, within: 2.0)
  expect tab.texts(css(".caption")) == ["pinch 3.4"]
}

// This goes by what the browser has drawn, and returns how many captions there are.
fn check_captions(tab: BrowserTab) -> Int {
  if tab.count(css(".caption")) == 0 { return 0 }
  shown = tab.bounding_boxes(css(".caption"))
  kept_clear =
    tab.bounding_boxes(css(".pivot, .obstacle-name, :is(.pose, .hole) circle:not(.reach)"))
  for i, caption in shown {
    expect not (kept_clear + shown[..i]).any(other => other.overlaps(caption))
  }

  shown.size
}

test "no handle covers the pinch example's caption, whichever pose has the points" {
  tab = open_tab("/")
  tab.resize(each(1440, 390), 900)
  pick_pinch_example(tab)
  for stage in ["Open", "Midway", "Tucked"] {
    tab.click("Select {stage}")
    expect tab.texts(css(".caption")) == ["pinch 3.4"] and check_captions(tab) == 1
  }

  // A pose's outline can be dragged too, and lies under the words.
  expect tab.count(css(".caption ~ :is(.pose, .hole)")) == 0
    and tab.count(css(".pose ~ .caption")) == 1
}

test "nor does a pose's knob, when it's just where the caption would go" {
  // Tucked's knob is in the floor, right under the strike of its toe.
  tab = open_still()
  enter(tab, "Tucked height", "105")
  expect tab.texts(css(".caption")).has("strike") and check_captions(tab) > 0
}

test "of three pinch marks beside a pivot, no caption covers another or a pivot" {
  tab = open_still()
  tab.resize(each(1440, 390), 900)
  enter(tab, "Finger gap", "30")
  expect tab.count(css(".mark.pinch")) == 3 and check_captions(tab) >= 2
}

test "nor does one cover those, or an obstacle's name, in a crowded frame" {
  set_time_limit(120s)
  tab = open_still()
  skip_frames(tab)
  var designs: List<Design> = [framed([rail("WWWWWWWWWWWWWWWWWWWW", 40, 60, -310, 250)])]
  for seed in 0..8 {
    designs.push(Design { ..in_random_frame(starting_design(), seed), finger_gap: 50 })
    designs.push(in_random_frame(wild_design(seed), seed + 8))
  }

  var shown = 0, marks = 0
  for design in designs {
    tab.visit("/?design={sharing.encode(design)}")
    shown += check_captions(tab)
    marks += tab.count(css(".mark"))
  }

  expect marks / 2 < shown < marks
}
