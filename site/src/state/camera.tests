import test_tabs { BrowserTab, becomes_true, css, open_blank_tab, wait }
import ../driving {
  enter, go_back_to, open_design, open_still, pick_example, point_to, pull, set_area, skip_frames,
}
import ../reading { sheet }
import ../rules/helpers { area, framed, in_random_frame, mounted, tube, wild_design }
import ../rules/sharing

with test_tabs

const wanted =
  ".pose .ghost, .knob, .letter, .swing, .pivot, .solid, .obstacle-name, .mounting-area"

// Whether all of that is inside the drawing's edges, and clear of its buttons.
fn is_in_sight(tab: BrowserTab) -> Bool {
  (edges, tools) = (tab.bounding_box(css(".sheet")), tab.bounding_box(css(".tools")))
  tab.bounding_boxes(css(wanted)).all(box => {
    edges.x <= box.x
      and box.x + box.width <= edges.x + edges.width
      and edges.y <= box.y
      and box.y + box.height <= edges.y + edges.height
      and not box.overlaps(tools)
  })
}

fn view_of(tab: BrowserTab) -> Text? { tab.attribute(css(".scene"), "transform") }

const long_code = "a_-30_140_-80_220_215_-35_380_420_0_-54_96_-80_109_10_3_25_450_220"

test "a design is in sight when it's opened by a link, a reload or Earlier designs" {
  tab = open_blank_tab()
  (across, down) = each((1440, 900), (390, 800))
  tab.resize(across, down)
  skip_frames(tab)
  tab.visit("/?design={long_code}")
  expect is_in_sight(tab)
  tab.reload()
  expect is_in_sight(tab)

  pick_example(tab, "A clean swing")
  expect view_of(tab) == "translate(0 0) scale(1)"
  go_back_to(tab, 1)
  expect is_in_sight(tab)
}

test "so are designs and frames from all over the sheet, in windows of any shape" {
  set_time_limit(120s)
  tab = open_still()
  skip_frames(tab)
  for seed in 0..18 {
    (across, down) = [(1440, 900), (390, 800), (1900, 700)][seed % 3]
    tab.resize(across, down)
    tab.visit("/?design={sharing.encode(in_random_frame(wild_design(seed), seed))}")
    expect is_in_sight(tab)
  }
}

test "an edit leaves the view alone, until it's reset" {
  tab = open_design(framed([tube("Far", 20, -400, 100)]))
  if each(true, false) {
    enter(tab, "Far forward", "800")
  } else {
    set_area(tab, [-600, 0, 0, 800])
  }

  expect not is_in_sight(tab)
  tab.click("Reset the view")
  expect is_in_sight(tab)
}

test "a view that's fitted at under the least zoom doesn't jump when it's panned" {
  // These poses are nearly in line, so the pivots are 1.6 m under the floor.
  tab = open_still("/?design=a_0_100_0_100_103_0_200_100_0_0_40_-103_40_10_3_25_450_220")
  tab.click("Add a tube")
  enter(tab, "Tube 1 height", "800")
  tab.click("Reset the view")
  scale = (view_of(tab) else "").cut_text("scale").1 else ""
  tab.press_in(css(sheet), "right")
  expect (view_of(tab) else "").ends_with(scale)
    and (scale[1..scale.size - 1].to_float() else 1.0) < 0.25
}

test "Suggest points brings the design into sight, but not under a pan" {
  set_time_limit(120s)
  tab = open_still()
  enter(tab, "Midway forward", "220")
  enter(tab, "Open forward", "380")
  expect not is_in_sight(tab)
  tab.click("Suggest points")
  pans = each(false, true)
  if pans { pull(tab, (-400.0, 100.0), (-380.0, 100.0)) }
  before = view_of(tab)
  expect becomes_true(3s, () => tab.has_text(css("body"), "Moved the attachment points"))
  expect if pans { view_of(tab) == before } else { is_in_sight(tab) }
}

test "the view doesn't refit during a drag, even if it's reset" {
  tab = open_design(mounted(area(-200, -20, 250, 350)))
  pull(tab, (-180.0, 270.0), (-600.0, 270.0))
  tab.press_in("Reset the view", "enter")
  point_to(tab, -610.0, 270.0)
  wait(100ms)
  tab.pointer_up()
  expect view_of(tab) == "translate(0 0) scale(1)" and not is_in_sight(tab)
}
