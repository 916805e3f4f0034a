// Opening a design when the browser's storage has little room, or none.
import json
import random
import test_tabs { BrowserTab, css, wait }
import ./driving { enter, go_back_to, open_still, pick_example, pick_pinch_example, skip_frames }
import ./kept_designs { link_with_seat }
import ./reading { seat }
import ./rules/design { Design }
import ./rules/examples { starting_design }
import ./rules/shelf { Shelf }

with test_tabs

// Chromium keeps 5 MiB of characters for a site, and Stet's own keys take up to 150 of them.
const quota = 5 * 1024 * 1024 - 150

// Fills the storage as another page of the site could. Unlike `set_storage_full`, this still lets a
// value be replaced by one that's no longer.
fn leave_room(tab: BrowserTab, room: Int) {
  tab.store(:local, "filler", none)
  used = tab.stored_keys(:local).sum(key => key.size + (tab.stored(:local, key)?.size else 0))
  tab.store(:local, "filler", "x".repeat(quota - used - "filler".size - room))
}

// The simulated browser has no quota, and a question about the layout moves a test to Chromium.
fn open_in_chromium() -> BrowserTab {
  tab = open_still()
  skip_frames(tab)
  _ = tab.bounding_box("Examples")
  tab
}

test "with no room to put a design aside, an example or a link doesn't cost it" {
  tab = open_in_chromium()
  enter(tab, "Midway forward", "131")
  tab.click("Add a tube")
  leave_room(tab, 50)
  if each(true, false) { pick_pinch_example(tab) } else { tab.visit(link_with_seat(500)) }
  messages = tab.texts(css("[data-kind]"))
  enter(tab, "Finger gap", "30")
  tab.reload()
  expect tab.value("Midway forward") == "131" and tab.is_visible("Remove Tube 1")
  expect messages is [only] and only.starts_with("That design wasn't opened")
}

fn seats_put_aside(tab: BrowserTab) -> List<Int> {
  text = tab.stored(:local, "footrest-shelf") else return []
  json.decode<Shelf>(text).listings().map(it => it.design.seat_height)
}

// What a reload would find.
fn seats_saved(tab: BrowserTab) -> List<Int> {
  text = tab.stored(:local, "footrest-design") else return seats_put_aside(tab)
  seats_put_aside(tab) + [json.decode<Design>(text).seat_height]
}

test "nor does going back to an earlier design cost the one on the page" {
  tab = open_in_chromium()
  enter(tab, "Seat height", "460")
  pick_example(tab, "A clean swing")
  enter(tab, "Seat height", "470")
  leave_room(tab, 50)
  go_back_to(tab, 1)
  expect tab.has_text(css("body"), "That design wasn't opened") and seat(tab) == 470

  tab.reload()
  tab.click("Earlier designs")
  expect seat(tab) == 470 and seats_put_aside(tab) == [460]
  expect tab.texts(css(".earlier")) is [only] and only.starts_with("Design 1,")
}

fn check_opening(tab: BrowserTab, wanted: Int, has_room: Bool) {
  wait(10s)
  (saved, shown) = (seats_saved(tab), seat(tab))
  if wanted == 450 { pick_pinch_example(tab) } else { tab.visit(link_with_seat(wanted)) }
  for height in saved { expect height == 450 or seats_saved(tab).has(height) }

  // A link loads the page afresh, and so replaces the saved design.
  replaced = if wanted == 450 { shown } else { saved.last() else 450 }
  is_turned_down = tab.has_text(css("body"), "That design wasn't opened")
  expect seat(tab) == if is_turned_down { replaced } else { wanted }
  expect not (has_room and is_turned_down)
  expect tab.is_visible("The design that you had is under Earlier designs.")
    == (replaced != 450 and not is_turned_down)
  expect is_turned_down or replaced == 450 or seats_put_aside(tab).has(replaced)

  if tab.is_visible("Earlier designs") { tab.click("Earlier designs") }
  expect tab.count(css(".earlier")) == seats_put_aside(tab).size
  tab.press("escape")
}

type Room = plenty | for_one_design | for_a_shorter_design | for_nothing

test "whatever room there is, opening a design keeps all that's saved, and says just what it did" {
  set_time_limit(120s)
  var rng = random.new(each(0..6))
  tab = open_in_chromium()
  enter(tab, "Seat height", "451")
  for i in 0..8 {
    room = Room.all[rng.below(4)]
    tab.set_storage_full(false)
    tab.store(:local, "filler", none)
    match room {
      :plenty => {}
      :for_one_design => leave_room(tab, 500)
      :for_a_shorter_design => leave_room(tab, 50)
      :for_nothing => tab.set_storage_full(true)
    }

    if rng.below(2) == 0 { enter(tab, "Seat height", "{460 + i}") }
    if room == :plenty and rng.below(2) == 0 {
      // Another tab saves a design while this one is frozen.
      unheard = json.encode(Design { ..starting_design(), seat_height: 480 + i })
      tab.store(:local, "footrest-design", unheard, is_heard: false)
    }

    for again in 0..=rng.below(2) {
      check_opening(tab, [450, 500 + 2 * i + again][rng.below(2)], room == :plenty)
    }
  }
}
