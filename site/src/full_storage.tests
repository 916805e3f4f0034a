// Opening a design when the browser's storage has little room, or none.
import test_tabs { BrowserTab, css }
import ./reading { enter, open_still }

with test_tabs

// Chromium keeps 5 MiB of characters for a site, and Stet's own keys take up to 150 of them.
const quota = 5 * 1024 * 1024 - 150

// Fills the storage as another page of the site could. Unlike `set_storage_full`, this still lets a
// value be replaced by one that's no longer.
fn leave_room(tab: BrowserTab, room: Int) {
  tab.store(:local, "filler", none)
  used = tab.stored_keys(:local).sum(key => key.size + (tab.stored(:local, key)?.size else 0))
  tab.store(:local, "filler", "x".repeat(quota - used - "filler".size - room))
}

// The simulated browser has no quota, and a question about the layout moves a test to Chromium.
fn open_in_chromium() -> BrowserTab {
  tab = open_still()
  tab.set_frame_rate(1)
  _ = tab.bounding_box("Examples")
  tab
}

fn link_with_seat(height: Int) -> Text {
  "/?design=a_-30_140_-80_135_215_-35_190_420_0_-55_140_-205_200_10_3_25_{height}_220"
}

fn pick_example(tab: BrowserTab) {
  tab.click("Examples")
  tab.click("Pinches a finger")
}

test "with no room to put a design aside, an example or a link doesn't cost it" {
  tab = open_in_chromium()
  enter(tab, "Midway forward", "131")
  tab.click("Add a tube")
  leave_room(tab, 50)
  if each(true, false) { pick_example(tab) } else { tab.visit(link_with_seat(500)) }
  messages = tab.texts(css("[data-kind]"))
  enter(tab, "Finger gap", "30")
  tab.reload()
  expect tab.value("Midway forward") == "131" and tab.is_visible("Remove Tube 1")
  expect messages is [only] and only.starts_with("That design wasn't opened")
}
