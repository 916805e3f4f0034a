import test_tabs { wait }
import ../driving { enter, open_still, pull }
import ../kept_designs { saved_before_frames }
import ../reading { verdict }

with test_tabs

test "a drag is saved, and so are Undo and Redo" {
  tab = open_still()
  pull(tab, (135.0, 215.0), (95.0, 215.0))
  tab.pointer_up()
  dragged = tab.value("Midway forward")
  clicks: List<Text> = each([], ["Undo"], ["Undo", "Redo"])
  for button in clicks { tab.click(button) }
  tab.reload()
  expect dragged != "135"
  expect tab.value("Midway forward") == if clicks.size == 1 { "135" } else { dragged }
}

test "two tabs keep each other's changes, and neither can undo the other's" {
  (first, second) = (open_still(), open_still())
  enter(first, "Seat height", "470")
  wait(100ms)
  enter(second, "Finger gap", "20")
  wait(100ms)
  for tab in [first, second] {
    expect (tab.value("Seat height"), tab.value("Finger gap")) == ("470", "20")
  }

  expect first.is_disabled("Undo")
}

test "a design that was saved before there were frames opens, with none" {
  tab = open_still()
  tab.store(:local, "footrest-design", saved_before_frames(470), is_heard: false)
  tab.reload()
  expect tab.value("Seat height") == "470" and tab.is_visible("Set the area")
  expect verdict(tab) == "Accepted" and not tab.is_visible("Name of obstacle 1")
}

test "saved text that can't be read gives the starting design" {
  tab = open_still()
  tab.store(:local, "footrest-design", `{"poses": 7}`, is_heard: false)
  tab.reload()
  expect verdict(tab) == "Accepted" and tab.value("Midway forward") == "135"
}
