import test_tabs { css, role, wait }
import ../driving { enter, open_example, open_still, pull }
import ../reading { is_near, place_of, verdict }

with test_tabs

test "typed numbers move a pose and a point, and Undo takes them back one at a time" {
  tab = open_still()
  enter(tab, "Open forward", "200")
  enter(tab, "Open height", "400")
  enter(tab, "Open tilt", "-90")
  enter(tab, "Point B along", "30")
  enter(tab, "Point B under", "100")
  expect is_near(place_of(tab, ".open .number"), 200.0, 400.0)
  expect is_near(place_of(tab, ".link-b .letter"), 100.0, 370.0)

  tab.click("Undo")
  expect (tab.value("Point B along"), tab.value("Point B under")) == ("30", "200")
}

test "the fields follow a drag, even one that begins while a number is half entered" {
  tab = open_still()
  tab.type("Seat height", "470")
  pull(tab, (135.0, 215.0), (105.0, 215.0))
  tab.pointer_up()
  expect tab.value("Seat height") == "470" and tab.value("Midway forward") is "104" | "105" | "106"
}

test "a number that's out of range is turned down, with the range" {
  tab = open_still()
  enter(tab, "Midway height", "-5")
  expect tab.value("Midway height") == "215"
  expect tab.is_visible("Midway height has to be a whole number from 0 to 800.")
  enter(tab, "Drilling step", "0")
  expect tab.is_visible("Drilling step has to be from 0.1 to 50.0, in tenths.")
    and tab.is_disabled("Undo")
}

test "a blank or a fraction changes nothing" {
  tab = open_still()
  enter(tab, "Seat height", each("", "455.5"))
  tab.click("Select Tucked")
  expect tab.value("Seat height") == "450" and tab.is_disabled("Undo")
}

test "a finer step, or a looser tolerance, rescues the coarse example" {
  tab = open_example("Spoiled by a coarse drilling step")
  enter(tab, "Pose tolerance", "10")
  expect verdict(tab) == "Not accepted"
  (label, number) = each(("Drilling step", "0.5"), ("Pose tolerance", "11"))
  enter(tab, label, number)
  expect verdict(tab)
    == if label == "Drilling step" { "Accepted" } else { "Accepted, with 1 warning" }
}

test "the finger gap, the seat and the footrest's length all count in the checks" {
  tab = open_still()
  (label, number, title) = each(
    ("Finger gap", "30", "Pinch between link A and the seat"),
    ("Seat height", "430", "They stay 9.3 mm apart, at the tip of a closing wedge."),
    ("Footrest length", "300", "The footrest strikes the floor"),
  )

  expect not tab.is_visible(title)
  enter(tab, label, number)
  expect tab.is_visible(title)
}

test "driving the other link changes where the linkage locks" {
  tab = open_example("Locks on the way")
  expect tab.is_visible("Locks short of Open")
  tab.click("Drive link B")
  expect tab.is_checked("Drive link B") and verdict(tab).starts_with("Accepted")
  tab.click("Undo")
  expect tab.is_checked("Drive link A") and tab.count(css(".lock.met")) == 1
}

test "a field's tip shows when Tab gets to it" {
  tab = open_still()
  tab.press_in("Pose tolerance", "tab")
  wait(1s)
  expect tab.texts(role(:tooltip)) == ["A gap that closes to less than this is a pinch point"]
}
