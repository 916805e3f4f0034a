import test_tabs { open_tab }
import ../driving { enter, go_back_to, open_still }
import ../kept_designs { link_with_seat }
import ../rules/design { Design }
import ../rules/helpers { area, framed, motor }
import ../rules/sharing

with test_tabs

test "a copied link opens the same design elsewhere, and changes to it outlast a reload" {
  tab = open_still()
  enter(tab, "Drilling step", "0.5")
  tab.click("Drive link B")
  tab.click("Copy link")
  (_, query) = (tab.copied() else "").cut('?')
  friend = open_tab("/?{query else ""}", browser: "friend")
  expect friend.value("Drilling step") == "0.5" and friend.is_checked("Drive link B")

  enter(friend, "Seat height", "460")
  friend.reload()
  expect friend.value("Seat height") == "460"
}

test "Undo brings back the work that a link replaced" {
  tab = open_still()
  enter(tab, "Seat height", "470")
  tab.visit(link_with_seat(500))
  expect tab.value("Seat height") == "500"
  tab.click("Undo")
  expect tab.value("Seat height") == "470"
}

test "a damaged link changes nothing, and says so" {
  tab = open_still("/?design=a_-30_140")
  expect tab.is_visible("That link doesn't hold a design that can be read.")
  expect tab.value("Midway forward") == "135" and tab.is_disabled("Undo")
}

test "so does one whose frame is cut short, or has a wrong figure" {
  code = sharing.encode(Design {
    ..framed([motor()], area: area(-200, -20, 250, 350)),
    seat_height: 500,
  })

  tab = open_still(
    "/?design={each(Text(code.cut_text("_area").0), code.replace(".-170.", ".-171."))}"
  )
  expect tab.is_visible("That link doesn't hold a design that can be read.")
  expect tab.value("Seat height") == "450" and tab.is_disabled("Undo")
}

test "the work that a link replaced can be had back after the link's tab is closed" {
  tab = open_still()
  enter(tab, "Seat height", "470")
  open_tab(link_with_seat(500)).close()
  tab.reload()
  expect tab.value("Seat height") == "500"
  go_back_to(tab, 1)
  expect tab.value("Seat height") == "470"
}

test "opening a link leaves the page at its own address, so the next link works too" {
  tab = open_still()
  tab.click("Copy link")
  (_, query) = (tab.copied() else "").cut('?')
  friend = open_still("/index.html?{query else ""}")
  friend.click("Copy link")
  expect friend.address() == "/index.html"
  expect (friend.copied() else "").contains("/index.html?design=")
}
