import random
import test_tabs { BrowserTab, css, open_blank_tab, open_tab, role, wait }
import ./driving {
  add_obstacle, enter, go_back_to, open_still, pick_pinch_example, set_area, skip_frames,
}
import ./kept_designs { link_with_seat, saved_before_frames }
import ./reading { area_edges, seat, verdict }

with test_tabs

type Move = change | pick_example | follow_link | follow_link_elsewhere | go_back | undo | reload

fn listed(tab: BrowserTab) -> List<Text> {
  if not tab.is_visible("Earlier designs") { return [] }
  tab.click("Earlier designs")
  entries = tab.texts(css("[role=menuitem]", showing: "put aside"))
  tab.press("escape")
  entries
}

fn seats_on_offer(tab: BrowserTab) -> List<Int> {
  var seats = List<Int>()
  for number in 1..=listed(tab).size {
    go_back_to(tab, number)
    seats.push(seat(tab))
  }

  seats
}

test "every design that another took the place of can be had back" {
  set_time_limit(120s)
  var rng = random.new(each(0..8))
  tab = open_still()
  skip_frames(tab)
  enter(tab, "Seat height", "460")
  var replaced = List<Int>()
  for i in 0..12 {
    (move, before) = (Move.all[rng.below(Move.all.size)], seat(tab))
    match move {
      :change => enter(tab, "Seat height", "{470 + i}")
      :pick_example => pick_pinch_example(tab)
      :follow_link => tab.visit(link_with_seat(500 + i))
      :follow_link_elsewhere => open_tab(link_with_seat(500 + i)).close()
      :go_back => if tab.is_visible("Earlier designs") { go_back_to(tab, 1) }
      :undo => if not tab.is_disabled("Undo") { tab.click("Undo") }
      :reload => tab.reload()
    }

    wait(10ms)
    if move is not (:change | :undo) and before != 450 and seat(tab) != before {
      replaced.push(before)
    }
  }

  tab.reload()
  offered = [seat(tab)].list() + seats_on_offer(tab)
  for height in replaced { expect offered.has(height) }
}

test "an example isn't put aside, and a design is put aside only once" {
  tab = open_still(link_with_seat(500))
  expect not tab.is_visible("Earlier designs")
  tab.visit(link_with_seat(510))
  expect tab.is_visible("The design that you had is under Earlier designs.")
  for number in [1, 2, 1] { go_back_to(tab, number) }
  expect seats_on_offer(tab) == [500, 510]
}

// This list is as it was saved before entries could be removed. Design 1 has a seat of 501 mm, and
// was put aside on the 1st, and so on.
fn open_with_three() -> BrowserTab {
  entries = [1, 2, 3].map(number => {
    design = saved_before_frames(500 + number)
    `{"design":` + design + `,"put_aside":"2027-01-0#T09:00:00Z"}`.replace("#", "{number}")
  })

  tab = open_blank_tab()
  tab.store(:local, "footrest-shelf", `{"entries":[` + entries.join(",") + "]}")
  tab.visit("/")
  tab.click("Go to Tucked")
  tab
}

fn choose_remove(tab: BrowserTab, number: Int) {
  tab.click("Earlier designs")
  tab.click("Remove Design {number}")
}

fn remove(tab: BrowserTab, number: Int) {
  choose_remove(tab, number)
  tab.click(role(:button, "Remove"))
}

test "removing a design leaves the others as they were, and the one on the page" {
  tab = open_with_three()
  [third, _, first] = listed(tab) else panic("there should be three")
  expect third.starts_with("Design 3, put aside Jan 3")
    and first.starts_with("Design 1, put aside Jan 1")
  go_back_to(tab, 2)
  remove(tab, 2)
  tab.reload()
  expect listed(tab) == [third, first] and seat(tab) == 502
  for number in [3, 1] {
    go_back_to(tab, number)
    expect seat(tab) == 500 + number
  }
}

test "cancelling removes nothing" {
  tab = open_with_three()
  before = listed(tab)
  choose_remove(tab, 2)
  expect tab.is_visible("Remove Design 2?")
  if each(true, false) { tab.click("Cancel") } else { tab.press("escape") }
  tab.reload()
  expect listed(tab) == before
}

test "a design can be removed by keyboard" {
  tab = open_with_three()
  [third, _, first] = listed(tab) else panic("there should be three")
  tab.press_in("Earlier designs", "enter")
  for key in ["down", "down", "down", "enter"] { tab.press(key) }
  expect tab.is_focused("Cancel")
  for key in ["tab", "enter"] { tab.press(key) }
  expect tab.is_focused("Earlier designs") and listed(tab) == [third, first]
}

test "a number isn't used again, even once the list is empty" {
  tab = open_with_three()
  for number in [3, 1, 2] { remove(tab, number) }
  expect not tab.is_visible("Earlier designs")
  for height in [510, 520] { tab.visit(link_with_seat(height)) }
  expect listed(tab) is [only] and only.starts_with("Design 4,")
}

test "only the design that was asked about goes, whatever another tab does meanwhile" {
  (tab, other) = (open_with_three(), open_still())
  (elsewhere, left): (Int, List<Text>) =
    each((1, ["Design 4", "Design 3"]), (2, ["Design 4", "Design 3", "Design 1"]))
  choose_remove(tab, 2)
  remove(other, elsewhere)
  for height in [500 + elsewhere, 520] { other.visit(link_with_seat(height)) }
  tab.click(role(:button, "Remove"))
  tab.reload()
  expect listed(tab).map(entry => Text(entry.cut(',').0)) == left
}

test "a design is put aside with its whole frame, and the example that replaces it has none" {
  tab = open_still()
  add_obstacle(tab, "Motor", [100, 60], -170, 100)
  set_area(tab, [-200, -20, 250, 350])
  pick_pinch_example(tab)
  expect tab.count(css(".solid, .mounting-area")) == 0
    and verdict(tab) == "Accepted, with 1 warning"

  tab.reload()
  expect listed(tab) is [only] and only.ends_with(" 189, 138, 162 and 73 mm · 1 obstacle")
  go_back_to(tab, 1)
  expect ["forward", "height", "wide", "high"].map(word => tab.value("Motor {word}"))
    == ["-170", "100", "100", "60"]
  expect area_edges(tab) == "-200 -20 250 350" and tab.count(css(".solid, .mounting-area")) == 2
}

test "an entry shows its drilled spacings, if it has any" {
  tab = open_still()
  tab.click("Drive link B")
  enter(tab, "Drilling step", "2.5")
  pick_pinch_example(tab)
  enter(tab, "Point A along", "-205")
  enter(tab, "Point A under", "200")
  for _ in 0..2 { tab.click("Add a tube") }
  pick_pinch_example(tab)
  [unbuilt, coarse] = listed(tab) else panic("there should be two")
  expect coarse.ends_with(" 190, 137.5, 162.5 and 72.5 mm · No obstacles")
  expect unbuilt.ends_with(" 2 obstacles") and not unbuilt.contains("mm")
}
