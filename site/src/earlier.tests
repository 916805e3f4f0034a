import random
import test_tabs { BrowserTab, css, open_tab, role, wait }
import ./reading { enter, open_still }

with test_tabs

type Move = change | pick_example | follow_link | follow_link_elsewhere | go_back | undo | reload

// Here a design is known by its seat's height, which is 450 only in the examples.
fn seat(tab: BrowserTab) -> Text { tab.value("Seat height") }

fn link_with_seat(height: Int) -> Text {
  "/?design=a_-30_140_-80_135_215_-35_190_420_0_-55_140_-205_200_10_3_25_{height}_220"
}

fn go_back_to(tab: BrowserTab, number: Int) {
  tab.click("Earlier designs")
  tab.click(css("[role=menuitem]", showing: "Design {number},"))
}

fn seats_on_offer(tab: BrowserTab) -> List<Text> {
  if not tab.is_visible("Earlier designs") { return [] }
  tab.click("Earlier designs")
  count = tab.count(role(:menuitem))
  tab.press("escape")
  var seats = List<Text>()
  for number in 1..=count {
    go_back_to(tab, number)
    seats.push(seat(tab))
  }

  seats
}

test "every design that another took the place of can be had back" {
  set_time_limit(120s)
  var rng = random.new(each(0..8))
  tab = open_still()
  tab.set_frame_rate(1)
  enter(tab, "Seat height", "460")
  var replaced = List<Text>()
  for i in 0..12 {
    (move, before) = (Move.all[rng.below(Move.all.size)], seat(tab))
    match move {
      :change => enter(tab, "Seat height", "{470 + i}")
      :pick_example => {
        tab.click("Examples")
        tab.click("Pinches a finger")
      }
      :follow_link => tab.visit(link_with_seat(500 + i))
      :follow_link_elsewhere => open_tab(link_with_seat(500 + i)).close()
      :go_back => if tab.is_visible("Earlier designs") { go_back_to(tab, 1) }
      :undo => if not tab.is_disabled("Undo") { tab.click("Undo") }
      :reload => tab.reload()
    }

    wait(10ms)
    if move is not (:change | :undo) and before != "450" and seat(tab) != before {
      replaced.push(before)
    }
  }

  tab.reload()
  offered = [seat(tab)].list() + seats_on_offer(tab)
  for height in replaced { expect offered.has(height) }
}

test "an example isn't put aside, and a design is put aside only once" {
  tab = open_still(link_with_seat(500))
  expect not tab.is_visible("Earlier designs")
  tab.visit(link_with_seat(510))
  expect tab.is_visible("The design that you had is under Earlier designs.")
  for number in [1, 2, 1] { go_back_to(tab, number) }
  expect seats_on_offer(tab) == ["500", "510"]
}
