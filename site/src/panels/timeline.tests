import test_tabs { css, open_blank_tab, open_tab, wait }
import ../driving { open_example, open_still }
import ../reading { is_near, path_of, place_of }

with test_tabs

test "each pose's button puts the pins in that pose, and reads out its clearances" {
  tab = open_still()
  expect is_near(place_of(tab, ".link-a .pin"), -177.4, 169.9)
  expect tab.texts(css(".reading")) == ["0°", "31 mm", "29 mm", "57°"]

  tab.click("Go to Midway")
  expect is_near(place_of(tab, ".link-a .pin"), 9.6, 131.9)
  expect is_near(place_of(tab, ".link-b .pin"), -147.6, 168.8)
  expect tab.texts(css(".reading")) == ["61°", "122 mm", "29 mm", "86°"]

  tab.click("Go to Open")
  expect is_near(place_of(tab, ".link-b .pin"), -15.0, 220.0)
  expect tab.texts(css(".reading")) == ["122°", "210 mm", "29 mm", "60°"]

  // The footrest's outline begins with its top edge.
  top = path_of(tab, ".mechanism .board")
  expect is_near(top[0], 100.0, 440.0) and is_near(top[1], 280.0, 440.0)
  expect (tab.attribute("Go to Midway", "style") else "").contains("left: 49.5")
}

test "the footrest opens and tucks again by itself, and its links never change length" {
  tab = open_tab("/")
  tab.set_frame_rate(20)
  var highest = 0.0
  for _ in 0..14 {
    wait(500ms)
    (a, b) = (place_of(tab, ".link-a .pin"), place_of(tab, ".link-b .pin"))
    expect a.distance_to(place_of(tab, ".link-a .pivot")).is_near(189.0, 0.02)
    expect b.distance_to(place_of(tab, ".link-b .pivot")).is_near(138.0, 0.02)
    expect a.distance_to(b).is_near(162.0, 0.02)
    highest = max(highest, a.y)
  }

  expect highest.is_near(280.0, 2.0)
    and is_near(place_of(tab, ".link-a .pin"), -177.4, 169.9, within: 3.0)
}

test "the slider stops the animation, and Play goes on from there" {
  tab = open_tab("/")
  tab.type("Swing", "500")
  wait(1s)
  expect tab.texts(css(".turned")) == ["61°"]
  tab.click("Play")
  wait(200ms)
  tab.click("Pause")
  expect 560 < (tab.value("Swing").to_int() else 0) < 610
}

test "it doesn't play by itself for someone who asked for less motion" {
  tab = open_blank_tab()
  tab.set_reduced_motion(true)
  tab.visit("/")
  wait(1s)
  expect tab.is_visible("Play") and tab.value("Swing") == "0"
}

test "the chart follows the floor clearance, and shades only where a gap is too narrow" {
  tab = open_example("Pinches a finger")

  // The lane is 1000 by 30, and its top is 200 mm. The footrest starts 31 mm up, and ends over 200.
  area = path_of(tab, ".lane.floor .area")
  expect is_near(area[1], 0.0, -25.3, within: 0.1) and is_near(area[area.size - 1], 1000.0, 0.0)
  expect tab.count(css(".lane.floor .low, .lane.leverage .low")) == 0
  expect tab.attribute(css(".lane.gap .low"), "x") == "0"

  edge = (tab.attribute(css(".lane.gap .low"), "width") else "").to_float() else panic("no width")
  tab.type("Swing", edge.to_fixed(0))
  expect tab.texts(css(".reading.gap")) is ["24 mm" | "25 mm"]
}

test "the arrow keys move the slider, even if the swing is only two degrees" {
  tab = open_still("/?design=b_-30_140_-80_151_286_-54_190_420_0_-151_142_-62_124_10_3_25_450_220")
  tab.press_in("Swing", "right")
  expect tab.value("Swing") == "1"
}

test "each arrow key moves the slider by one, on swings from 2° to over 100°" {
  code = each(
    "b_-30_140_-80_175_265_-21_190_420_0_-228_17_-151_209_10",
    "b_-30_140_-80_107_238_-18_190_420_0_-164_1_-171_221_10",
    "a_-122_220_-139_46_271_-16_98_266_5_7_46_-159_235_1",
    "a_-119_213_-52_-86_223_-41_147_314_-13_177_54_141_51_1",
    "a_-30_140_-80_135_215_-35_190_420_0_-55_140_-205_200_10",
  )

  tab = open_still("/?design={code}_3_25_450_220")
  for presses in 1..=10 {
    tab.press_in("Swing", "right")
    expect tab.value("Swing") == "{presses}"
  }
}
