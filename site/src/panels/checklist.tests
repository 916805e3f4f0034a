import test_tabs { BrowserTab, css, open_tab }
import ../driving { enter, open_example, open_still, pull }
import ../reading { is_near, place_of, problems, verdict }

with test_tabs

fn faults(tab: BrowserTab) -> List<Text> { tab.texts(css(".findings .tone-fault strong")) }
fn details(tab: BrowserTab) -> List<Text> { tab.texts(css(".findings p")) }

test "the starting design passes every check" {
  tab = open_still()
  expect verdict(tab) == "Accepted"
  expect details(tab) == [
    "As drilled, it's off by 0.6, 0.4 and 0.3 mm.",
    "It stays 30.8 mm above the floor, and off the seat and the back.",
    "No gap closes to under 25 mm. Parts that slide over the bracket or the chair's sides aren't"
      + " checked for that.",
    "Link A could turn right round without the links locking.",
  ]
}

test "each example that's refused is refused for the reason in its name" {
  (label, fault) = each(
    ("Strikes the floor", "The footrest strikes the floor"),
    ("Locks on the way", "Locks short of Open"),
    ("Has to be taken apart", "Has to be taken apart to reach Open"),
    ("Meets the poses out of order", "Meets the poses out of order"),
    ("Spoiled by a coarse drilling step", "Misses Tucked by 10.7 mm"),
  )

  tab = open_example(label)
  expect verdict(tab) == "Not accepted" and faults(tab) == [fault]
  expect not tab.is_visible("Swings clear") and not tab.is_visible("No pinch points")
}

test "a pinch is a warning, and doesn't refuse the design" {
  tab = open_example("Pinches a finger")
  expect verdict(tab) == "Accepted, with 1 warning"
  expect tab.is_visible("Pinch between link A and the footrest") and tab.is_visible("Swings clear")
  expect tab.is_visible("The gap closes to 3.4 mm both ways, 12° into the swing.")
  expect not tab.is_visible("No pinch points")
}

test "Show goes to the moment of a strike" {
  tab = open_example("Strikes the floor")
  expect details(tab)[0] == "It goes 4.0 mm deep, 20° into the swing."
  expect details(tab).last() == "The locks are 5° before Tucked, and 92° past Open."
  tab.click("Show: The footrest strikes the floor")
  expect tab.texts(css(".reading"))[..2] == ["20°", "-4 mm"]
}

test "a linkage that locks is animated only as far as its lock" {
  tab = open_example("Locks on the way")
  tab.type("Swing", "1000")
  expect tab.texts(css(".turned, .reading.leverage")) == ["77°", "3°"]
  expect tab.is_visible("Go to Midway") and not tab.is_visible("Go to Open")
  expect tab.is_visible("From Tucked, link A turns 77° one way, and 105° the other.")
  expect tab.is_visible("Close to locking") and tab.count(css(".mark.stiff")) == 1
}

test "two points in one place build nothing, until they're parted again" {
  tab = open_still()
  pull(tab, (135.0, 280.0), (-15.0, 220.0))
  expect verdict(tab) == "Not accepted" and faults(tab) == ["Points A and B are too close"]
  expect tab.count(css(".mechanism")) == 0 and not tab.is_visible("Play")
  tab.press("escape")
  expect verdict(tab) == "Accepted" and is_near(place_of(tab, ".link-a .pin"), 135.0, 280.0)
}

test "a clearance that's just under the finger gap isn't shown as meeting it" {
  tab = open_still("/?design=a_-37_186_-131_162_124_-18_223_431_5_-11_8_-109_127_1_3_25_450_220")
  tab.click("Show: Pinch between link B and the floor")
  expect details(tab).any(it => it.starts_with("The gap closes to 24.9 mm"))
  expect details(tab).has("It stays 24.9 mm above the floor, and off the seat and the back.")
  expect tab.texts(css(".reading.floor")) == ["24 mm"]
}

test "a footrest that swings through the back is refused" {
  tab = open_still("/?design=a_-521_630_29_-114_704_37_426_284_-5_-8_116_39_143_7_9_41_504_286")
  expect verdict(tab) == "Not accepted" and faults(tab) == ["The footrest strikes the back"]
  expect not tab.is_visible("Swings clear")
  expect tab.is_disabled("CSV") and tab.is_disabled("Drilling template")
}

test "one that goes a little way into the back only pinches once it's shorter" {
  tab = open_still("/?design=a_-300_630_29_-114_704_37_426_284_-5_-8_116_39_143_7_9_41_504_286")
  about_back = css(".findings :is(.tone-fault, .tone-caution) div", showing: "the back")
  expect verdict(tab) == "Not accepted"
  expect tab.texts(about_back) is [strike]
    and strike.starts_with("The footrest strikes the back It goes 10.")

  enter(tab, "Footrest length", "260")
  expect verdict(tab).starts_with("Accepted, with")
  expect tab.texts(about_back) is [pinch]
    and pinch.starts_with("Pinch between the footrest and the back The gap closes to 2.8 mm")
}

test "each lock is on its own side when the driven link turns clockwise" {
  tab = open_still("/?design=a_-30_140_-80_120_250_-50_190_420_0_-200_90_-210_0_10_3_25_450_220")
  expect tab.is_visible("The locks are 7° before Tucked, and 25° past Open.")
}

// With link B of 1.8 m, the toe moves 14 mm in the last hundredth of a degree. It goes just over
// 0.9 or 0.5 mm into the tube, and the page rounds a depth up.
test "a tube that's struck between two hundredths of a degree refuses the design" {
  (height, depth) = each((459, "1.0"), (460, "0.6"))
  tab = open_still(
    "/?design=fb9d83499_b_-4_189_-65_51_169_-70_112_450_3_-217_137_-202_124_10_3_25_450_220"
      + "_tube.5.224.459.54756265"
  )

  enter(tab, "Tube height", "{height}")
  expect verdict(tab) == "Not accepted" and not tab.is_visible("Swings clear")
  expect problems(tab)[0] == "The footrest strikes Tube It goes {depth} mm deep, at Open."
  expect not tab.is_visible("Pinch between the footrest and Tube")
  for button in ["CSV", "Drilling template"] { tab.press_in(button, "enter") }
  expect tab.downloads().is_empty()
}

// In these three designs, the construction has Open on the far side of a lock.
test "a pose that's reached shortly before a lock is reached" {
  tab = open_still(
    "/?design=b_-48_141_-68_110_208_-13_212_420_-11_-61_145_-228_212_320_25_5_450_220"
  )
  expect verdict(tab).starts_with("Accepted, with")
  expect details(tab).has("As drilled, it's off by 5.6, 6.7 and 15.4 mm.")
  expect details(tab).has("The locks are 128° before Tucked, and 7° past Open.")
  tab.click("Go to Open")
  expect tab.texts(css(".turned")) == ["218°"]
  enter(tab, "Pose tolerance", "15")
  expect verdict(tab) == "Not accepted"
}

test "and it's met in its turn" {
  tab = open_still(
    "/?design=b_-27_143_-93_124_209_-24_181_438_-4_-31_163_-185_217_20_10_25_450_220"
  )
  expect verdict(tab).starts_with("Accepted, with") and tab.is_visible("Close to locking")
  expect details(tab).has("As drilled, it's off by 0.5, 2.3 and 7.5 mm.")
  enter(tab, "Pose tolerance", "7")
  expect faults(tab) == ["Misses Open by 7.6 mm"]
}

test "one that's still being neared at a lock is refused for the lock" {
  tab = open_still("/?design=a_-6_159_-62_127_226_-10_171_402_-9_-70_127_-184_187_50_25_5_536_220")
  enter(tab, "Pose tolerance", each("25", "5"))
  expect verdict(tab) == "Not accepted" and faults(tab) == ["Locks short of Open"]
  tab.click("Go to Midway")
  expect tab.texts(css(".turned")) == ["94°"]
  tab.click("Show: Locks short of Open")
  expect tab.texts(css(".turned")) == ["169°"]
}

test "a design with no linkage has just the one finding, and no motion or spacings" {
  (code, fault) = each(
    ("a_-30_140_-80_150_300_-60_190_420_0_80_140_-70_120", "Point A has no pivot"),
    ("a_-30_140_-80_120_200_-35_190_420_0_-20_10_-160_0", "The fixed pivots are too close"),
    ("b_-30_140_-80_120_300_-55_190_420_0_20_30_10_140", "The fixed pivots are over 2 m apart"),
    ("b_-30_140_-80_150_250_-35_190_420_0_90_240_-200_20", "The links jam in the Tucked pose"),
  )

  tab = open_tab("/?design={code}_10_3_25_450_220")
  expect verdict(tab) == "Not accepted" and tab.texts(css(".findings strong")) == [fault]
  expect tab.count(css(".holes")) == 0
  expect tab.is_visible("There's no motion to show until a linkage can be built.")
}

test "a lock may keep the linkage from Tucked or from Midway" {
  (code, stage, one_way, other_way) = each(
    ("b_-30_140_-80_70_260_-20_190_420_0_220_0_-150_190", "Tucked", 251, 0),
    ("b_-30_140_-80_180_310_-60_190_420_0_-140_140_10_170", "Midway", 30, 5),
  )

  tab = open_still("/?design={code}_10_3_25_450_220")
  expect verdict(tab) == "Not accepted" and faults(tab)[0] == "Locks short of {stage}"
  expect tab.is_visible("From Tucked, link B turns {one_way}° one way, and {other_way}° the other.")
}

test "Midway may be the pose that needs the links taken apart" {
  tab = open_still("/?design=a_-30_140_-80_110_160_-55_190_420_0_-130_40_60_190_10_3_25_450_220")
  expect verdict(tab) == "Not accepted"
    and faults(tab)[0] == "Has to be taken apart to reach Midway"
}

test "a design that reaches its poses has each of its strikes listed" {
  tab = open_still("/?design=a_-30_140_-80_60_290_-30_190_420_0_-160_210_-70_70_10_3_25_450_220")
  expect verdict(tab) == "Not accepted" and tab.is_visible("Reaches all three poses, in order")
  expect faults(tab) == ["The footrest strikes the seat", "Link B strikes the floor"]
  expect details(tab)[0].starts_with("It goes 12.8 mm deep")
  expect details(tab)[1] == "It goes 236.0 mm deep, at Tucked."
}

test "an open footrest that slopes is a warning" {
  tab = open_still()
  enter(tab, "Open tilt", "-4")
  expect verdict(tab) == "Accepted, with 2 warnings"
  [pinch, slope] = problems(tab) else panic("there should be two")
  expect pinch.starts_with("Pinch between link A and the footrest The gap closes to 24.3 mm")
  expect slope == "Doesn't finish level The open footrest is tilted -3.8°."
}
