import json
import ./drilling { Units }
import ./examples { starting_design }
import ./helpers { area, framed, in_inches, in_random_frame, motor, mounted, tube, wild_design }

test "a whole frame comes back from a link, and from what's saved, in its units" (
  seed: Int,
  units: Units,
) {
  design = Design { ..in_random_frame(wild_design(seed), seed), units }
  expect decode(encode(design)) == design
  expect json.try_decode<Design>(json.encode(design)) == design

  // No program that passes a link on has a reason to change these.
  expect encode(design).bytes.all(it => it is 'a'..='z' | '0'..='9' | '_' | '-' | '.')
}

test "so does any that the page allows" (design: Design) {
  expect json.try_decode<Design>(json.encode(design)) == design
}

// Links that people have kept depend on this form.
const frame_words = "rail.100.60.-170.100.4d6f746f72_tube.20.-200.320.c3a9_area.-200.-20.250.350"

fn with_checksum(words: Str) -> Text {
  code = "{starting_code}_{words}"
  "f{Int(crc.crc32(0, code)).hex(8)}_{code}"
}

test "a frame's code has its obstacles, and then its area" {
  design = framed([motor(), tube("é", 20, -200, 320)], area: area(-200, -20, 250, 350))
  expect encode(design) == with_checksum(frame_words)
  expect decode(with_checksum("area.0.20.0.20")) == mounted(area(0, 20, 0, 20))
}

test "a code with a frame is turned down if it's cut short, or any character is lost or changed" {
  code = each(with_checksum(frame_words), encode(in_inches(framed([motor()]))))
  for at in 0..code.size {
    expect decode(code[..at]) is none and decode("{code[..at]}{code[at + 1..]}") is none
    for other in ["1", "2", "a", "_"] {
      changed = "{code[..at]}{other}{code[at + 1..]}"
      expect changed == code or decode(changed) is none
    }
  }
}

test "so is one whose checksum is right, if its frame breaks a rule" {
  tubes = List.filled_by(9, i => "tube.20.0.0.6{i + 1}")
  expect decode(with_checksum(tubes[..8].join("_"))) is not none
  for words in [
    tubes.join("_"), "", "tube.4.0.0.61", "rail.5.501.0.0.61", "tube.5.801.0.61", "tube.5.0.-1.61",
    "tube.5.0.0.", "tube.5.0.0.ff", "tube.5.0.0.0a", "tube.5.0.0.{"61".repeat(21)}",
    "tube.5.0.0.61_tube.5.9.9.41", "area.0.19.0.20", "area.0.20.20.0", "area.-601.0.0.20",
    "area.0.20.0.20_area.0.30.0.30", "beam.5.0.0.61",
  ] {
    expect decode(with_checksum(words)) is none
  }
}

test "a code in inches starts with a word for that, and is turned down if it's cut short" {
  (design, code) = (in_inches(starting_design()), "in_{starting_code}")
  expect encode(design) == code and decode(code) == design
  for at in 0..code.size { expect decode(code[..at]) is none }
  expect decode("in_{code}") is none and decode("mm_{starting_code}") is none
}

test "a frame's checksum covers the units" {
  design = framed([motor()])
  expect decode(encode(in_inches(design)).replace("_in_", "_")) is none
  expect decode(encode(design).replace("_a_", "_in_a_")) is none
}
