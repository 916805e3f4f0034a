// A design as a short code for a link: the driven link's name, and then each of its numbers.
import ./design { Design, Link, Stage }
import ./examples
import ./settings { Setting }

// Links that people have kept depend on this order.
fn coded_settings() -> List<Setting> {
  var all = List<Setting>()
  for stage in Stage.all { all.extend([:x(stage), :y(stage), :tilt(stage)]) }
  for link in Link.all { all.extend([:along(link), :depth(link)]) }
  all + [:step, :tolerance, :finger_gap, :seat_height, :board_length]
}

pub fn encode(design: Design) -> Text {
  "{design.driven.name}_" + coded_settings().map(it => "{it.read(design)}").join("_")
}

pub fn decode(code: Str) -> Design? {
  (words, wanted) = (code.split('_').list(), coded_settings())
  if words.size != wanted.size + 1 { return none }
  var design = Design { ..examples.starting_design(), driven: try Link.from_name(words[0]) }
  for i, setting in wanted {
    design = try setting.changed(design, try words[i + 1].to_int())
  }

  design
}

const starting_code = "a_-30_140_-80_135_215_-35_190_420_0_-55_140_-205_200_10_3_25_450_220"

expect encode(examples.starting_design()) == starting_code
expect decode("") is none
expect decode(starting_code + "_1") is none
expect decode(starting_code.replace("_450_", "_9000_")) is none
expect decode(starting_code.replace("a_", "c_")) is none

test "a code reads back as the design that it was made from" (design: Design) {
  expect decode(encode(design)) == design
}
