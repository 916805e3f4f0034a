// A design as a short code for a link: the driven link's name, and then each of its numbers.
// A design in inches has a word for that before them, where cutting the code short can't lose it.
//
// A design that has a frame goes on with a word for each obstacle, and one for the area. Its code
// starts with a checksum, since one that was cut short could otherwise pass for a smaller frame.
import codec
import crc
import ./design { Design, Link, Stage, x_limits, y_limits }
import ./examples
import ./frame { Area, Frame, Length, Obstacle, Shape }
import ./settings { Setting }

const inches_word = "in"

// Links that people have kept depend on this order.
fn coded_settings() -> List<Setting> {
  var all = List<Setting>()
  for stage in Stage.all { all.extend([:x(stage), :y(stage), :tilt(stage)]) }
  for link in Link.all { all.extend([:along(link), :depth(link)]) }
  all + [:step, :tolerance, :finger_gap, :seat_height, :board_length]
}

pub fn encode(design: Design) -> Text {
  var code = "{design.driven.name}_" + coded_settings().map(it => "{it.read(design)}").join("_")
  if design.units == :inches { code = "{inches_word}_{code}" }
  if design.frame == Frame {} { return code }
  for obstacle in design.frame.obstacles { code.add("_{obstacle_word(obstacle)}") }
  if design.frame.area is some(area) {
    code.add("_area.{area.rear}.{area.front}.{area.bottom}.{area.top}")
  }

  "f{Int(crc.crc32(0, code)).hex(8)}_{code}"
}

fn obstacle_word(obstacle: Obstacle) -> Text {
  shape = match obstacle.shape {
    :rail(wide, high) => "rail.{wide}.{high}"
    :tube(across) => "tube.{across}"
  }

  "{shape}.{obstacle.x}.{obstacle.y}.{codec.hex(obstacle.name)}"
}

pub fn decode(code: Str) -> Design? {
  words = code.split('_').list()
  if not code.starts_with("f") { return read_settings(words) }
  frame_start = coded_settings().size + if words.get(1) == inches_word { 3 } else { 2 }
  if words.size <= frame_start { return none }
  plain = try read_settings(words[1..frame_start])
  design = Design { ..plain, frame: try read_frame(words[frame_start..]) }

  // This compares the checksums.
  if encode(design) == code { design } else { none }
}

fn read_settings(words: [Str]) -> Design? {
  if words.first() != inches_word { return read_numbers(words) }
  Design { ..try read_numbers(words[1..]), units: :inches }
}

fn read_numbers(words: [Str]) -> Design? {
  wanted = coded_settings()
  if words.size != wanted.size + 1 { return none }
  var design = Design { ..examples.starting_design(), driven: try Link.from_name(words[0]) }
  for i, setting in wanted {
    design = try setting.changed(design, try words[i + 1].to_int())
  }

  design
}

fn read_frame(words: [Str]) -> Frame? {
  var obstacles = List<Obstacle>(), area: Area? = none
  for word in words {
    match word.split('.').list() {
      ["rail", wide, high, x, y, name] => {
        shape = Shape.rail(try read_length(wide), try read_length(high))
        obstacles.push(try read_obstacle(shape, x, y, name))
      }
      ["tube", across, x, y, name] =>
        obstacles.push(try read_obstacle(:tube(try read_length(across)), x, y, name))
      ["area", rear, front, bottom, top] => area = try Area.between(
        try rear.to_int(),
        try front.to_int(),
        try bottom.to_int(),
        try top.to_int(),
      )
      else => return none
    }
  }

  Frame { area }.with_obstacles(obstacles)
}

fn read_length(word: Str) -> Length? { Length.of(try word.to_int()) }

fn read_obstacle(shape: Shape, forward: Str, height: Str, hex_name: Str) -> Obstacle? {
  (x, y, bytes) = (try forward.to_int(), try height.to_int(), try codec.from_hex(hex_name))
  name = try bytes.utf8()
  if not (x_limits.has(x) and y_limits.has(y) and frame.is_name(name)) { return none }
  Obstacle { name, x, y, shape }
}

const starting_code = "a_-30_140_-80_135_215_-35_190_420_0_-55_140_-205_200_10_3_25_450_220"

expect encode(examples.starting_design()) == starting_code
expect decode("") is none
expect decode(starting_code + "_1") is none
expect decode(starting_code.replace("_450_", "_9000_")) is none
expect decode(starting_code.replace("a_", "c_")) is none

test "a code reads back as the design that it was made from" (design: Design) {
  expect decode(encode(design)) == design
}
