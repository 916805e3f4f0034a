// A design's numbers, one at a time, as they're typed into a field or read from a link.
import ./design { Design, Limits, Link, Stage }
import ./entries { Precision }

pub type Setting =
  | x(Stage)
  | y(Stage)
  | tilt(Stage)
  | along(Link)
  | depth(Link)
  | step  // In tenths of a millimeter.
  | tolerance
  | finger_gap
  | seat_height
  | board_length

pub fn Setting.limits(self) -> Limits {
  match self {
    :x(_) => design.x_limits
    :y(_) => design.y_limits
    :tilt(_) => design.tilt_limits
    :along(_) => design.along_limits
    :depth(_) => design.depth_limits
    :step => design.step_limits
    :tolerance => design.tolerance_limits
    :finger_gap => design.finger_limits
    :seat_height => design.seat_limits
    :board_length => design.board_limits
  }
}

pub fn Setting.precision(self) -> Precision {
  if self == :step { :tenths } else { :whole }
}

pub fn Setting.read(self, from: Design) -> Int {
  match self {
    :x(stage) => from.pose(stage).x
    :y(stage) => from.pose(stage).y
    :tilt(stage) => from.pose(stage).tilt
    :along(link) => from.attachment(link).along
    :depth(link) => from.attachment(link).depth
    :step => from.step
    :tolerance => from.tolerance
    :finger_gap => from.finger_gap
    :seat_height => from.seat_height
    :board_length => from.board_length
  }
}

// The design with this one number changed, unless that's outside its limits.
pub fn Setting.changed(self, before: Design, number: Int) -> Design? {
  claim (result is none) == not @limits().has(number)
  claim if result is some(after) { after.frame == before.frame and after.units == before.units }
  claim if result is some(after) {
    every setting: Setting {
      setting.read(after) == if setting == self { number } else { setting.read(before) }
    }
  }

  if not @limits().has(number) { return none }
  var after = before
  match self {
    :x(stage) => after.poses[Int(stage)].x = number
    :y(stage) => after.poses[Int(stage)].y = number
    :tilt(stage) => after.poses[Int(stage)].tilt = number
    :along(link) => after.attachments[Int(link)].along = number
    :depth(link) => after.attachments[Int(link)].depth = number
    :step => after.step = number
    :tolerance => after.tolerance = number
    :finger_gap => after.finger_gap = number
    :seat_height => after.seat_height = number
    :board_length => after.board_length = number
  }

  after
}
