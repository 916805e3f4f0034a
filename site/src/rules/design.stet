// Everything that the designer chooses. Lengths are in whole millimeters, apart from the drilling
// step, and angles are in whole degrees.
import json { Json }
import ./angles { one_degree }
import ./drilling { Pitch, Step, Units }
import ./frame { Frame }
import ./geometry { Placement, Point, is_within }
import ./linkage { Role }

pub table Stage | number: Int | label: Str {
  tucked        | 1           | "Tucked"
  midway        | 2           | "Midway"
  open          | 3           | "Open"
}

pub table Link | letter: Str {
  a            | "A"
  b            | "B"
}

pub fn Link.other(self) -> Link {
  claim result != self

  if self == :a { :b } else { :a }
}

// The values that one of a design's numbers may have.
pub data Limits { least: Int, most: Int }

pub fn Limits.has(self, number: Int) -> Bool { @least <= number <= @most }

pub fn Limits.nearest(self, number: F64) -> Int { number.round().to_int_clamped(@least, @most) }

pub const x_limits = Limits { least: -600, most: 800 }
pub const y_limits = Limits { least: 0, most: 800 }
pub const tilt_limits = Limits { least: -180, most: 180 }
pub const along_limits = Limits { least: -240, most: 240 }
pub const depth_limits = Limits { least: 0, most: 240 }
pub const step_limits = Limits { least: 1, most: drilling.greatest_step }
pub const tolerance_limits = Limits { least: 1, most: 25 }
pub const finger_limits = Limits { least: 5, most: 50 }
pub const seat_limits = Limits { least: 350, most: 600 }
pub const board_limits = Limits { least: 120, most: 400 }

// The middle of the footrest is `x` ahead of the seat's front and `y` above the floor. A tilt of 0
// is level, and at -90 the toe end points straight down.
pub data Pose {
  x: Int where x_limits.has(it),
  y: Int where y_limits.has(it),
  tilt: Int where tilt_limits.has(it),
}

pub fn Pose.placement(self) -> Placement {
  Placement {
    origin: Point { x: F64(@x), y: F64(@y) },
    heading: angles.heading(@tilt * one_degree),
  }
}

// A hole in the footrest's bracket, which is `along` toward the toe end from the footrest's middle,
// and `depth` underneath it.
pub data Attachment { along: Int where along_limits.has(it), depth: Int where depth_limits.has(it) }

pub fn Attachment.point(self) -> Point { Point { x: F64(@along), y: -F64(@depth) } }

pub data Design {
  poses: [Pose; 3],
  attachments: [Attachment; 2],
  driven: Link = :a,  // The link that the handle or the motor turns.
  step: Step = 10,  // This is kept, but not used, while the design is in inches.
  tolerance: Int where tolerance_limits.has(it) = 3,  // How far the footrest may miss a pose.
  finger_gap: Int where finger_limits.has(it) = 25,  // A gap that closes to less than this pinches.
  seat_height: Int where seat_limits.has(it) = 450,
  board_length: Int where board_limits.has(it) = 220,
  frame: Frame = Frame {},
  units: Units = :millimeters,  // Only the hole spacings are in these.
}

pub Design is Json

// What the hole spacings are rounded to.
pub fn Design.pitch(self) -> Pitch {
  match @units {
    :millimeters => @step * drilling.ticks_per_tenth
    :inches => drilling.ticks_per_sixteenth
  }
}

pub fn Design.role(self, link: Link) -> Role {
  if link == @driven { :driver } else { :follower }
}

pub fn Design.pose(self, stage: Stage) -> Pose { @poses[Int(stage)] }
pub fn Design.attachment(self, link: Link) -> Attachment { @attachments[Int(link)] }

// Where a link's attachment point is when the footrest is exactly in a pose.
pub fn Design.pin(self, link: Link, stage: Stage) -> Point {
  claim is_within(result, 1300.0)

  @pose(stage).placement().point(@attachment(link).point())
}

// The middle of the footrest's heel end and of its toe end.
pub fn Design.board_ends(self, footrest: Placement) -> (Point, Point) {
  claim if is_within(footrest.origin, 3e4) and is_within(footrest.heading, 1.001) {
    is_within(result.0 + result.1 - footrest.origin * 2.0, 1e-6)
      and is_within(result.1 - result.0 - footrest.heading * F64(@board_length), 1e-6)
  }

  half = F64(@board_length) / 2.0
  (footrest.point(Point { x: -half }), footrest.point(Point { x: half }))
}
