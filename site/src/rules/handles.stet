// What dragging or nudging a handle does to a design. A handle stops at its limits.
import ./design { Attachment, Design, Link, Pose, Stage }
import ./geometry { Point }

// An attachment point is moved as it's seen in one of the poses.
pub type Handle = body(Stage) | tilt(Stage) | hole(Stage, Link)

pub fn Handle.stage(self) -> Stage {
  match self {
    :body(stage) | :tilt(stage) | :hole(stage, _) => stage
  }
}

// The design after the pointer has taken a handle from one point to another.
pub fn dragged(before: Design, handle: Handle, from: Point, to: Point) -> Design {
  middle = before.pose(handle.stage()).placement().origin
  if handle is :tilt(stage) {
    turned(before, stage, (to - middle).degrees() - (from - middle).degrees())
  } else {
    shifted(before, handle, to - from)
  }
}

// The design after an arrow key. Up and Right both raise the toe of a footrest that's being tilted.
pub fn nudged(before: Design, handle: Handle, by: Point) -> Design {
  if handle is :tilt(stage) {
    turned(before, stage, by.x + by.y)
  } else {
    shifted(before, handle, by)
  }
}

fn shifted(before: Design, handle: Handle, by: Point) -> Design {
  var after = before
  pose = before.pose(handle.stage())
  if handle is :hole(stage, link) {
    own = pose.placement().own_point(before.pin(link, stage) + by)
    after.attachments[Int(link)] = Attachment {
      along: design.along_limits.nearest(own.x),
      depth: design.depth_limits.nearest(-own.y),
    }
  } else {
    after.poses[Int(handle.stage())] = Pose {
      x: design.x_limits.nearest(F64(pose.x) + by.x),
      y: design.y_limits.nearest(F64(pose.y) + by.y),
      tilt: pose.tilt,
    }
  }

  after
}

fn turned(before: Design, stage: Stage, degrees: F64) -> Design {
  var after = before
  tilt = (F64(before.pose(stage).tilt) + degrees + 180.0).floor_mod(360.0) - 180.0
  after.poses[Int(stage)].tilt = design.tilt_limits.nearest(tilt)
  after
}
