// What dragging or nudging a handle does to a design. A handle stops at its limits.
import ./design { Attachment, Design, Limits, Link, Stage, x_limits, y_limits }
import ./frame { Area }
import ./geometry { Point }

// An attachment point is moved as it's seen in one of the poses.
pub type Handle = body(Stage) | tilt(Stage) | hole(Stage, Link) | obstacle(Size) | area

pub fn Handle.stage(self) -> Stage? {
  match self {
    :body(stage) | :tilt(stage) | :hole(stage, _) => stage
    :obstacle(_) | :area => none
  }
}

// The design after the pointer has taken a handle from one point to another.
pub fn dragged(before: Design, handle: Handle, from: Point, to: Point) -> Design {
  if handle is :tilt(stage) {
    middle = before.pose(stage).placement().origin
    turned(before, stage, (to - middle).degrees() - (from - middle).degrees())
  } else {
    shifted(before, handle, to - from)
  }
}

// The design after an arrow key. Up and Right both raise the toe of a footrest that's being tilted.
pub fn nudged(before: Design, handle: Handle, by: Point) -> Design {
  if handle is :tilt(stage) {
    turned(before, stage, by.x + by.y)
  } else {
    shifted(before, handle, by)
  }
}

fn shifted(before: Design, handle: Handle, by: Point) -> Design {
  var after = before
  match handle {
    :hole(stage, link) => {
      own = before.pose(stage).placement().own_point(before.pin(link, stage) + by)
      after.attachments[Int(link)] = Attachment {
        along: design.along_limits.nearest(own.x),
        depth: design.depth_limits.nearest(-own.y),
      }
    }
    :body(stage) | :tilt(stage) => {
      edit pose = after.poses[Int(stage)]
      (pose.x, pose.y) = shifted_place(pose.x, pose.y, by)
    }
    :obstacle(at) => if edit after.frame.obstacles.get(at) is some(obstacle) {
      (obstacle.x, obstacle.y) = shifted_place(obstacle.x, obstacle.y, by)
    }
    :area => after.frame.area = before.frame.area.map(area => shifted_area(area, by))
  }

  after
}

fn shifted_place(x: Int, y: Int, by: Point) -> (Int, Int) {
  (x_limits.nearest(F64(x) + by.x), y_limits.nearest(F64(y) + by.y))
}

// The area keeps its size, and stops when either edge gets to a limit.
fn shifted_area(area: Area, by: Point) -> Area {
  Area { rear, front, bottom, top } = area
  x = Limits { least: x_limits.least - rear, most: x_limits.most - front }.nearest(by.x)
  y = Limits { least: y_limits.least - bottom, most: y_limits.most - top }.nearest(by.y)
  Area { rear: rear + x, front: front + x, bottom: bottom + y, top: top + y }
}

fn turned(before: Design, stage: Stage, degrees: F64) -> Design {
  var after = before
  tilt = (F64(before.pose(stage).tilt) + degrees + 180.0).floor_mod(360.0) - 180.0
  after.poses[Int(stage)].tilt = design.tilt_limits.nearest(tilt)
  after
}
