// Designs to start from. Apart from the first, each shows one way that a footrest goes wrong.
import ./design { Attachment, Design, Pose }

pub table Example | label: Str {
  clean           | "A clean swing"
  pinch           | "Pinches a finger"
  strike          | "Strikes the floor"
  lock            | "Locks on the way"
  apart           | "Has to be taken apart"
  order           | "Meets the poses out of order"
  coarse          | "Spoiled by a coarse drilling step"
}

pub fn Example.design(self) -> Design {
  match self {
    :clean => starting_design()
    :pinch => recliner((110, 190, -35), (-55, 140), (-205, 200))
    :strike => recliner((120, 130, -65), (-140, 200), (-130, 60))
    :lock => recliner((130, 250, -65), (-120, 30), (-170, 200))
    :apart => recliner((130, 190, -35), (-40, 210), (-190, 100))
    :order => recliner((120, 160, -40), (-200, 170), (-170, 170))
    :coarse => Design { ..starting_design(), step: 160 }
  }
}

pub fn starting_design() -> Design { recliner((135, 215, -35), (-55, 140), (-205, 200)) }

// The examples all tuck and open to the same places, and differ in how they get there.
fn recliner(midway: (Int, Int, Int), a: (Int, Int), b: (Int, Int)) -> Design {
  Design {
    poses: [
      Pose { x: -30, y: 140, tilt: -80 },
      Pose { x: midway.0, y: midway.1, tilt: midway.2 },
      Pose { x: 190, y: 420, tilt: 0 },
    ],
    attachments: [Attachment { along: a.0, depth: a.1 }, Attachment { along: b.0, depth: b.1 }],
  }
}
