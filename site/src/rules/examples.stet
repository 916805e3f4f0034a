// Designs to start from. Apart from the first, each shows one way that a footrest goes wrong.
import ./design { Attachment, Design, Pose }

pub fn starting_design() -> Design { recliner((135, 215, -35), (-55, 140), (-205, 200)) }

// The examples all tuck and open to the same places, and differ in how they get there.
fn recliner(midway: (Int, Int, Int), a: (Int, Int), b: (Int, Int)) -> Design {
  Design {
    poses: [
      Pose { x: -30, y: 140, tilt: -80 },
      Pose { x: midway.0, y: midway.1, tilt: midway.2 },
      Pose { x: 190, y: 420, tilt: 0 },
    ],
    attachments: [Attachment { along: a.0, depth: a.1 }, Attachment { along: b.0, depth: b.1 }],
  }
}
