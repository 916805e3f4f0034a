import random
import ./design { Attachment, Design, Pose }
import ./examples
import ./frame { Area, Frame, Obstacle }
import ./geometry { Point }
import ./model { Bars }
import ./study { Study }

pub fn pose(x: Int, y: Int, tilt: Int) -> Pose { Pose { x, y, tilt } }
pub fn hole(along: Int, depth: Int) -> Attachment { Attachment { along, depth } }

pub fn is_at(point: Point, x: F64, y: F64) -> Bool { point.distance_to(Point { x, y }) < 0.01 }

// The review of a design that's known to have a linkage.
pub fn study_of(design: Design) -> Study {
  :built(found) = study.review(design) else panic("the design should be buildable")
  found
}

// The model's own linkage for such a design.
pub fn model_of(design: Design) -> Bars {
  model.build(design) else panic("the model should build it too")
}

// A footrest that stays level on two links of 130 mm, which hang from (-100, 300) and (-203, 300).
// Each pose is a 5-12-13 triangle from the pivots, so its answers can be worked out by hand.
pub fn parallelogram() -> Design {
  Design {
    poses: [pose(-220, 290, 0), pose(-150, 220, 0), pose(20, 290, 0)],
    attachments: [hole(0, 40), hole(-103, 40)],
    seat_height: 600,
  }
}

// Generated numbers lean toward small ones and the ends of ranges, where most designs can't be
// built. So this spreads a seed over designs that a person might draw.
pub fn random_design(seed: Int) -> Design {
  var rng = random.new(seed)
  Design {
    poses: [
      pose(rng.below(300) - 250, rng.below(200) + 100, rng.below(100) - 150),
      pose(rng.below(300) - 100, rng.below(250) + 100, rng.below(100) - 100),
      pose(rng.below(300) + 50, rng.below(250) + 200, rng.below(60) - 30),
    ],
    attachments: [
      hole(rng.below(481) - 240, rng.below(241)),
      hole(rng.below(481) - 240, rng.below(241)),
    ],
    driven: if rng.below(2) == 0 { :a } else { :b },
    step: [1, 5, 10, 25, 100][rng.below(5)],
  }
}

// The same, with any of the shop's settings, and often with poses from all over the sheet.
pub fn wild_design(seed: Int) -> Design {
  var rng = random.new(seed +% 1_000_003), design = random_design(seed)
  if rng.below(3) == 0 {
    for edit it in design.poses {
      it = pose(rng.below(1401) - 600, rng.below(801), rng.below(361) - 180)
    }
  }

  Design {
    ..design,
    step: 1 + rng.below([10, 100, 500][rng.below(3)]),
    tolerance: 1 + rng.below(25),
    finger_gap: 5 + rng.below(46),
    seat_height: 350 + rng.below(251),
    board_length: 120 + rng.below(281),
  }
}

// Designs like a real recliner's, with deep brackets and pivots under the seat. Few of the others
// keep their links away from it.
pub fn recliner_design(seed: Int) -> Design {
  var rng = random.new(seed)
  Design {
    poses: [
      pose(rng.below(60) - 20, rng.below(60) + 140, rng.below(30) - 80),
      pose(rng.below(40) + 100, rng.below(60) + 230, rng.below(20) - 40),
      pose(rng.below(60) + 110, rng.below(80) + 420, 0),
    ],
    attachments: [
      hole(-rng.below(80), rng.below(130) + 110),
      hole(rng.below(50) - 240, rng.below(50) + 190),
    ],
    finger_gap: 50,
  }
}

// Designs that swing over the seat, in or near the chair's back.
pub fn raised_design(seed: Int) -> Design {
  var rng = random.new(seed +% 2_000_003), design = random_design(seed)
  (back, up) = (150 + rng.below(201), 351 - rng.below(50))
  for edit it in design.poses { it = pose(it.x - back, it.y + up, it.tilt) }
  Design { ..design, seat_height: 350 + rng.below(60), finger_gap: 50 }
}

pub fn rail(name: Str, wide: Int, high: Int, x: Int, y: Int) -> Obstacle {
  Obstacle { name, x, y, shape: :rail(wide, high) }
}

pub fn tube(name: Str, across: Int, x: Int, y: Int) -> Obstacle {
  Obstacle { name, x, y, shape: :tube(across) }
}

pub fn area(rear: Int, front: Int, bottom: Int, top: Int) -> Area {
  Area { rear, front, bottom, top }
}

pub fn motor() -> Obstacle { rail("Motor", 100, 60, -170, 100) }

// The starting design, in a frame.
pub fn framed(obstacles: List<Obstacle>, area: Area? = none) -> Design {
  Design { ..examples.starting_design(), frame: Frame { obstacles, area } }
}

// The starting design, with a mounting area and no obstacles.
pub fn mounted(area: Area) -> Design {
  Design { ..examples.starting_design(), frame: Frame { area } }
}

const odd_names: List<Text> = [
  `Côté "A", 2_x&<b>`, "WWWWWWWWWWWWWWWWWWWW", "a.b_c%20+d#e?", "i", "モーター 🙂", "x,=1,-y  z",
  "e\u{301}", "It's </text>",
]

// One to eight obstacles, mostly small ones around the swing, and often an area too.
pub fn random_frame(seed: Int) -> Frame {
  var rng = random.new(seed +% 3_000_017), obstacles = List<Obstacle>()
  first = rng.below(8)
  for i in 0..=rng.below([2, 8][rng.below(2)]) {
    (name, most) = (odd_names[(first + i) % 8], [10, 60, 60, 496][rng.below(4)])
    (x, y, size) = (rng.below(900) - 500, rng.below(600), 5 + rng.below(most))
    obstacles.push(
      if rng.below(2) == 0 {
        tube(name, size, x, y)
      } else {
        rail(name, size, 5 + rng.below(most), x, y)
      }
    )
  }

  if rng.below(2) == 0 { return Frame { obstacles } }
  (rear, bottom) = (rng.below(450) - 600, rng.below(300))
  Frame {
    obstacles,
    area: area(rear, rear + 20 + rng.below(900), bottom, bottom + 20 + rng.below(480)),
  }
}

pub fn in_inches(design: Design) -> Design { Design { ..design, units: :inches } }

pub fn in_random_frame(design: Design, seed: Int) -> Design {
  Design { ..design, frame: random_frame(seed) }
}

// Designs with a very long driven link and a very short bracket, whose footrest can move a long way
// in a hundredth of a degree.
pub fn abrupt_design(seed: Int) -> Design {
  var rng = random.new(seed)
  Design {
    poses: [
      pose(rng.below(9) - 8, rng.below(9) + 185, -65),
      pose(rng.below(9) + 47, rng.below(9) + 165, -70),
      pose(rng.below(9) + 108, rng.below(9) + 446, rng.below(7)),
    ],
    attachments: [
      hole(rng.below(9) - 221, rng.below(9) + 133),
      hole(rng.below(9) - 206, rng.below(9) + 120),
    ],
    driven: :b,
    step: 1,
    tolerance: 10,
  }
}

// Designs whose links nearly line up at Open. Rounding may then put a short lock in the driver's
// way, with the constructed angle on one side of it and the nearest approach on the other.
pub fn borderline_design(seed: Int) -> Design {
  var rng = random.new(seed)
  var design = copy [
    Design {
      poses: [pose(-48, 141, -68), pose(110, 208, -13), pose(212, 420, -11)],
      attachments: [hole(-61, 145), hole(-228, 212)],
      driven: :b,
      step: 320,
    },
    Design {
      poses: [pose(-27, 143, -93), pose(124, 209, -24), pose(181, 438, -4)],
      attachments: [hole(-31, 163), hole(-185, 217)],
      driven: :b,
      step: 20,
    },
    Design {
      poses: [pose(-6, 159, -62), pose(127, 226, -10), pose(171, 402, -9)],
      attachments: [hole(-70, 127), hole(-184, 187)],
      step: 50,
    },
  ][rng.below(3)]

  for edit it in design.poses {
    it = pose(it.x + rng.below(9) - 4, it.y + rng.below(9) - 4, it.tilt)
  }

  // Any of the three poses may be the one by the lock.
  rng.shuffle(edit design.poses)
  Design { ..design, tolerance: 1 + rng.below(25) }
}
