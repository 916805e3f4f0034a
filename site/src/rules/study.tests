import random
import ./design { Pose }
import ./frame { Area, Frame }
import ./helpers {
  area, hole, in_random_frame, is_at, parallelogram, pose, rail, random_design, study_of,
}
import ./pairs { Pair }

// The parallelogram with all its poses lowered. Its pins hang 170 mm up before that, so the links'
// round ends clear the floor by 160 mm.
fn lowered(by: Int) -> Design {
  [first, second, third] = parallelogram().poses
  Design {
    ..parallelogram(),
    poses: [
      Pose { ..first, y: first.y - by },
      Pose { ..second, y: second.y - by },
      Pose { ..third, y: third.y - by },
    ],
  }
}

const link_and_floor = Pair { moving: :link(:a), other: :floor }

fn floor_hazards(design: Design) -> List<Hazard> {
  study_of(design).hazards.filter(hazard => match hazard {
    :strike(pair, _) | :pinch(pair, _, _) => pair == link_and_floor
    :stiff(_) => false
  })
}

test "a link that dips into the floor between two poses refuses the design" {
  // In the second pose the link still clears the floor by 5 mm.
  [:strike(_, spot)] = floor_hazards(lowered(165)) else panic("there should be one strike")
  expect spot.least.is_near(-5.0, 0.01) and (spot.angle - 9000).abs() <= 50
  expect study_of(lowered(165)).route.defect is none and not study_of(lowered(165)).is_accepted()
}

test "so does a footrest whose center line clears the floor, but not its underside" {
  // The footrest's middle swings down to 210 mm before it's lowered. With the holes on its center
  // line, the links' ends stay 10 mm above its underside.
  flush = [hole(0, 0), hole(-103, 0)]
  expect study_of(Design { ..lowered(189), attachments: flush }).is_accepted()

  sunk = study_of(Design { ..lowered(191), attachments: flush })
  [:strike(pair, spot)] = sunk.hazards.filter(it => it.is_strike()) else panic("one strike")
  expect pair == Pair { moving: :footrest, other: :floor } and spot.least.is_near(-1.0, 0.01)
  expect not sunk.is_accepted()
}

test "a link that comes within a finger of the floor pinches, both ways, and is still accepted" {
  [:pinch(_, spot, :both)] = floor_hazards(lowered(140)) else panic("there should be one pinch")
  expect spot.least.is_near(20.0, 0.01) and study_of(lowered(140)).is_accepted()

  // The gap is under 25 mm while the link is within 15.9° of hanging straight down.
  expect (spot.from - 7406).abs() <= 100 and (spot.to - 10_594).abs() <= 100
  expect floor_hazards(Design { ..lowered(140), finger_gap: 19 }).is_empty()
}

fn link_pinches(design: Design) -> Int {
  links = Pair { moving: :link(:a), other: :link(:b) }
  study_of(design).hazards.count(it => it is :pinch(pair, _, _) and pair == links)
}

test "a gap of exactly the finger gap isn't a pinch, however the floats round" {
  // The pins are 45 mm apart, which leaves 25 mm between the links at their nearest.
  design = Design {
    poses: [pose(-205, 284, -134), pose(73, 148, -100), pose(61, 362, -28)],
    attachments: [hole(-49, 132), hole(-92, 145)],
    driven: :b,
  }

  expect study_of(design).linkage.bracket == 45 * 80
  expect link_pinches(design) == 0
  expect link_pinches(Design { ..design, finger_gap: 26 }) == 1
}

test "a strike is judged by the rounded links" {
  // The exact link clears the floor by 2 mm, but a step of 13.5 mm makes it 5 mm longer.
  expect floor_hazards(lowered(158)) is [:pinch(..)]
  expect floor_hazards(Design { ..lowered(158), step: 135 }) is [:strike(..)]
}

test "in inches that's the link to a sixteenth, whatever the drilling step is" {
  // The link of 130 mm just touches the floor, and 5 1/8 in is 0.175 mm longer.
  expect study_of(lowered(160)).is_accepted()
  design = Design { ..lowered(160), units: :inches, step: each(1, 10, 500) }
  expect floor_hazards(design) is [:strike(_, spot)] and spot.least.is_near(-0.175, 0.01)
  expect not study_of(design).is_accepted()
}

test "a footrest that rises into the seat refuses the design" {
  // The footrest's top is 310 mm up in its first pose, and the seat's underside is at 300 mm.
  low_seat = study_of(Design { ..parallelogram(), seat_height: 400 })
  expect not low_seat.is_accepted()
  expect low_seat.hazards.any(
    it => it is :strike(pair, spot) and pair.other == :seat and spot.least.is_near(-10.0, 0.02)
  )
}

test "the cautions are about the pivots, the tuck and the finish" {
  expect study_of(parallelogram()).cautions().is_empty()

  [first, second, third] = parallelogram().poses
  moved = [first, second, third].map(pose => Pose { ..pose, x: pose.x + 150 })
  forward = study_of(Design { ..parallelogram(), poses: [moved[0], moved[1], moved[2]] })
  expect is_at(forward.pivot(:a), 50.0, 300.0)
  expect forward.cautions() is [:pivot_off_panel(:a), :not_tucked(overhang)]
    and overhang.is_near(40.0, 0.02)

  sloped = [Pose { ..first, tilt: 5 }, Pose { ..second, tilt: 5 }, Pose { ..third, tilt: 5 }]
  expect study_of(Design { ..parallelogram(), poses: sloped }).cautions() is [:not_level(tilt)]
    and tilt.is_near(5.0, 0.01)
}

// The parallelogram's pivots are at (-100, 300) and (-203, 300).
test "a pivot may be exactly 10 mm inside an edge of the mounting area, and no less" {
  (edges, outside): (Area, List<Link>) = each(
    (area(-213, -90, 290, 310), []),
    (area(-212, -90, 290, 310), [:b]),
    (area(-213, -91, 290, 310), [:a]),
    (area(-213, -90, 291, 320), [:a, :b]),
    (area(-213, -90, 280, 309), [:a, :b]),
  )

  found = study_of(Design {
    ..parallelogram(),
    driven: each(Link.a, Link.b),
    frame: Frame { area: edges },
  })

  expect Link.all.filter(link => found.pivot_shortfall(link) is not none) == outside
  expect found.is_accepted() == outside.is_empty()
}

test "any design that the page allows can be reviewed" (design: Design) {
  if review(design) is :built(found) { _ = found.cautions() }
}

test "looking twenty times a degree finds no strike or pinch that the review missed" {
  set_time_limit(120s)
  for seed in 0..150 {
    check_densely(random_design(seed))
    if seed < 50 { check_densely(in_random_frame(random_design(seed), seed)) }
  }
}

fn check_densely(design: Design) {
  :built(found) = review(design) else return
  (start, end) = (found.route.start, found.route.end)
  var dense = List<Position>()
  for angle in min(start, end)..=max(start, end) by 5 { dense.push(found.position(angle)) }
  for pair in pairs.all(design) { check_pair(found, dense, pair) }
}

test "a rail's corner that a link's end just brushes is a strike, wherever the samples fall" {
  set_time_limit(120s)

  // Link A's end sweeps a circle of 140 mm about (-100, 300). The rail's top left corner is on it.
  var tried = 0
  for right in 20..120 {
    for down in 60..140 {
      depth = 140.0 - F64(right).hypot(F64(down))
      if not (0.03 < depth < 0.3) { continue }
      frame = Frame { obstacles: [rail("Rail", 6, 6, right - 97, 297 - down)] }
      found = study_of(Design { ..parallelogram(), frame })
      expect found.hazards.any(it => {
        it is :strike(pair, spot) and pair.moving == :link(:a) and spot.least.is_near(-depth, 0.02)
      })

      tried += 1
    }
  }

  expect tried > 20
}

fn check_pair(found: Study, dense: [Position], pair: Pair) {
  gaps = hazards.widths(found.design, found.linkage, dense, pair)
  least = gaps.min() else panic("no gaps")
  strikes = found.hazards.any(it => it is :strike(struck, _) and struck == pair)
  pinches = found.hazards.any(it => it is :pinch(pinched, _, _) and pinched == pair)
  if pair.can_collide() and least < -0.2 { expect strikes }
  if least < 24.8 { expect strikes or pinches }
  if least > 25.2 { expect not strikes and not pinches }
}

test "a parallelogram that's exactly on the limits is judged the same, whatever the floats do" {
  for seed in 0..400 {
    // The footrest slopes by the most that's level, and an odd spacing is a tie on a 2 mm step.
    var rng = random.new(seed)
    (tilt, spacing) = ([-3, 3][rng.below(2)], 61 + 2 * rng.below(40))
    sloped = study_of(Design {
      ..parallelogram(),
      poses: [
        pose(rng.below(30) - 220, 290, tilt),
        pose(-150, 200 + rng.below(30), tilt),
        pose(rng.below(30), 290, tilt),
      ],
      attachments: [hole(0, 40), hole(-spacing, 40)],
      step: 20,
    })

    made = sloped.linkage
    expect made.side_panel == 80 * (spacing + 1) and made.bracket == made.side_panel
    expect made.driver == made.follower
    expect not sloped.cautions().any(it => it is :not_level(_))

    // Pivot A is 10 mm behind the side panel's front, which leaves just enough room for it.
    // Its holes are a whole number of millimeters apart, so rounding doesn't move it.
    ((back, down), size) = ([(3, 4), (4, 3), (5, 12), (12, 5)][rng.below(4)], 5 + rng.below(12))
    edge = study_of(Design {
      ..parallelogram(),
      poses: [pose(-130, 290, 0), pose(-60, 220, 0), pose(110, 290, 0)],
      attachments: [hole(0, 40), hole(-back * size, 40 + down * size)],
    })

    expect is_at(edge.pivot(:a), -10.0, 300.0) and not edge.cautions().has(:pivot_off_panel(:a))
  }
}
