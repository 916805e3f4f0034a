import ./helpers { hole, is_at, parallelogram, pose, random_design, wild_design }

fn spacings(made: Linkage) -> List<F64> {
  [made.side_panel, made.driver, made.bracket, made.follower].map(drilling.millimeters)
}

test "the pivots are the centers of the circles through the attachment points" {
  made = construct(parallelogram())
  expect is_at(made.driver_pivot, -100.0, 300.0) and is_at(made.follower_pivot, -203.0, 300.0)
  expect spacings(made) == [103.0, 130.0, 103.0, 130.0]
}

test "a coarse step rounds every spacing, and moves both pivots equally" {
  made = construct(Design { ..parallelogram(), step: 200 })
  expect (made.side_panel, made.bracket) == (100 * 80, 100 * 80)
  expect is_at(made.driver_pivot, -101.5, 300.0) and is_at(made.follower_pivot, -201.5, 300.0)

  coarser = construct(Design { ..parallelogram(), step: 320 })
  expect spacings(coarser) == [96.0, 128.0, 96.0, 128.0]
}

test "the motion follows the rounded links, and not the exact ones" {
  made = construct(Design { ..parallelogram(), step: 320 })
  hanging = made.position(9000) else panic("the links should meet")
  expect is_at(hanging.driver_pin, -103.5, 172.0) and is_at(hanging.follower_pin, -199.5, 172.0)
  expect is_at(hanging.footrest.origin, -100.0, 212.0) and is_at(hanging.footrest.heading, 1.0, 0.0)
  expect made.leverage(hanging).is_near(90.0, 1e-6)
}

test "each design that can't be built says why" {
  level = parallelogram()
  in_line = [pose(0, 100, 0), pose(50, 150, 0), pose(200, 300, 0)]
  repeated = [pose(0, 100, -90), pose(0, 100, -90), pose(200, 300, 0)]
  hinged = [pose(0, 300, -90), pose(0, 300, -45), pose(0, 300, 0)]
  tiny = [pose(0, 300, 0), pose(5, 295, 0), pose(10, 300, 0)]
  expect construct(Design { ..level, poses: in_line }) fails Snag.no_pivot(:a)
  expect construct(Design { ..level, poses: repeated, driven: :b }) fails Snag.no_pivot(:b)
  expect construct(Design { ..level, poses: hinged }) fails Snag.close_pivots
  expect construct(Design { ..level, poses: tiny }) fails Snag.short_link(:a)
  expect construct(Design {
    ..level,
    attachments: [hole(0, 40), hole(9, 40)],
  }) fails Snag.close_holes
}

test "an exact link reaches its attachment point in all three poses" (seed: Int, link: Link) {
  design = random_design(seed)
  arm = exact_arm(design, link) else return
  for stage in Stage.all {
    expect arm.pivot.distance_to(design.pin(link, stage)).is_near(arm.length, 1e-6)
  }
}

test "the footrest's holes stay on the pins" (seed: Int, angle: i16) {
  design = Design { ..random_design(seed), step: 1 }
  made = construct(design) catch _ { return }
  position = made.position(angle) else return
  footrest = position.footrest
  driver_hole = footrest.point(design.attachment(design.driven).point())
  follower_hole = footrest.point(design.attachment(design.driven.other()).point())

  // Each hole moves by half of a rounding, which is at most half of a step.
  expect driver_hole.distance_to(position.driver_pin) < 0.026
  expect follower_hole.distance_to(position.follower_pin) < 0.026
}

test "at any step, each hole moves along their line by half of the rounding" (seed: Int) {
  design = wild_design(seed)
  made = construct(design) catch _ { return }
  first = design.attachment(design.driven).point()
  second = design.attachment(design.driven.other()).point()
  shift = (second - first) * (1.0 - F64(made.bracket) / 80.0 / first.distance_to(second)) / 2.0
  expect shift.length() <= F64(design.step) / 40.0 + 1e-9
  for angle in -18_000..18_000 by 700 {
    position = made.position(angle) else continue
    expect position.footrest.point(first + shift).distance_to(position.driver_pin) < 1e-6
    expect position.footrest.point(second - shift).distance_to(position.follower_pin) < 1e-6
    expect position.footrest.heading.length().is_near(1.0, 1e-9)
  }
}

test "equal spacings stay equal when they're halfway between two steps" {
  // The footrest keeps its tilt, so the pivots are as far apart as the holes, which is 115 mm.
  made = construct(Design {
    poses: [pose(-210, 290, 3), pose(-150, 206, 3), pose(20, 290, 3)],
    attachments: [hole(0, 40), hole(-115, 40)],
    step: 20,
  })

  expect (made.bracket, made.side_panel) == (116 * 80, 116 * 80)
}
