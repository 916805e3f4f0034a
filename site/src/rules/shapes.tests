import ./construction
import ./helpers { hole, is_at, parallelogram, pose }
import ./swing

fn capsule(x: F64, y: F64, to_x: F64, to_y: F64, radius: F64) -> Capsule {
  Capsule { from: Point { x, y }, to: Point { x: to_x, y: to_y }, radius }
}

test "a gap is measured between surfaces, and marked halfway across" {
  found = capsule(0, 0, 100, 0, 20).gap_to(capsule(30, 50, 60, 200, 10))
  expect found.width == 20.0 and is_at(found.at, 30.0, 30.0)
  expect capsule(0, 0, 100, 0, 20).gap_to(capsule(130, 40, 200, 40, 10)).width == 20.0
}

test "bars that cross overlap where they cross" {
  found = capsule(0, 0, 100, 0, 20).gap_to(capsule(20, -50, 40, 50, 10))
  expect found.width == -30.0 and is_at(found.at, 30.0, 0.0)
}

test "a gap agrees with trying many points along both bars" (ends: [i8; 8]) {
  [a, b, c, d, e, f, g, h] = ends.map(it => F64(it)) else return
  if (a, b) == (c, d) or (e, f) == (g, h) { return }
  (first, second) = (capsule(a, b, c, d, 3), capsule(e, f, g, h, 4))
  var least = F64.infinity()
  for i in 0..=100 {
    for j in 0..=100 {
      on_first = first.from + (first.to - first.from) * (F64(i) / 100.0)
      on_second = second.from + (second.to - second.from) * (F64(j) / 100.0)
      least = min(least, on_first.distance_to(on_second) - 7.0)
    }
  }

  expect least - 3.7 <= first.gap_to(second).width <= least + 1e-9
}

test "every gap of the hanging parallelogram" {
  design = Design { ..parallelogram(), driven: each(Link.a, Link.b) }
  made = construction.construct(design)
  hanging = swing.position_at(made, made.angle_toward(made.driver_pivot - Point { y: 1.0 }))
  widths = pairs(design).map(pair => gap(design, made, hanging, pair).width.round_to(2))

  // The pins are 170 mm up, the footrest's middle 210 mm, the pivots 300 mm, and the seat's
  // underside 500 mm. Link B passes 13 mm behind the center of the footrest's round heel. The
  // bracket's rim is 10 mm over the footrest's center line.
  expect widths[..10] == [190.0, 270.0, 160.0, 160.0, 190.0, 190.0, -30.0, -17.0, 83.0, 280.0]

  // The back's lower end is centered on (-460, 580). Nearest to it are the heel at (-190, 210), the
  // pivots at (-100, 300) and (-203, 300), and the bracket's edge from (-203, 170) to (-144, 210).
  expect widths[10..] == [368.04, 376.07, 300.06, 403.58]
}

test "the bracket keeps its outline, even with one pin right under the other or on a corner" {
  attachments = each([hole(-90, 60), hole(-90, 170)], [hole(-44, 0), hole(44, 0)])
  poses = [pose(-220, 290, 0), pose(-150, 220, -10), pose(20, 290, 0)]
  design = Design { ..parallelogram(), poses, attachments, driven: each(Link.a, Link.b) }
  made = construction.construct(design)
  for angle in 0..36_000 by 100 {
    position = made.position(angle) else continue
    corners = bracket(design, position.footrest, position.driver_pin, position.follower_pin)
    expect position.footrest.own_point(corners[0]).y
      .is_near(-F64(max(attachments[0].depth, attachments[1].depth)), 1e-6)
    expect bracket_gap(design, position, seat(design)).width.is_finite()
  }
}
