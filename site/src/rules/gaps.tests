import ./construction
import ./design { Link }
import ./geometry { Point }
import ./helpers { hole, parallelogram, pose }
import ./swing

test "every gap of the hanging parallelogram" {
  design = Design { ..parallelogram(), driven: each(Link.a, Link.b) }
  made = construction.construct(design)
  hanging = swing.position_at(made, made.angle_toward(made.driver_pivot - Point { y: 1.0 }))
  widths = pairs.all(design).map(pair => between(design, made, hanging, pair).width.round_to(2))

  // The pins are 170 mm up, the footrest's middle 210 mm, the pivots 300 mm, and the seat's
  // underside 500 mm. Link B passes 13 mm behind the center of the footrest's round heel. The
  // bracket's rim is 10 mm over the footrest's center line.
  expect widths[..10] == [190.0, 270.0, 160.0, 160.0, 190.0, 190.0, -30.0, -17.0, 83.0, 280.0]

  // The back's lower end is centered on (-460, 580). Nearest to it are the heel at (-190, 210), the
  // pivots at (-100, 300) and (-203, 300), and the bracket's edge from (-203, 170) to (-144, 210).
  expect widths[10..] == [368.04, 376.07, 300.06, 403.58]
}

test "the bracket keeps its outline, even with one pin right under the other or on a corner" {
  attachments = each([hole(-90, 60), hole(-90, 170)], [hole(-44, 0), hole(44, 0)])
  poses = [pose(-220, 290, 0), pose(-150, 220, -10), pose(20, 290, 0)]
  design = Design { ..parallelogram(), poses, attachments, driven: each(Link.a, Link.b) }
  made = construction.construct(design)
  for angle in 0..36_000 by 100 {
    position = made.position(angle) else continue
    corners =
      shapes.bracket(design, position.footrest, position.driver_pin, position.follower_pin).corners
    expect position.footrest.own_point(corners[0]).y
      .is_near(-F64(max(attachments[0].depth, attachments[1].depth)), 1e-6)
    expect between(design, made, position, Pair { moving: :bracket, other: :seat }).width
      .is_finite()
  }
}
