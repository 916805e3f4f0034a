import ./construction
import ./geometry { Point }
import ./helpers { random_design }
import ./linkage { Arm }

fn four_bar(panel: F64, driver: F64, bracket: F64, follower: F64) -> Linkage {
  Linkage.drilled(
    Arm { pivot: Point {}, length: driver, hole: Point { x: -bracket / 2.0 } },
    Arm { pivot: Point { x: panel }, length: follower, hole: Point { x: bracket / 2.0 } },
    :left,
    drilling.ticks_per_tenth,
  ) else panic("the spacings should be drillable")
}

test "a crank turns all the way round" {
  expect Travel.of_linkage(four_bar(100, 30, 90, 80)).range_around(0) == :endless
}

test "a rocker stops just before the other two bars pull straight" {
  // They'd be straight at 90°, with the pin 50 mm from the other pivot. At 3° of leverage it's
  // 50 cos 1.5° away, which the law of cosines puts at 89.959°.
  travel = Travel.of_linkage(four_bar(40, 30, 25, 25))
  expect travel.range_around(100) is :between(_, 8996)
}

test "a driver that can both fold and straighten the links has two separate ranges" {
  // The corner at the follower's pin is 3° when the driver is at 60.022°, and 177° at 88.835°.
  travel = Travel.of_linkage(four_bar(100, 100, 20, 120))
  expect travel.range_around(7000) == :between(6002, 8884)
  expect travel.range_around(-7000) == :between(-8884, -6002)
  expect travel.range_around(7000).find(-7000) is none
}

test "a parallelogram locks as it comes to lie flat" {
  expect Travel.of_linkage(four_bar(100, 60, 100, 60)).range_around(9000) == :between(300, 17_700)
}

test "an angle is found in a range that runs past the half turn" {
  expect Range.between(3000, 33_000).find(-9000) == 27_000
  expect Range.between(3000, 33_000).find(-3000) is none
}

// The model knows nothing of cosines. It just tries to put the links together.
fn check_against_assembly(made: Linkage) {
  travel = Travel.of_linkage(made)
  edges = [travel.folded + 1, travel.straight - 1, -travel.folded - 1, 1 - travel.straight]
  for angle in edges { check_angle(made, travel, angle) }
  for angle in -half_turn..=half_turn by 250 { check_angle(made, travel, angle) }
}

fn check_angle(made: Linkage, travel: Travel, angle: Int) {
  leverage = made.position(angle).map(it => made.leverage(it)) else 0.0
  if travel.is_free(angle) {
    expect leverage > 3.0
  } else if angle.abs() != travel.folded and angle.abs() != travel.straight {
    // A lock's own angle was rounded, so it may fall on either side.
    expect leverage < 3.0
  }
}

test "the links meet at each free angle, and have no leverage left at any other" (seed: Int) {
  check_against_assembly(construction.construct(random_design(seed)) catch _ { return })
}

test "so do kites, rhombuses and other linkages whose lengths tie" {
  lengths = [10.0, 20.0, 30.0, 2000.0]
  check_against_assembly(
    four_bar(lengths[each(0..4)], lengths[each(0..4)], lengths[each(0..4)], lengths[each(0..4)])
  )
}
