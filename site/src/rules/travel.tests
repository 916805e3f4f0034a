import ./construction
import ./geometry { Point }
import ./helpers { random_design }
import ./linkage { Arm }

fn four_bar(frame: F64, driver: F64, bracket: F64, follower: F64) -> Linkage {
  Linkage.drilled(
    Arm { pivot: Point {}, length: driver, hole: Point { x: -bracket / 2.0 } },
    Arm { pivot: Point { x: frame }, length: follower, hole: Point { x: bracket / 2.0 } },
    :left,
    1,
  ) else panic("the spacings should be drillable")
}

test "a crank turns all the way round" {
  expect Travel.of_linkage(four_bar(100, 30, 90, 80)).range_around(0) == :endless
}

test "a rocker stops where the other two bars pull straight" {
  // The pin is 50 mm from the other pivot when the driver is square to the frame.
  travel = Travel.of_linkage(four_bar(40, 30, 25, 25))
  expect travel.range_around(100) == :between(-9000, 9000)
}

test "a driver that can both fold and straighten the links has two separate ranges" {
  // The pin is 100 mm away at 60°, and 140 mm away at 88.854°.
  travel = Travel.of_linkage(four_bar(100, 100, 20, 120))
  expect travel.range_around(7000) is :between(6000 | 6001, 8885)
  expect travel.range_around(-7000) is :between(-8885, -6000 | -6001)
  expect travel.range_around(7000).find(-7000) is none
}

test "a parallelogram locks at the two instants when it lies flat" {
  expect Travel.of_linkage(four_bar(100, 60, 100, 60)).range_around(9000) == :between(0, 18_000)
}

test "an angle is found in a range that runs past the half turn" {
  expect Range.between(3000, 33_000).find(-9000) == 27_000
  expect Range.between(3000, 33_000).find(-3000) is none
}

// The model knows nothing of cosines. It just tries to put the links together.
fn check_against_assembly(made: Linkage) {
  travel = Travel.of_linkage(made)
  edges = [travel.folded + 1, travel.straight - 1, -travel.folded - 1, 1 - travel.straight]
  for angle in edges {
    if travel.is_free(angle) { expect made.position(angle) is not none }
  }

  for angle in -half_turn..=half_turn by 250 {
    if made.position(angle) is some(position) {
      expect travel.is_free(angle) or made.leverage(position) < 3.0 or is_on_pivot(made, position)
    } else {
      expect not travel.is_free(angle)
    }
  }
}

fn is_on_pivot(made: Linkage, position: linkage.Position) -> Bool {
  position.driver_pin.distance_to(made.follower_pivot) < 0.5
}

test "the links meet at each free angle, and have no leverage left at any other" (seed: Int) {
  check_against_assembly(construction.construct(random_design(seed)) catch _ { return })
}

test "so do kites, rhombuses and other linkages whose lengths tie" {
  lengths = [10.0, 20.0, 30.0, 2000.0]
  check_against_assembly(
    four_bar(lengths[each(0..4)], lengths[each(0..4)], lengths[each(0..4)], lengths[each(0..4)])
  )
}
