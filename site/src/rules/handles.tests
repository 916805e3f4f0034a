import ./examples { starting_design }
import ./helpers { hole, pose }

test "a handle stops at its limits" {
  far = Point { x: 5000.0, y: -5000.0 }
  expect nudged(starting_design(), :body(:open), far).poses[2] == pose(800, 0, 0)
  expect nudged(starting_design(), :hole(:open, :b), far).attachments[1] == hole(240, 240)
}

test "a tilt goes round past a half turn" {
  expect nudged(starting_design(), :tilt(:tucked), Point { y: -110.0 }).poses[0].tilt == 170
}

test "an attachment point follows the pointer in a tilted pose" {
  moved = dragged(starting_design(), :hole(:tucked, :a), Point {}, Point { x: 30.0, y: -20.0 })
  wanted = starting_design().pin(:a, :tucked) + Point { x: 30.0, y: -20.0 }
  expect moved.pin(:a, :tucked).distance_to(wanted) < 0.71
}

test "a handle that's put back changes nothing" (handle: Handle, x: i16, y: i16) {
  at = Point { x: F64(x), y: F64(y) }
  expect dragged(starting_design(), handle, at, at) == starting_design()
}
