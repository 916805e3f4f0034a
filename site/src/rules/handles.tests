import ./examples { starting_design }
import ./helpers { area, framed, hole, motor, pose, rail }

test "a handle stops at its limits" {
  far = Point { x: 5000.0, y: -5000.0 }
  expect nudged(starting_design(), :body(:open), far).poses[2] == pose(800, 0, 0)
  expect nudged(starting_design(), :hole(:open, :b), far).attachments[1] == hole(240, 240)
}

test "a tilt goes round past a half turn" {
  expect nudged(starting_design(), :tilt(:tucked), Point { y: -110.0 }).poses[0].tilt == 170
}

test "an attachment point follows the pointer in a tilted pose" {
  moved = dragged(starting_design(), :hole(:tucked, :a), Point {}, Point { x: 30.0, y: -20.0 })
  wanted = starting_design().pin(:a, :tucked) + Point { x: 30.0, y: -20.0 }
  expect moved.pin(:a, :tucked).distance_to(wanted) < 0.71
}

test "a handle that's put back changes nothing" (handle: Handle, x: i16, y: i16) {
  at = Point { x: F64(x), y: F64(y) }
  expect dragged(starting_design(), handle, at, at) == starting_design()
}

test "an obstacle stops at a pose's limits, and the area does so without changing its size" {
  before = framed([rail("Other", 5, 5, 0, 0), motor()], area: area(-200, -20, 250, 350))
  (by, x, y, edges) = each(
    (Point { x: 5000.0, y: -5000.0 }, 800, 0, area(620, 800, 0, 100)),
    (Point { x: -5000.0, y: 5000.0 }, -600, 800, area(-600, -420, 700, 800)),
  )

  expect nudged(before, :obstacle(1), by)
    == framed([before.frame.obstacles[0], rail("Motor", 100, 60, x, y)], area: before.frame.area)
  expect nudged(before, :area, by) == framed(before.frame.obstacles, area: edges)
}
