import ./construction
import ./examples { starting_design }
import ./helpers { framed, random_design, tube }
import ./planner

test "a swing goes one way, in short moves, and its links keep their drilled lengths" (seed: Int) {
  design = random_design(seed)
  made = construction.construct(design) catch _ { return }
  planned = planner.plan(design, made) else return
  positions = sample(design, made, planned)
  for i in 1..positions.size {
    (before, now) = (positions[i - 1], positions[i])
    turned = now.angle - before.angle
    expect turned * (planned.end - planned.start) > 0
    expect turned.abs() == 1 or greatest_move(design, before, now) <= 4.0
    expect made.driver_pivot.distance_to(now.driver_pin).is_near(F64(made.driver) / 80.0, 1e-6)
    expect now.driver_pin.distance_to(now.follower_pin).is_near(F64(made.bracket) / 80.0, 1e-6)
    expect made.follower_pivot.distance_to(now.follower_pin)
      .is_near(F64(made.follower) / 80.0, 1e-6)

    // Had the bend flipped, the linkage would have come apart between two positions.
    side = (made.follower_pivot - now.driver_pin).cross(now.follower_pin - now.driver_pin)
    expect (side > 0.0) == (made.bend == :left)
  }
}

test "a swing that's close to an obstacle all the way is thinned four times as much" {
  (open, beside) = (starting_design(), framed([tube("Stop", 20, -51, 332)]))
  made = construction.construct(open)
  planned = planner.plan(open, made) else panic("it should have a route")
  (sparse, dense) = (sample(open, made, planned), sample(beside, made, planned))
  expect dense.size > 3 * sparse.size
  expect thinned(open, made, sparse, 6).map(it => it.angle)
    == sparse.chunks(6).map(it => it[0].angle)
  expect thinned(beside, made, dense, 6).map(it => it.angle)
    == dense.chunks(24).map(it => it[0].angle)
}
