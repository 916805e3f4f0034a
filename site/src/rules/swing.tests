import ./construction
import ./helpers { random_design }
import ./planner

test "a swing goes one way, in short moves, and its links keep their drilled lengths" (seed: Int) {
  design = random_design(seed)
  made = construction.construct(design) catch _ { return }
  planned = planner.plan(design, made) else return
  positions = sample(design, made, planned)
  for i in 1..positions.size {
    (before, now) = (positions[i - 1], positions[i])
    turned = now.angle - before.angle
    expect turned * (planned.end - planned.start) > 0
    expect turned.abs() == 1 or greatest_move(design, before, now) <= 4.0
    expect made.driver_pivot.distance_to(now.driver_pin).is_near(F64(made.driver) / 80.0, 1e-6)
    expect now.driver_pin.distance_to(now.follower_pin).is_near(F64(made.bracket) / 80.0, 1e-6)
    expect made.follower_pivot.distance_to(now.follower_pin)
      .is_near(F64(made.follower) / 80.0, 1e-6)

    // Had the bend flipped, the linkage would have come apart between two positions.
    side = (made.follower_pivot - now.driver_pin).cross(now.follower_pin - now.driver_pin)
    expect (side > 0.0) == (made.bend == :left)
  }
}
