// The driver's way through the three poses, and the rule that it has to meet.
import ./angles { full_turn, is_between }
import ./design { Design, Stage }
import ./linkage { Linkage }
import ./travel { Range }

pub type Defect =
  | locks_before(Stage)
  | needs_taking_apart(Stage)
  | out_of_order
  | misses(Stage, distance: F64)

// Where the driver comes nearest to a pose, and by how many millimeters the footrest misses it.
pub data Stop { stage: Stage, angle: Int, miss: F64 }

// The driver turns from `start` to `end`, and `stops` has the poses that it comes to. If there's a
// defect, the route shows what the linkage does instead, such as running into a lock.
pub data Route { start: Int, end: Int, range: Range, stops: List<Stop>, defect: Defect? }

// How much of the route is behind the driver when it's at an angle, from 0 to 1.
pub fn Route.share_at(self, angle: Int) -> F64 {
  if @start == @end { 0.0 } else { (F64(angle - @start) / F64(@end - @start)).clamp(0.0, 1.0) }
}

// The opposite of `share_at`.
pub fn Route.angle_at(self, share: F64) -> Int {
  (F64(@start) + F64(@end - @start) * share).round()
    .to_int_clamped(min(@start, @end), max(@start, @end))
}

// The stop for a pose, if the driver comes to it between the start and the end.
pub fn Route.stop(self, stage: Stage) -> Stop? {
  @stops.first_where(it => it.stage == stage and is_between(it.angle, @start, @end))
}

// The rule that a design has to meet. With one linkage, and so one bend, the driver turns one way
// through three angles, and has the footrest in each pose in turn. It turns at most once, or it
// could pass the third pose on its way to the second, and it meets no lock, even just past the
// ends.
pub spec fn is_sound(design: Design, linkage: Linkage, route: Route) -> Bool {
  route.stops.size == 3
    and route.stops[0].angle == route.start
    and route.stops[2].angle == route.end
    and (route.start < route.stops[1].angle < route.end
      or route.start > route.stops[1].angle > route.end)
    and (route.end - route.start).abs() <= full_turn
    and is_in_pose(design, linkage, :tucked, route.stops[0])
    and is_in_pose(design, linkage, :midway, route.stops[1])
    and is_in_pose(design, linkage, :open, route.stops[2])
    and every angle: Int {
      if min(route.start, route.end) - 1 <= angle <= max(route.start, route.end) + 1 {
        travel.moves_freely(linkage, angle)
      }
    }
}

// Both ends of the footrest are within the stop's miss of the pose, and that's within the
// tolerance.
pub spec fn is_in_pose(design: Design, linkage: Linkage, stage: Stage, stop: Stop) -> Bool {
  position = linkage.position(stop.angle) else return false
  (heel, toe) = design.board_ends(position.footrest)
  (wanted_heel, wanted_toe) = design.board_ends(design.poses[stage.number - 1].placement())
  stop.stage == stage
    and heel.distance_to(wanted_heel) <= stop.miss
    and toe.distance_to(wanted_toe) <= stop.miss
    and stop.miss <= F64(design.tolerance)
}

// With or without a defect, a route stays in its range, all through which the links move freely.
pub spec fn is_drivable(linkage: Linkage, route: Route) -> Bool {
  route.range.has(route.start)
    and route.range.has(route.end)
    and route.start.abs() <= 3 * full_turn
    and route.end.abs() <= 3 * full_turn
    and travel.is_free_range(linkage, route.range)
}
