// Whether the drilled linkage really gets through the three poses.
//
// The construction only promises that the links fit in each pose. They may still lock on the way,
// meet the poses in the wrong order, or fit only once they've been taken apart and bent the other
// way. And rounding moves the footrest a little, so each pose is measured again.
import ./angles { full_turn }
import ./approach
import ./construction
import ./design { Design, Stage }
import ./linkage { Linkage }
import ./travel { Range }

pub type Defect =
  | locks_before(Stage)
  | needs_taking_apart(Stage)
  | out_of_order
  | misses(Stage, distance: F64)

// Where the driver comes nearest to a pose, and by how many millimeters the footrest misses it.
pub data Stop { stage: Stage, angle: Int, miss: F64 }

// The driver turns from `start` to `end`, and `stops` has the poses that it comes to. If there's a
// defect, the route shows what the linkage does instead, such as running into a lock.
pub data Route { start: Int, end: Int, range: Range, stops: List<Stop>, defect: Defect? }

// How much of the route is behind the driver when it's at an angle, from 0 to 1.
pub fn Route.share_at(self, angle: Int) -> F64 {
  if @start == @end { 0.0 } else { (F64(angle - @start) / F64(@end - @start)).clamp(0.0, 1.0) }
}

// The opposite of `share_at`.
pub fn Route.angle_at(self, share: F64) -> Int {
  (F64(@start) + F64(@end - @start) * share).round()
    .to_int_clamped(min(@start, @end), max(@start, @end))
}

// The stop for a pose, if the driver comes to it between the start and the end.
pub fn Route.stop(self, stage: Stage) -> Stop? {
  @stops.first_where(it => it.stage == stage and min(@start, @end) <= it.angle <= max(@start, @end))
}

// The rule that a design has to meet. With one linkage, and so one bend, the driver turns one way
// through three angles, and has the footrest in each pose in turn. It turns at most once, or it
// could pass the third pose on its way to the second, and it meets no lock, even just past the
// ends.
pub spec fn is_sound(design: Design, linkage: Linkage, route: Route) -> Bool {
  route.stops.size == 3
    and route.stops[0].angle == route.start
    and route.stops[2].angle == route.end
    and (route.start < route.stops[1].angle < route.end
      or route.start > route.stops[1].angle > route.end)
    and (route.end - route.start).abs() <= full_turn
    and is_in_pose(design, linkage, :tucked, route.stops[0])
    and is_in_pose(design, linkage, :midway, route.stops[1])
    and is_in_pose(design, linkage, :open, route.stops[2])
    and every angle: Int {
      if min(route.start, route.end) - 1 <= angle <= max(route.start, route.end) + 1 {
        travel.moves_freely(linkage, angle)
      }
    }
}

// Both ends of the footrest are within the stop's miss of the pose, and that's within the
// tolerance.
spec fn is_in_pose(design: Design, linkage: Linkage, stage: Stage, stop: Stop) -> Bool {
  position = linkage.position(stop.angle) else return false
  (heel, toe) = design.board_ends(position.footrest)
  (wanted_heel, wanted_toe) = design.board_ends(design.poses[stage.number - 1].placement())
  stop.stage == stage
    and heel.distance_to(wanted_heel) <= stop.miss
    and toe.distance_to(wanted_toe) <= stop.miss
    and stop.miss <= F64(design.tolerance)
}

// With or without a defect, a route stays in its range, all through which the links move freely.
pub spec fn is_drivable(linkage: Linkage, route: Route) -> Bool {
  route.range.has(route.start)
    and route.range.has(route.end)
    and route.start.abs() <= 3 * full_turn
    and route.end.abs() <= 3 * full_turn
    and travel.is_free_range(linkage, route.range)
}

// There's no route if the rounded links can't even be put together near the first pose.
pub fn plan(design: Design, linkage: Linkage) -> Route? {
  claim if result is some(route) and route.defect is none { is_sound(design, linkage, route) }
  claim if result is some(route) { is_drivable(linkage, route) }
  claim if result is some(route) { travel.is_whole_range(linkage, route.range) }
  claim never panics

  assembled = try approach.free_angle(design, linkage, :tucked)
  range = travel.range_of(linkage, assembled)
  start = approach.nearest_angle(design, linkage, range, :tucked, assembled)
  (second, second_defect) = aim(design, linkage, range, :midway)
  (third, third_defect) = aim(design, linkage, range, :open)
  (middle, end) = in_turning_order(range, start, second, third)

  var stops = [stop_at(design, linkage, :tucked, start)].list()
  if second_defect is some(defect) { return stranded(range, stops, middle, end, defect) }
  stops.push(stop_at(design, linkage, :midway, middle))
  if third_defect is some(defect) { return stranded(range, stops, middle, end, defect) }
  if not (start < middle < end or start > middle > end) {
    return Route { start, end: middle, range, stops, defect: some(:out_of_order) }
  }

  stops.push(stop_at(design, linkage, :open, end))
  Route { start, end, range, stops, defect: first_shortfall(design, range, stops) }
}

// The driver's angle for a later pose, and what keeps the linkage from getting there, if anything.
fn aim(design: Design, linkage: Linkage, range: Range, stage: Stage) -> (Int, Defect?) {
  proved require travel.is_free_range(linkage, range)
  claim if result.1 is none { range.has(result.0) }
  claim result.0.abs() <= 2 * full_turn
  claim never panics

  constructed = approach.constructed_angle(design, linkage, stage)
  free = approach.free_angle(design, linkage, stage) else return (constructed, blocked(stage))

  // A driver with two ranges can't get from one to the other, unless only a lock lies between them.
  (folded_slack, straight_slack) = travel.slack(linkage)
  found = range.find(free)
    else return (constructed, blocked(stage, is_apart: folded_slack < 0 and straight_slack < 0))

  angle = approach.nearest_angle(design, linkage, range, stage, found)
  is_reached = stop_at(design, linkage, stage, angle).miss <= F64(design.tolerance)
  if is_reached or construction.bend_in(design, stage, linkage.follower_pivot) == linkage.bend {
    return (angle, none)
  }

  // The pose has the other bend. The two bends meet at a lock, and a crank never comes to one.
  (angle, blocked(stage, is_apart: folded_slack > 0 and straight_slack > 0))
}

fn blocked(stage: Stage, is_apart: Bool = false) -> Defect {
  if is_apart { :needs_taking_apart(stage) } else { :locks_before(stage) }
}

// Adds or takes off whole turns, to give the angles as the driver meets them after `start`. A range
// leaves no choice, and a crank is turned whichever way comes to the second pose before the third.
fn in_turning_order(range: Range, start: Int, second: Int, third: Int) -> (Int, Int) {
  claim if range is :endless { (result.1 - start).abs() <= full_turn }
  claim if range is :between(..) and range.has(second) { result == (second, third) }
  claim if max(start.abs(), max(second.abs(), third.abs())) <= 2 * full_turn {
    result.0.abs() <= 3 * full_turn and result.1.abs() <= 3 * full_turn
  }

  if range is :between(..) and range.has(second) { return (second, third) }
  ahead = ((second - start).floor_mod(full_turn), (third - start).floor_mod(full_turn))
  back = if ahead.0 < ahead.1 { start } else { start - full_turn }
  (back + ahead.0, back + ahead.1)
}

// The driver sets off toward `middle` and goes as far as it can, or to `end` if it never locks.
fn stranded(range: Range, take stops: List<Stop>, middle: Int, end: Int, defect: Defect) -> Route {
  start = stops[0].angle
  last = match range {
    :endless => end
    :between(low, high) => if middle > start { high - 1 } else { low + 1 }
  }

  Route { start, end: last, range, stops, defect }
}

fn stop_at(design: Design, linkage: Linkage, stage: Stage, angle: Int) -> Stop {
  proved require travel.moves_freely(linkage, angle)
  claim never panics
  claim result.stage == stage and result.angle == angle
  claim if result.miss <= F64(design.tolerance) { is_in_pose(design, linkage, stage, result) }

  miss = approach.miss_at(design, linkage, stage, angle) else panic("links meet at a free angle")
  Stop { stage, angle, miss }
}

// A pose that's right up against a lock doesn't count, since the links would jam as they got there.
fn first_shortfall(design: Design, range: Range, stops: [Stop]) -> Defect? {
  claim (result is none) == every stop in stops {
    not range.ends_at(stop.angle) and stop.miss <= F64(design.tolerance)
  }

  for stop in stops {
    if range.ends_at(stop.angle) { return :locks_before(stop.stage) }
    if not (stop.miss <= F64(design.tolerance)) { return :misses(stop.stage, stop.miss) }
  }

  none
}
