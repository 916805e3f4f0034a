// Whether the drilled linkage really gets through the three poses.
//
// The construction only promises that the links fit in each pose. They may still lock on the way,
// meet the poses in the wrong order, or fit only once they've been taken apart and bent the other
// way. And rounding moves the footrest a little, so each pose is measured again.
import ./angles { full_turn }
import ./approach
import ./construction
import ./design { Design, Stage }
import ./linkage { Linkage }
import ./travel { Range }

pub type Defect =
  | locks_before(Stage)
  | needs_taking_apart(Stage)
  | out_of_order
  | misses(Stage, distance: F64)

// Where the driver comes nearest to a pose, and by how many millimeters the footrest misses it.
pub data Stop { stage: Stage, angle: Int, miss: F64 }

// The driver turns from `start` to `end`, and `stops` has the poses that it comes to. If there's a
// defect, the route shows what the linkage does instead, such as running into a lock.
pub data Route { start: Int, end: Int, range: Range, stops: List<Stop>, defect: Defect? }

// How much of the route is behind the driver when it's at an angle, from 0 to 1.
pub fn Route.share_at(self, angle: Int) -> F64 {
  if @start == @end { 0.0 } else { (F64(angle - @start) / F64(@end - @start)).clamp(0.0, 1.0) }
}

// The opposite of `share_at`.
pub fn Route.angle_at(self, share: F64) -> Int {
  (F64(@start) + F64(@end - @start) * share).round()
    .to_int_clamped(min(@start, @end), max(@start, @end))
}

// The stop for a pose, if the driver comes to it between the start and the end.
pub fn Route.stop(self, stage: Stage) -> Stop? {
  @stops.first_where(it => it.stage == stage and min(@start, @end) <= it.angle <= max(@start, @end))
}

// The rule that a design has to meet. With one linkage, and so one bend, the driver turns one way
// through three angles, and has the footrest in each pose in turn. It turns at most once, or it
// could pass the third pose on its way to the second, and it meets no lock, even just past the
// ends.
pub spec fn is_sound(design: Design, linkage: Linkage, route: Route) -> Bool {
  route.stops.size == 3
    and route.stops[0].angle == route.start
    and route.stops[2].angle == route.end
    and (route.start < route.stops[1].angle < route.end
      or route.start > route.stops[1].angle > route.end)
    and (route.end - route.start).abs() <= full_turn
    and is_in_pose(design, linkage, :tucked, route.stops[0])
    and is_in_pose(design, linkage, :midway, route.stops[1])
    and is_in_pose(design, linkage, :open, route.stops[2])
    and every angle: Int {
      if min(route.start, route.end) - 1 <= angle <= max(route.start, route.end) + 1 {
        travel.moves_freely(linkage, angle)
      }
    }
}

// Both ends of the footrest are within the stop's miss of the pose, and that's within the
// tolerance.
spec fn is_in_pose(design: Design, linkage: Linkage, stage: Stage, stop: Stop) -> Bool {
  position = linkage.position(stop.angle) else return false
  (heel, toe) = design.board_ends(position.footrest)
  (wanted_heel, wanted_toe) = design.board_ends(design.poses[stage.number - 1].placement())
  stop.stage == stage
    and heel.distance_to(wanted_heel) <= stop.miss
    and toe.distance_to(wanted_toe) <= stop.miss
    and stop.miss <= F64(design.tolerance)
}

// With or without a defect, a route stays in its range, all through which the links move freely.
pub spec fn is_drivable(linkage: Linkage, route: Route) -> Bool {
  route.range.has(route.start)
    and route.range.has(route.end)
    and route.start.abs() <= 3 * full_turn
    and route.end.abs() <= 3 * full_turn
    and travel.is_free_range(linkage, route.range)
}

// What's true of every route that's planned.
spec fn is_planned(design: Design, linkage: Linkage, route: Route) -> Bool {
  is_drivable(linkage, route)
    and travel.is_whole_range(linkage, route.range)
    and (route.defect is not none or is_sound(design, linkage, route))
}

// There's no route if the rounded links can't even be put together near the first pose.
pub fn plan(design: Design, linkage: Linkage) -> Route? {
  claim if result is some(route) { is_planned(design, linkage, route) }
  claim never panics

  sound(design, linkage) else reconsidered(design, linkage, try as_constructed(design, linkage))
}

// A route with no defect, if there is one. It's nearly always where the construction has it. But
// where the links almost line up, rounding can move a pose a long way, or put a lock in between.
pub fn sound(design: Design, linkage: Linkage) -> Route? {
  claim if result is some(route) { route.defect is none and is_planned(design, linkage, route) }
  claim never panics

  if as_constructed(design, linkage) is some(route) and route.defect is none { return route }
  var found = List<Route>()
  for range in travel.all_ranges(linkage) {
    invariant every route in found { route.defect is none and is_planned(design, linkage, route) }

    found.append(all_sound(design, linkage, range))
  }

  found.min_by(route => route.stops.sum(stop => stop.miss))
}

// Tries every approach to each pose that's within the tolerance.
fn all_sound(design: Design, linkage: Linkage, range: Range) -> List<Route> {
  proved require travel.is_free_range(linkage, range), travel.is_whole_range(linkage, range)
  claim every route in result { route.defect is none and is_planned(design, linkage, route) }
  claim never panics

  tolerance = F64(design.tolerance)
  thirds = approach.closest_angles(design, linkage, range, :open, tolerance)

  // That's where most designs fail, and the advice tries over a thousand.
  if thirds.is_empty() { return [] }
  seconds = approach.closest_angles(design, linkage, range, :midway, tolerance)
  var found = List<Route>()
  for start in approach.closest_angles(design, linkage, range, :tucked, tolerance) {
    for second in seconds {
      for third in thirds {
        route = through(design, linkage, range, start, (second, none), (third, none))
        if route.defect is none { found.push(route) }
      }
    }
  }

  found
}

// Looks for each pose near the angle that the construction gives it.
fn as_constructed(design: Design, linkage: Linkage) -> Route? {
  claim if result is some(route) { is_planned(design, linkage, route) }
  claim never panics

  assembled = try approach.free_angle(design, linkage, :tucked)
  range = travel.range_of(linkage, assembled)
  start = approach.nearest_angle(design, linkage, range, :tucked, assembled)
  through(
    design,
    linkage,
    range,
    start,
    aim(design, linkage, range, :midway),
    aim(design, linkage, range, :open),
  )
}

// A route whose defect is put right, if the poses' nearest approaches show that it isn't the cause.
fn reconsidered(design: Design, linkage: Linkage, route: Route) -> Route {
  proved require is_planned(design, linkage, route)
  claim is_planned(design, linkage, result)
  claim never panics

  range = route.range
  if not is_in_doubt(design, linkage, route) { return route }
  start = approach.nearest_in_range(design, linkage, range, :tucked) else return route
  second = approach.nearest_in_range(design, linkage, range, :midway) else return route
  third = approach.nearest_in_range(design, linkage, range, :open) else return route
  again = through(
    design,
    linkage,
    range,
    start,
    (second, lock_at(range, :midway, second)),
    (third, lock_at(range, :open, third)),
  )

  if range.ends_at(start) {
    return Route { ..again, defect: lock_at(range, :tucked, start) }
  }

  if again.defect == route.defect { route } else { again }
}

// An order is always in doubt, and a pose that isn't reached is if it's nearest right on a lock.
fn is_in_doubt(design: Design, linkage: Linkage, route: Route) -> Bool {
  proved require travel.is_free_range(linkage, route.range)
  claim never panics

  if route.defect == some(:out_of_order) { return true }
  some(:misses(stage, _) | :needs_taking_apart(stage)) = route.defect else return false
  nearest = approach.nearest_in_range(design, linkage, route.range, stage) else return false

  // A pose in the other range is nearest at one of this range's locks however far off it is.
  route.range.ends_at(nearest)
    and (route.defect is some(:misses(..))
      or stop_at(design, linkage, stage, nearest).miss <= F64(design.tolerance))
}

fn lock_at(range: Range, stage: Stage, angle: Int) -> Defect? {
  if range.ends_at(angle) { :locks_before(stage) } else { none }
}

// The route from `start`, given each later pose's angle and whatever keeps the linkage from it.
fn through(
  design: Design,
  linkage: Linkage,
  range: Range,
  start: Int,
  second: (Int, Defect?),
  third: (Int, Defect?),
) -> Route {
  proved require travel.is_free_range(linkage, range), travel.is_whole_range(linkage, range)
  proved require range.has(start), start.abs() <= 2 * full_turn
  proved require is_aim(range, second), is_aim(range, third)
  claim is_planned(design, linkage, result)
  claim never panics

  (middle, end) = in_turning_order(range, start, second.0, third.0)
  var stops = [stop_at(design, linkage, :tucked, start)].list()
  if second.1 is some(defect) { return stranded(range, stops, middle, end, defect) }
  stops.push(stop_at(design, linkage, :midway, middle))
  if third.1 is some(defect) { return stranded(range, stops, middle, end, defect) }
  if not (start < middle < end or start > middle > end) {
    return Route { start, end: middle, range, stops, defect: some(:out_of_order) }
  }

  stops.push(stop_at(design, linkage, :open, end))
  Route { start, end, range, stops, defect: first_shortfall(design, range, stops) }
}

spec fn is_aim(range: Range, aimed: (Int, Defect?)) -> Bool {
  aimed.0.abs() <= 2 * full_turn and (aimed.1 is not none or range.has(aimed.0))
}

// The driver's angle for a later pose, and what keeps the linkage from getting there, if anything.
fn aim(design: Design, linkage: Linkage, range: Range, stage: Stage) -> (Int, Defect?) {
  proved require travel.is_free_range(linkage, range)
  claim is_aim(range, result)
  claim never panics

  constructed = approach.constructed_angle(design, linkage, stage)
  free = approach.free_angle(design, linkage, stage) else return (constructed, blocked(stage))

  // A driver with two ranges can't get from one to the other, unless only a lock lies between them.
  (folded_slack, straight_slack) = travel.slack(linkage)
  found = range.find(free)
    else return (constructed, blocked(stage, is_apart: folded_slack < 0 and straight_slack < 0))

  angle = approach.nearest_angle(design, linkage, range, stage, found)
  is_reached = stop_at(design, linkage, stage, angle).miss <= F64(design.tolerance)
  if is_reached or construction.bend_in(design, stage, linkage.follower_pivot) == linkage.bend {
    return (angle, none)
  }

  // The pose has the other bend. The two bends meet at a lock, and a crank never comes to one.
  (angle, blocked(stage, is_apart: folded_slack > 0 and straight_slack > 0))
}

fn blocked(stage: Stage, is_apart: Bool = false) -> Defect {
  if is_apart { :needs_taking_apart(stage) } else { :locks_before(stage) }
}

// Adds or takes off whole turns, to give the angles as the driver meets them after `start`. A range
// leaves no choice, and a crank is turned whichever way comes to the second pose before the third.
fn in_turning_order(range: Range, start: Int, second: Int, third: Int) -> (Int, Int) {
  claim if range is :endless { (result.1 - start).abs() <= full_turn }
  claim if range is :between(..) and range.has(second) { result == (second, third) }
  claim if max(start.abs(), max(second.abs(), third.abs())) <= 2 * full_turn {
    result.0.abs() <= 3 * full_turn and result.1.abs() <= 3 * full_turn
  }

  if range is :between(..) and range.has(second) { return (second, third) }
  ahead = ((second - start).floor_mod(full_turn), (third - start).floor_mod(full_turn))
  back = if ahead.0 < ahead.1 { start } else { start - full_turn }
  (back + ahead.0, back + ahead.1)
}

// The driver sets off toward `middle` and goes as far as it can, or to `end` if it never locks.
fn stranded(range: Range, take stops: List<Stop>, middle: Int, end: Int, defect: Defect) -> Route {
  start = stops[0].angle
  last = match range {
    :endless => end
    :between(low, high) => if middle > start { high - 1 } else { low + 1 }
  }

  Route { start, end: last, range, stops, defect }
}

fn stop_at(design: Design, linkage: Linkage, stage: Stage, angle: Int) -> Stop {
  proved require travel.moves_freely(linkage, angle)
  claim never panics
  claim result.stage == stage and result.angle == angle
  claim if result.miss <= F64(design.tolerance) { is_in_pose(design, linkage, stage, result) }

  miss = approach.miss_at(design, linkage, stage, angle) else panic("links meet at a free angle")
  Stop { stage, angle, miss }
}

// A pose that's right up against a lock doesn't count, since the links would jam as they got there.
fn first_shortfall(design: Design, range: Range, stops: [Stop]) -> Defect? {
  claim (result is none) == every stop in stops {
    not range.ends_at(stop.angle) and stop.miss <= F64(design.tolerance)
  }

  for stop in stops {
    if range.ends_at(stop.angle) { return :locks_before(stop.stage) }
    if not (stop.miss <= F64(design.tolerance)) { return :misses(stop.stage, stop.miss) }
  }

  none
}
