// Whether the drilled linkage really gets through the three poses, and if it doesn't, why not.
//
// The construction only promises that the links fit in each pose. They may still lock on the way,
// meet the poses in the wrong order, or fit only once they've been taken apart and bent the other
// way. And rounding moves the footrest a little, so each pose is measured again.
import ./aims { Aims, are_usable }
import ./angles { full_turn }
import ./approach { stop_at }
import ./design { Design, Stage }
import ./linkage { Linkage }
import ./route { Defect, Route, Stop, is_drivable, is_sound }
import ./travel { Range }

// What's true of every route that's planned.
spec fn is_planned(design: Design, linkage: Linkage, route: Route) -> Bool {
  is_drivable(linkage, route)
    and travel.is_whole_range(linkage, route.range)
    and (route.defect is not none or is_sound(design, linkage, route))
}

// A route through the poses, or else one that shows why there's none. There's neither if the
// rounded links can't even be put together near the first pose.
pub fn plan(design: Design, linkage: Linkage) -> Route? {
  claim if result is some(route) { is_planned(design, linkage, route) }
  claim never panics

  constructed = aims.as_constructed(design, linkage)
  find(design, linkage, constructed) else refuse(design, linkage, try constructed)
}

// This is quicker than `plan`, for a caller that needs no reason.
pub fn reaches_poses(design: Design, linkage: Linkage) -> Bool {
  find(design, linkage, aims.as_constructed(design, linkage)) is not none
}

// A route with no defect, if there is one. It's nearly always where the construction has it. But
// where the links almost line up, rounding can move a pose a long way, or put a lock in between.
fn find(design: Design, linkage: Linkage, constructed: Aims?) -> Route? {
  proved require if constructed is some(usual) { are_usable(linkage, usual) }
  claim if result is some(route) { route.defect is none and is_planned(design, linkage, route) }
  claim never panics

  if constructed is some(usual) {
    route = follow(design, linkage, usual)
    if route.defect is none { return route }
  }

  var found = List<Route>()
  for range in travel.all_ranges(linkage) {
    invariant every route in found { route.defect is none and is_planned(design, linkage, route) }

    for other in aims.within_tolerance(design, linkage, range) {
      route = follow(design, linkage, other)
      if route.defect is none { found.push(route) }
    }
  }

  found.min_by(route => route.stops.sum(stop => stop.miss))
}

// The route that a refused design is shown with, whose defect is the reason that's given. That's
// the constructed one, unless the poses' closest passes are needed and give a different reason.
fn refuse(design: Design, linkage: Linkage, constructed: Aims) -> Route {
  proved require are_usable(linkage, constructed)
  claim is_planned(design, linkage, result)
  claim never panics

  usual = follow(design, linkage, constructed)
  if needs_closest_passes(design, linkage, usual)
      and aims.at_closest(design, linkage, usual.range) is some(closest) {
    other = follow(design, linkage, closest)
    if other.defect != usual.defect { return other }
  }

  usual
}

// Whether a defect may come only from having looked for a pose in the wrong place.
fn needs_closest_passes(design: Design, linkage: Linkage, route: Route) -> Bool {
  proved require travel.is_free_range(linkage, route.range)
  claim never panics

  match route.defect {
    none | some(:locks_before(_)) => false
    some(:out_of_order) => true
    some(:misses(stage, _)) => stop_at_lock(design, linkage, route.range, stage) is not none

    // A pose in the other range is nearest at one of this range's locks however far off it is.
    some(:needs_taking_apart(stage)) => {
      stop = stop_at_lock(design, linkage, route.range, stage) else return false
      stop.miss <= F64(design.tolerance)
    }
  }
}

// A pose's closest pass, if that's right on a lock.
fn stop_at_lock(design: Design, linkage: Linkage, range: Range, stage: Stage) -> Stop? {
  proved require travel.is_free_range(linkage, range)
  claim never panics

  angle = try approach.closest_pass(design, linkage, range, stage)
  if range.ends_at(angle) { stop_at(design, linkage, stage, angle) } else { none }
}

// Turns the driver from Tucked, and stops at each pose that it comes to in its turn.
fn follow(design: Design, linkage: Linkage, aimed: Aims) -> Route {
  proved require are_usable(linkage, aimed)
  claim is_planned(design, linkage, result)
  claim never panics

  (range, start) = (aimed.range, aimed.tucked.angle)
  (middle, last) = in_turning_order(range, start, aimed.midway.angle, aimed.open.angle)
  var stops = [stop_at(design, linkage, :tucked, start)].list()
  if aimed.midway.barrier is none { stops.push(stop_at(design, linkage, :midway, middle)) }

  end = if aimed.midway.barrier is not none or aimed.open.barrier is not none {
    furthest_angle(range, start, middle, last)
  } else if start < middle < last or start > middle > last {
    stops.push(stop_at(design, linkage, :open, last))
    last
  } else {
    middle
  }

  Route { start, end, range, stops, defect: first_defect(design, aimed, stops) }
}

// Every defect is named here. A barrier comes before the order, and the order before a miss.
fn first_defect(design: Design, aimed: Aims, stops: [Stop]) -> Defect? {
  claim (result is none)
    == (aimed.tucked.barrier is none
      and aimed.midway.barrier is none
      and aimed.open.barrier is none
      and stops.size >= 3
      and every stop in stops {
        not aimed.range.ends_at(stop.angle) and stop.miss <= F64(design.tolerance)
      })

  for stage in Stage.all {
    match aimed.of(stage).barrier {
      some(:lock) => return :locks_before(stage)
      some(:reassembly) => return :needs_taking_apart(stage)
      none => {}
    }
  }

  if stops.size < 3 { return :out_of_order }
  for stop in stops {
    // A pose that's right up against a lock doesn't count, since the links would jam as they got
    // there.
    if aimed.range.ends_at(stop.angle) { return :locks_before(stop.stage) }
    if not (stop.miss <= F64(design.tolerance)) { return :misses(stop.stage, stop.miss) }
  }

  none
}

// Adds or takes off whole turns, to give the angles as the driver meets them after `start`. A range
// leaves no choice, and a crank is turned whichever way comes to the second pose before the third.
fn in_turning_order(range: Range, start: Int, second: Int, third: Int) -> (Int, Int) {
  claim if range is :endless { (result.1 - start).abs() <= full_turn }
  claim if range is :between(..) and range.has(second) { result == (second, third) }
  claim if max(start.abs(), max(second.abs(), third.abs())) <= 2 * full_turn {
    result.0.abs() <= 3 * full_turn and result.1.abs() <= 3 * full_turn
  }

  if range is :between(..) and range.has(second) { return (second, third) }
  ahead = ((second - start).floor_mod(full_turn), (third - start).floor_mod(full_turn))
  back = if ahead.0 < ahead.1 { start } else { start - full_turn }
  (back + ahead.0, back + ahead.1)
}

// The driver sets off toward `middle` and goes as far as it can, or to `last` if it never locks.
fn furthest_angle(range: Range, start: Int, middle: Int, last: Int) -> Int {
  :between(low, high) = range else return last
  if middle > start { high - 1 } else { low + 1 }
}
