import ./construction
import ./geometry { Point }
import ./helpers { hole, parallelogram, pose, random_design }
import ./joints { Bend }
import ./linkage { Arm }
import ./drilling

fn route_of(design: Design) -> Route {
  plan(design, construction.construct(design)) else panic("the links should go together")
}

test "a parallelogram passes through its poses at the angles of its triangles" {
  route = route_of(parallelogram())
  expect route.defect is none

  // The arctangent of 5/12 is 22.62°.
  expect route.stops.map(it => it.angle) == [2262, 6738, 15_738]
  expect route.stops.all(it => it.miss < 0.02)
}

test "a linkage that meets the third pose before the second is refused" {
  [first, second, third] = parallelogram().poses
  expect route_of(Design { ..parallelogram(), poses: [first, third, second] }).defect
    == some(:out_of_order)
}

test "so is one that would have to turn back after the second" {
  [first, second, third] = parallelogram().poses
  expect route_of(Design { ..parallelogram(), poses: [second, first, third] }).defect
    == some(:out_of_order)
}

test "a pose that rounding moves by more than the tolerance is missed" {
  // The links are rounded from 130 mm to 120 mm, so the footrest falls about 10 mm short.
  coarse = Design { ..parallelogram(), step: 400, tolerance: 9 }
  expect route_of(coarse).defect is some(:misses(:tucked, distance))
    and distance.is_near(10.0, 0.02)
  expect route_of(Design { ..coarse, tolerance: 11 }).defect is none
}

// A design whose poses are read off a known linkage, at some of its driver's angles and bends.
fn design_from(lengths: [F64; 4], places: [(Int, Bend); 3]) -> Design {
  [panel, driver, bracket, follower] = lengths
  poses = places.map(((degrees, bend)) => {
    made = Linkage.drilled(
      Arm { pivot: Point { y: 400.0 }, length: driver, hole: Point {} },
      Arm { pivot: Point { x: panel, y: 400.0 }, length: follower, hole: Point { x: bracket } },
      bend,
      drilling.ticks_per_tenth,
    ) else panic("the spacings should be drillable")

    at = (made.position(degrees * 100) else panic("the links should meet")).footrest
    pose(whole(at.origin.x), whole(at.origin.y), whole(at.heading.degrees()))
  })

  Design {
    poses: [poses[0], poses[1], poses[2]],
    attachments: [hole(0, 0), hole(whole(bracket), 0)],
  }
}

fn whole(number: F64) -> Int { number.round().to_int_clamped() }

const crank = [250.0, 80.0, 220.0, 200.0]
const rocker = [200.0, 150.0, 130.0, 120.0]

test "a crank is turned whichever way meets the poses in order" {
  forward = route_of(design_from(crank, [(100, :left), (200, :left), (330, :left)]))
  expect forward.defect is none and forward.range == :endless
  expect (forward.end - forward.start - 23_000).abs() < 300

  backward = route_of(design_from(crank, [(100, :left), (330, :left), (200, :left)]))
  expect backward.defect is none and (backward.end - backward.start + 26_000).abs() < 300
}

test "a crank with a pose on the other bend would have to be taken apart" {
  expect route_of(design_from(crank, [(20, :left), (120, :right), (240, :left)])).defect
    == some(:needs_taking_apart(:midway))
  expect route_of(design_from(crank, [(20, :left), (120, :left), (240, :right)])).defect
    == some(:needs_taking_apart(:open))
}

test "so would a rocker with a pose in its other range" {
  two_ranges = [200.0, 200.0, 80.0, 240.0]
  expect route_of(design_from(two_ranges, [(55, :left), (95, :left), (-75, :left)])).defect
    == some(:needs_taking_apart(:open))
}

test "a rocker with a pose on the other bend runs into its lock" {
  route = route_of(design_from(rocker, [(-60, :left), (20, :left), (70, :right)]))
  expect route.defect == some(:locks_before(:open))
  expect route.range is :between(_, high) and route.end == high - 1
  expect route.stops.map(it => it.stage) == [Stage.tucked, Stage.midway]
}

test "links that lie flat for just an instant count as a lock, and needn't come apart" {
  expect route_of(random_design(297)).defect == some(:locks_before(:open))
}

test "a pose that's right on a lock isn't reached" {
  expect route_of(random_design(21)).defect == some(:locks_before(:open))
}

// The model turns the driver a little at a time, until the links won't meet or have no leverage
// left. It returns whether the footrest came near each pose in turn.
fn model_reaches(design: Design, made: Linkage, start: Int, way: Int, tolerance: F64) -> Bool {
  var reached = 0, turned = 0
  while turned < full_turn {
    position = made.position(start + way * turned) else return false
    if made.leverage(position) < 3.0 { return false }
    turned += if made.leverage(position) < 10.0 { 1 } else { 5 }
    wanted = design.poses[reached].placement()
    half = F64(design.board_length) / 2.0
    is_there = [Point { x: -half }, Point { x: half }].all(
      end => position.footrest.point(end).distance_to(wanted.point(end)) <= tolerance
    )

    if is_there { reached += 1 }
    if reached == 3 { return true }
  }

  false
}

fn has_little_leverage(made: Linkage, angle: Int) -> Bool {
  [angle - 2, angle + 2].any(
    near => (made.position(near).map(it => made.leverage(it)) else 0.0) < 3.0
  )
}

test "the verdict agrees with turning the driver by hand" {
  set_time_limit(120s)
  var sound = 0, unsound = 0
  for seed in 0..1500 {
    design = random_design(seed)
    made = construction.construct(design) catch _ { continue }
    route = plan(design, made) else continue
    tolerance = F64(design.tolerance)

    // The model's steps are coarser than the planner's, so it gets a little slack either way.
    if route.defect is none {
      way = if route.end > route.start { 1 } else { -1 }
      expect model_reaches(design, made, route.start, way, tolerance + 1.0)
      sound += 1
    } else if route.stops.any(it => route.range.ends_at(it.angle)) {
      // The footrest may be near enough here, but the pose is refused for being on a lock.
      expect route.stops.any(it => has_little_leverage(made, it.angle))
    } else {
      expect not model_reaches(design, made, route.start, 1, tolerance - 0.5)
      expect not model_reaches(design, made, route.start, -1, tolerance - 0.5)
      unsound += 1
    }
  }

  expect sound > 200 and unsound > 200
}
