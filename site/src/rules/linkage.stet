// A four-bar linkage as the shop would make it. It keeps only the rounded spacings, so a check that
// is given one can't use the exact lengths by mistake.
import ./angles { half_turn, one_degree }
import ./drilling { Pitch, Spacing, is_nearest, millimeters, round_to_pitch }
import ./geometry { Placement, Point, is_heading, is_within, squared_distance }
import ./joint_lemmas
import ./joints { Bend, spans }

// One link of the exact construction. `hole` is its attachment point, in the footrest's own axes.
pub data Arm { pivot: Point, length: F64, hole: Point }
  where is_within(pivot, 4000.0) and 0.0 <= length <= 2000.0 and is_within(hole, 1000.0)

// The designer turns the driver, which carries the footrest, which carries the follower.
// `side_panel` is the spacing of the fixed pivots, and `bracket` is that of the footrest's holes.
// The bend at the follower's pin is set as the linkage is put together, and only a lock can change
// it.
pub type Linkage {
  pub readonly pitch: Pitch,
  pub readonly side_panel: Spacing,
  pub readonly driver: Spacing,
  pub readonly bracket: Spacing,
  pub readonly follower: Spacing,
  pub readonly driver_pivot: Point,
  pub readonly follower_pivot: Point,
  pub readonly bend: Bend,
  panel_heading: Point,  // From the driver's pivot toward the follower's.
  holes: Placement,  // From between the footrest's holes toward the follower's, in its own axes.
}
  claim @side_panel % @pitch == 0 and @driver % @pitch == 0
  claim @bracket % @pitch == 0 and @follower % @pitch == 0
  claim is_within(@driver_pivot, 5100.0) and is_within(@follower_pivot, 5100.0)
  claim spans(@driver_pivot, @follower_pivot, millimeters(@side_panel))
  claim joints.is_ahead(@driver_pivot, @follower_pivot, @panel_heading, millimeters(@side_panel))
  claim is_heading(@panel_heading)
    and is_heading(@holes.heading)
    and is_within(@holes.origin, 4001.0)

// `angle` is the driver's, counterclockwise from where it points at the other fixed pivot.
pub data Position { angle: Int, driver_pin: Point, follower_pin: Point, footrest: Placement }

// The linkage knows its two links by their roles. `Design.role` says which of them is A.
pub type Role = driver | follower

pub fn Role.pick<T: Copy>(self, driver: T, follower: T) -> T {
  if self == :driver { driver } else { follower }
}

pub fn Linkage.length(self, role: Role) -> Spacing { role.pick(@driver, @follower) }
pub fn Linkage.pivot(self, role: Role) -> Point { role.pick(@driver_pivot, @follower_pivot) }
pub fn Position.pin(self, role: Role) -> Point { role.pick(@driver_pin, @follower_pin) }

// Each of the four spacings is the multiple of the pitch that's nearest to its exact length, and
// each pair of holes keeps its midpoint and its line.
pub spec fn Linkage.is_drilled_from(self, driver: Arm, follower: Arm) -> Bool {
  is_nearest(@driver, driver.length, @pitch)
    and is_nearest(@follower, follower.length, @pitch)
    and is_nearest(@side_panel, driver.pivot.distance_to(follower.pivot), @pitch)
    and is_nearest(@bracket, driver.hole.distance_to(follower.hole), @pitch)
    and joints.is_respaced(
      driver.pivot,
      follower.pivot,
      (@driver_pivot, @follower_pivot),
      millimeters(@side_panel),
    )
    and joints.is_respaced(driver.hole, follower.hole, @drilled_holes(), millimeters(@bracket))
}

// The driver's hole in the footrest and the follower's, in the footrest's own axes.
spec fn Linkage.drilled_holes(self) -> (Point, Point) {
  joints.straddle(@holes, millimeters(@bracket))
}

// Rounds all four spacings. There's no linkage if one is too short or too long to make.
pub fn Linkage.drilled(driver: Arm, follower: Arm, bend: Bend, pitch: Pitch) -> Linkage? {
  claim if result is some(made) { made.bend == bend and made.is_drilled_from(driver, follower) }
  claim if result is some(made) {
    made.pitch == pitch
      and made.driver == round_to_pitch(driver.length, pitch)
      and made.follower == round_to_pitch(follower.length, pitch)
      and made.side_panel == round_to_pitch(driver.pivot.distance_to(follower.pivot), pitch)
      and made.bracket == round_to_pitch(driver.hole.distance_to(follower.hole), pitch)
  }

  side_panel = try Spacing.of(round_to_pitch(driver.pivot.distance_to(follower.pivot), pitch))
  bracket = try Spacing.of(round_to_pitch(driver.hole.distance_to(follower.hole), pitch))
  pivots = try joints.line_through(driver.pivot, follower.pivot)
  holes = try joints.line_through(driver.hole, follower.hole)
  (driver_pivot, follower_pivot) = joints.straddle(pivots, millimeters(side_panel))
  proof joint_lemmas.straddle_respaces(
    driver.pivot,
    follower.pivot,
    pivots,
    millimeters(side_panel),
  )
  proof joint_lemmas.straddle_respaces(driver.hole, follower.hole, holes, millimeters(bracket))
  Linkage {
    pitch,
    side_panel,
    driver: try Spacing.of(round_to_pitch(driver.length, pitch)),
    bracket,
    follower: try Spacing.of(round_to_pitch(follower.length, pitch)),
    driver_pivot,
    follower_pivot,
    bend,
    panel_heading: pivots.heading,
    holes,
  }
}

// Each of the three moving bars has its drilled length, the footrest is on its pins, and the links
// haven't gone over to their other bend.
pub spec fn Linkage.holds(self, position: Position) -> Bool {
  spans(@driver_pivot, position.driver_pin, millimeters(@driver))
    and spans(position.driver_pin, position.follower_pin, millimeters(@bracket))
    and spans(@follower_pivot, position.follower_pin, millimeters(@follower))
    and joints.is_hung(
      position.footrest,
      @drilled_holes(),
      position.driver_pin,
      position.follower_pin,
    )
    and @lean(position) >= -1e-5
}

// This is positive if the links have the bend that they were put together with.
pub spec fn Linkage.lean(self, position: Position) -> F64 {
  joints.lean(position.driver_pin, @follower_pivot, position.follower_pin, @bend)
}

// The square of the distance from the driver's pin to the follower's pivot.
pub spec fn Linkage.diagonal_squared(self, angle: Int) -> F64 {
  joints.side_squared(
    millimeters(@side_panel),
    millimeters(@driver),
    angles.cosine(angles.off_zero(angle)),
  )
}

// Where everything is when the driver is at an angle, or none if the links can't meet there.
pub fn Linkage.position(self, angle: Int) -> Position? {
  claim if result is some(position) { @holds(position) and position.angle == angle }
  claim if result is some(position) {
    (squared_distance(position.driver_pin, @follower_pivot) - @diagonal_squared(angle)).abs()
      <= 1e-4
  }

  claim if joints.can_bridge(
    @diagonal_squared(angle),
    millimeters(@bracket),
    millimeters(@follower),
    0.21,
  ) {
    result is some(position) and @lean(position) > 0.0
  }

  claim never panics

  driver_pin =
    joints.link_end(@driver_pivot, @panel_heading, angles.heading(angle), millimeters(@driver))
  proof joint_lemmas.gap_follows_cosine(
    @driver_pivot,
    @follower_pivot,
    @panel_heading,
    millimeters(@side_panel),
    angles.heading(angle),
    millimeters(@driver),
  )
  proof joint_lemmas.bridging_allows_error(
    @diagonal_squared(angle),
    squared_distance(driver_pin, @follower_pivot),
    millimeters(@bracket),
    millimeters(@follower),
  )
  @joined(angle, driver_pin)
}

// The same for an angle that needn't be a whole hundredth. The position has the nearest that is.
pub fn Linkage.position_between(self, angle: F64) -> Position? {
  claim if result is some(position) { @holds(position) }
  claim never panics

  turn = Point.at_degrees(angle / F64(one_degree))
  if not is_heading(turn) { return none }
  driver_pin = joints.link_end(@driver_pivot, @panel_heading, turn, millimeters(@driver))
  @joined(angle.round().to_int_clamped(), driver_pin)
}

fn Linkage.joined(self, angle: Int, driver_pin: Point) -> Position? {
  proved require is_within(driver_pin, 1e4)

  follower_pin = try joints.elbow(
    driver_pin,
    millimeters(@bracket),
    @follower_pivot,
    millimeters(@follower),
    @bend,
  )

  footrest = joints.hang(@holes, millimeters(@bracket), driver_pin, follower_pin)
  Position { angle, driver_pin, follower_pin, footrest }
}

// The angle at which the driver points at a point, from -180° to 180°.
pub fn Linkage.angle_toward(self, point: Point) -> Int {
  panel = Placement { origin: @driver_pivot, heading: @panel_heading }
  (panel.own_point(point).degrees() * F64(one_degree)).round().to_int_clamped(-half_turn, half_turn)
}

// How many degrees the footrest's holes are from lying in line with the follower, which is the
// transmission angle. The driver has the most leverage at 90, and none at 0, where the links lock.
pub fn Linkage.leverage(self, position: Position) -> F64 {
  bracket = position.follower_pin - position.driver_pin
  follower = position.follower_pin - @follower_pivot
  bracket.cross(follower).abs().atan2(bracket.dot(follower).abs()).to_degrees()
}
