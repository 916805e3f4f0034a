// A second opinion on a design, worked out from README.md's rules alone. It reads the design's
// numbers and calls none of the program's code, so that one slip can't change both. Where the
// program has vectors and formulas for the locks, this has angles, and tries them in turn.
import math { pi, tau }
import ./design { Attachment, Design, Pose }
import ./frame { Obstacle }

pub data Place { x: F64, y: F64 }

pub fn distance(a: Place, b: Place) -> F64 { (a.x - b.x).hypot(a.y - b.y) }

pub fn direction(from: Place, to: Place) -> F64 { (to.y - from.y).atan2(to.x - from.x) }

pub fn walk(from: Place, radians: F64, length: F64) -> Place {
  Place { x: from.x + length * radians.cos(), y: from.y + length * radians.sin() }
}

fn middle(a: Place, b: Place) -> Place { Place { x: (a.x + b.x) / 2.0, y: (a.y + b.y) / 2.0 } }

// The corner of a triangle that's between two of its sides. It's NaN if they make no triangle.
fn corner(side: F64, other_side: F64, opposite: F64) -> F64 {
  ((side * side + other_side * other_side - opposite * opposite) / (2.0 * side * other_side)).acos()
}

// The footrest's middle, and its tilt in radians.
pub data Board { middle: Place, tilt: F64 }

fn board_in(pose: Pose) -> Board {
  Board { middle: Place { x: F64(pose.x), y: F64(pose.y) }, tilt: F64(pose.tilt) * pi / 180.0 }
}

fn Board.hole(self, at: Attachment) -> Place {
  walk(walk(@middle, @tilt, F64(at.along)), @tilt - pi / 2.0, F64(at.depth))
}

// The center of a circle is as far from the middle of a chord as the angle opposite it says.
fn pivot_for(design: Design, at: Attachment) -> Place {
  [a, b, c] = [0, 1, 2].map(i => board_in(design.poses[i]).hole(at)) else panic("three poses")
  opposite = direction(c, b) - direction(c, a)
  walk(middle(a, b), direction(a, b) + pi / 2.0, distance(a, b) / 2.0 / opposite.tan())
}

// The drilled linkage. Its spacings are in millimeters. It can be put together on two sides, 1 and
// -1, and has the one that the Tucked pose has.
pub data Bars {
  design: Design,
  driver_pivot: Place,
  follower_pivot: Place,
  side_panel: F64,
  driver: F64,
  bracket: F64,
  follower: F64,
  side: F64,
}

// The driven link's attachment point, and then the other's.
fn holes_of(design: Design) -> (Attachment, Attachment) {
  [a, b] = design.attachments
  if design.driven == :a { (a, b) } else { (b, a) }
}

// There's none if a link is over 2 m as it's constructed, or a spacing can't be drilled.
pub fn build(design: Design) -> Bars? {
  (first, second) = holes_of(design)
  (pivot, other_pivot) = (pivot_for(design, first), pivot_for(design, second))
  tucked = board_in(design.poses[0])
  exact = [
    distance(pivot, other_pivot),
    distance(pivot, tucked.hole(first)),
    F64(first.along - second.along).hypot(F64(first.depth - second.depth)),
    distance(other_pivot, tucked.hole(second)),
  ]

  step = F64(design.step)
  spacings = exact.map(length => match design.units {
    :millimeters => ((length + 1e-8) * 10.0 / step + 0.5).floor() * step / 10.0
    :inches => ((length + 1e-8) / 25.4 * 16.0 + 0.5).floor() * 254.0 / 160.0
  })

  if not (max(exact[1], exact[3]) <= 2000.0 and spacings.all(it => 10.0 <= it <= 2000.0)) {
    return none
  }

  (between, line) = (middle(pivot, other_pivot), direction(pivot, other_pivot))
  (pin, other_pin) = (tucked.hole(first), tucked.hole(second))
  Bars {
    design,
    driver_pivot: walk(between, line, -spacings[0] / 2.0),
    follower_pivot: walk(between, line, spacings[0] / 2.0),
    side_panel: spacings[0],
    driver: spacings[1],
    bracket: spacings[2],
    follower: spacings[3],
    side: (direction(pin, other_pin) - direction(pin, other_pivot)).sin().sign(),
  }
}

// `leverage` is in degrees.
pub data Stance { driver_pin: Place, follower_pin: Place, board: Board, leverage: F64 }

// The driver's angle is in hundredths of a degree from the other pivot.
pub fn Bars.stance(self, angle: Int) -> Stance? { @stance_at(F64(angle)) }

pub fn Bars.stance_at(self, angle: F64) -> Stance? {
  radians = direction(@driver_pivot, @follower_pivot) + angle * tau / 36_000.0
  driver_pin = walk(@driver_pivot, radians, @driver)
  diagonal = distance(driver_pin, @follower_pivot)
  across = direction(driver_pin, @follower_pivot) + @side * corner(diagonal, @bracket, @follower)
  transmission = corner(@bracket, @follower, diagonal) * 180.0 / pi
  if across.is_nan() or transmission.is_nan() { return none }

  (first, second) = holes_of(@design)
  tilt = across - F64(first.depth - second.depth).atan2(F64(second.along - first.along))
  between = walk(driver_pin, across, @bracket / 2.0)
  above = walk(between, tilt + pi / 2.0, F64(first.depth + second.depth) / 2.0)
  Stance {
    driver_pin,
    follower_pin: walk(driver_pin, across, @bracket),
    board: Board { middle: walk(above, tilt, -F64(first.along + second.along) / 2.0), tilt },
    leverage: min(transmission, 180.0 - transmission),
  }
}

// The last angle that the driver gets to, if it's turned from an angle by steps of 1 or of -1.
pub fn Bars.turn_until_jammed(self, from: Int, way: Int) -> Int? {
  for turned in 0..36_000 {
    if @stance(from + way * (turned + 1)) is some(next) and next.leverage > 3.0 { continue }
    return from + way * turned
  }

  none
}

// How far the footrest is from each of the three poses.
pub fn Bars.misses(self, board: Board) -> List<F64> {
  half = F64(@design.board_length) / 2.0
  (heel, toe) = (walk(board.middle, board.tilt, -half), walk(board.middle, board.tilt, half))
  @design.poses.map(pose => {
    wanted = board_in(pose)
    max(
      distance(heel, walk(wanted.middle, wanted.tilt, -half)),
      distance(toe, walk(wanted.middle, wanted.tilt, half)),
    )
  })
}

// The angle at which the footrest is nearest to each pose, of all those between two jams.
pub fn Bars.nearest_angles(self, low: Int, high: Int) -> [Int; 3] {
  var nearest = [low; 3], least = [F64.infinity(); 3]
  for angle in low..=high {
    for i, miss in @misses((@stance(angle) else panic("there's no jam here")).board) {
      if miss < least[i] { (nearest[i], least[i]) = (angle, miss) }
    }
  }

  nearest
}

// Where the footrest is at one angle, and how far that is from each pose.
data Mark { board: Board, misses: List<F64> }

// There's none where the links jam.
fn Bars.mark(self, angle: Int) -> Mark? {
  stance = try @stance(angle)
  if stance.leverage <= 3.0 { return none }
  Mark { board: stance.board, misses: @misses(stance.board) }
}

// Adds the marks from one angle up to another, with more of them near a pose or a jam.
fn Bars.add_marks(self, edit marks: List<Mark?>, from: Int, to: Int) {
  (first, last) = (@mark(from), @mark(to))
  needs_more = match (first, last) {
    (some(a), some(b)) => {
      move = distance(a.board.middle, b.board.middle) + 200.0 * (a.board.tilt - b.board.tilt).abs()
      move > 0.2 and a.misses.any(miss => miss < F64(@design.tolerance) + 2.0 * move)
    }
    (none, none) => false
    else => true
  }

  if needs_more and to - from > 1 {
    @add_marks(edit marks, from, (from + to) / 2)
    @add_marks(edit marks, (from + to) / 2, to)
  } else {
    marks.push(first)
  }
}

// The least tolerance with which the footrest goes through the three poses in turn, without a jam.
// It tries both ways of turning, from every angle. `near` counts a pose wherever the footrest is
// near it, and `past` only where the footrest could go on past it, so not at a lock.
pub data Needed { near: F64, past: F64 }

pub fn Bars.tolerance_needed(self) -> Needed {
  var lap = List<Mark?>()
  for angle in 0..36_000 by 50 { @add_marks(edit lap, angle, angle + 50) }
  (forward, backward) = (lap + lap, (lap + lap).reversed())
  Needed {
    near: min(least_along(forward, false), least_along(backward, false)),
    past: min(least_along(forward, true), least_along(backward, true)),
  }
}

fn least_along(marks: [Mark?], must_pass: Bool) -> F64 {
  // What it takes to get through one pose, and through two, since the last jam.
  var one = F64.infinity(), two = F64.infinity(), three = F64.infinity()
  for i, mark in marks {
    if mark is some(here) {
      if not must_pass or is_passing(marks, i, 2) { three = min(three, max(two, here.misses[2])) }
      if not must_pass or is_passing(marks, i, 1) { two = min(two, max(one, here.misses[1])) }
      if not must_pass or is_passing(marks, i, 0) { one = min(one, here.misses[0]) }
    } else {
      (one, two) = (F64.infinity(), F64.infinity())
    }
  }

  three
}

// Whether a mark is nearer to a pose than the two on each side of it, where there's no jam.
fn is_passing(marks: [Mark?], at: Int, pose: Int) -> Bool {
  here = marks[at] else return false
  2 <= at < marks.size - 2
    and marks[at - 2..at + 3].all(it => it is some(mark) and mark.misses[pose] >= here.misses[pose])
}

// The seat is a bar that's 100 mm thick and 480 mm deep.
fn Bars.seat(self) -> Edge {
  y = F64(@design.seat_height) - 50.0
  Edge { from: Place { x: -430.0, y }, to: Place { x: -50.0, y }, radius: 50.0 }
}

// The back is one that's 140 mm thick, and leans by 190 mm in 500.
fn Bars.back(self) -> Edge {
  y = F64(@design.seat_height) - 20.0
  Edge { from: Place { x: -460.0, y }, to: Place { x: -650.0, y: y + 500.0 }, radius: 70.0 }
}

// How far the parts are from a strike, which is negative in one. The footrest is taken as a row of
// discs, each 40 mm across.
pub fn Bars.clearance(self, stance: Stance) -> F64 {
  ends = [@driver_pivot, @follower_pivot, stance.driver_pin, stance.follower_pin]
  var least = (ends.map(it => it.y).min() else panic("four ends")) - 10.0
  reach = F64(@design.board_length) / 2.0 - 20.0
  (along, up) = (stance.board.tilt.cos() * reach / 100.0, stance.board.tilt.sin() * reach / 100.0)
  (seat, back) = (@seat(), @back())
  for i in -100..=100 {
    disc = Place {
      x: stance.board.middle.x + along * F64(i),
      y: stance.board.middle.y + up * F64(i),
    }

    chair = min(seat.distance_from(disc) - seat.radius, back.distance_from(disc) - back.radius)
    least = min(least, min(disc.y, chair) - 20.0)
  }

  if @design.frame.obstacles.is_empty() { return least }
  for (_, other), gap in @gaps(stance) {
    if @design.frame.obstacles.any(it => it.name == other) { least = min(least, gap) }
  }

  least
}

// A part's edge or center line, and how far the part stands out from that.
data Edge { from: Place, to: Place, radius: F64 }

fn Edge.at(self, share: F64) -> Place {
  Place { x: @from.x + (@to.x - @from.x) * share, y: @from.y + (@to.y - @from.y) * share }
}

fn Edge.distance_from(self, place: Place) -> F64 {
  (dx, dy) = (@to.x - @from.x, @to.y - @from.y)
  share = ((place.x - @from.x) * dx + (place.y - @from.y) * dy) / (dx * dx + dy * dy)
  distance(place, @at(share.clamp(0.0, 1.0)))
}

// Along one edge, the distance from another falls and then rises, so this closes in on its least.
fn Edge.gap_to(self, other: Edge) -> F64 {
  var low = 0.0, high = 1.0
  for _ in 0..25 {
    (left, right) = (low * 0.501 + high * 0.499, low * 0.499 + high * 0.501)
    if other.distance_from(@at(left)) < other.distance_from(@at(right)) {
      high = right
    } else {
      low = left
    }
  }

  other.distance_from(@at(low)) - @radius - other.radius
}

// How far a place is from an obstacle, which is 0 inside it.
fn distance_from(obstacle: Obstacle, place: Place) -> F64 {
  (dx, dy) = ((place.x - F64(obstacle.x)).abs(), (place.y - F64(obstacle.y)).abs())
  match obstacle.shape {
    :rail(wide, high) => max(dx - F64(wide) / 2.0, 0.0).hypot(max(dy - F64(high) / 2.0, 0.0))
    :tube(across) => max(dx.hypot(dy) - F64(across) / 2.0, 0.0)
  }
}

// An overlap is measured only as far as the edge's radius.
fn Edge.gap_to_obstacle(self, obstacle: Obstacle) -> F64 {
  var low = 0.0, high = 1.0
  for _ in 0..25 {
    (left, right) = (low * 0.501 + high * 0.499, low * 0.499 + high * 0.501)
    if distance_from(obstacle, @at(left)) < distance_from(obstacle, @at(right)) {
      high = right
    } else {
      low = left
    }
  }

  distance_from(obstacle, @at(low)) - @radius
}

// Seen from a place that's inside, the edges go right round.
fn surrounds(edges: [Edge], place: Place) -> Bool {
  turned =
    edges.sum(it => (direction(place, it.to) - direction(place, it.from) + pi).floor_mod(tau) - pi)

  turned.abs() > pi
}

// Every gap that could pinch, by the names of the part that moves and of the one that it comes
// near.
pub fn Bars.gaps(self, stance: Stance) -> Map<(Text, Text), F64> {
  Board { middle: center, tilt } = stance.board
  length = F64(@design.board_length)
  reach = length / 2.0 - 20.0
  board = Edge { from: walk(center, tilt, -reach), to: walk(center, tilt, reach), radius: 20.0 }
  driver = Edge { from: @driver_pivot, to: stance.driver_pin, radius: 10.0 }
  follower = Edge { from: @follower_pivot, to: stance.follower_pin, radius: 10.0 }

  // The bracket goes from the pins up to the middle two fifths of the footrest, with a rim.
  (first, second) = holes_of(@design)
  pins = if (first.along, -first.depth) < (second.along, -second.depth) {
    [stance.driver_pin, stance.follower_pin].list()
  } else {
    [stance.follower_pin, stance.driver_pin].list()
  }

  corners = pins + [walk(center, tilt, length / 5.0), walk(center, tilt, -length / 5.0)]
  rim = List.filled_by(4, i => Edge { from: corners[i], to: corners[(i + 1) % 4], radius: 10.0 })
  (a, b) = if @design.driven == :a { (driver, follower) } else { (follower, driver) }
  moving: List<(Text, Edge)> = [("footrest", board), ("link A", a), ("link B", b)]
  cushions: List<(Text, Edge)> = [("seat", @seat()), ("back", @back())]

  var gaps = Map<(Text, Text), F64>()
  for (name, part) in moving {
    gaps[(name, "floor")] = min(part.from.y, part.to.y) - part.radius
  }

  for (other, cushion) in cushions {
    for (name, part) in moving { gaps[(name, other)] = part.gap_to(cushion) }
    gaps[("bracket", other)] = rim.map(it => it.gap_to(cushion)).min() else panic("four edges")
  }

  for obstacle in @design.frame.obstacles {
    for (name, part) in moving { gaps[(name, obstacle.name)] = part.gap_to_obstacle(obstacle) }
    gaps[("bracket", obstacle.name)] = if surrounds(rim, Place {
      x: F64(obstacle.x),
      y: F64(obstacle.y),
    }) {
      -10.0
    } else {
      rim.map(it => it.gap_to_obstacle(obstacle)).min() else panic("four edges")
    }
  }

  gaps[("link A", "footrest")] = a.gap_to(board)
  gaps[("link B", "footrest")] = b.gap_to(board)
  gaps[("link A", "link B")] = a.gap_to(b)

  // The bracket needs no gap to the floor, since some other part is always as low.
  lowest = moving.map(it => gaps[(it.0, "floor")]).min() else panic("three parts")
  expect corners.all(it => it.y - 10.0 >= lowest - 1e-9)
  gaps
}

// Whether both pivots are 10 mm inside every edge of any mounting area.
pub fn Bars.can_be_bolted(self) -> Bool {
  area = @design.frame.area else return true
  [@driver_pivot, @follower_pivot].all(pivot => {
    [
      pivot.x - F64(area.rear),
      F64(area.front) - pivot.x,
      pivot.y - F64(area.bottom),
      F64(area.top) - pivot.y,
    ].all(room => room > 10.0 - 5e-7)
  })
}
