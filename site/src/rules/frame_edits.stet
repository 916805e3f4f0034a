// The changes that the fields and buttons make to a frame. Each gives none for a bad entry.
import unicode
import ./design { Limits, x_limits, y_limits }
import ./frame { Area, Frame, Obstacle, Shape, least_span, most_obstacles, size_limits }

// One of an obstacle's numbers.
pub table Measure | label: Str | limits: Limits {
  forward         | "Forward"  | x_limits
  height          | "Height"   | y_limits
  wide            | "Wide"     | size_limits
  high            | "High"     | size_limits
  across          | "Across"   | size_limits
}

// There's none for a size that belongs to the other shape.
pub fn Measure.read(self, from: Obstacle) -> Int? {
  match (self, from.shape) {
    (:forward, _) => from.x
    (:height, _) => from.y
    (:wide, :rail(wide, _)) => wide
    (:high, :rail(_, high)) => high
    (:across, :tube(across)) => across
    else => none
  }
}

pub fn Measure.changed(self, before: Obstacle, number: Int) -> Obstacle? {
  claim (result is none) == (not @limits.has(number) or @read(before) is none)
  claim if result is some(after) {
    after.name == before.name and every measure: Measure {
      measure.read(after) == if measure == self { some(number) } else { measure.read(before) }
    }
  }

  if not @limits.has(number) { return none }
  match (self, before.shape) {
    (:forward, _) => Obstacle { ..before, x: number }
    (:height, _) => Obstacle { ..before, y: number }
    (:wide, :rail(_, high)) => Obstacle { ..before, shape: :rail(number, high) }
    (:high, :rail(wide, _)) => Obstacle { ..before, shape: :rail(wide, number) }
    (:across, :tube(_)) => Obstacle { ..before, shape: :tube(number) }
    else => none
  }
}

// There's none if another obstacle has its name.
pub fn replaced(before: Frame, at: Int, obstacle: Obstacle) -> Frame? {
  var obstacles = before.obstacles
  obstacles[at] = obstacle
  before.with_obstacles(obstacles)
}

pub fn removed(before: Frame, at: Int) -> Frame {
  var after = before
  _ = after.obstacles.remove(at)
  after
}

// A new obstacle gets the first free name, and the first free place at the back of the chair.
pub fn added(before: Frame, shape: Shape) -> Frame? {
  places = List.filled_by(most_obstacles, i => (-340 - 80 * (i / 4), 80 + 65 * (i % 4)))
  (x, y) = try places.first_where(place => not before.obstacles.any(it => (it.x, it.y) == place))
  kind = if shape is :rail(..) { "Rail" } else { "Tube" }
  name = try List
    .filled_by(most_obstacles, i => "{kind} {i + 1}")
    .first_where(
      free => not before.obstacles.any(it => unicode.name_key(it.name) == unicode.name_key(free))
    )

  before.with_obstacles(before.obstacles + [Obstacle { name, x, y, shape }])
}

pub table Edge | label: Str {
  rear         | "Rear"
  front        | "Front"
  bottom       | "Bottom"
  top          | "Top"
}

pub fn Edge.read(self, from: Area) -> Int {
  match self {
    :rear => from.rear
    :front => from.front
    :bottom => from.bottom
    :top => from.top
  }
}

// Where an edge can be while the opposite one stays put.
pub fn Edge.limits(self, area: Area) -> Limits {
  match self {
    :rear => Limits { ..x_limits, most: area.front - least_span }
    :front => Limits { ..x_limits, least: area.rear + least_span }
    :bottom => Limits { ..y_limits, most: area.top - least_span }
    :top => Limits { ..y_limits, least: area.bottom + least_span }
  }
}

pub fn Edge.changed(self, before: Area, number: Int) -> Area? {
  claim (result is none) == not @limits(before).has(number)
  claim if result is some(after) {
    every edge: Edge {
      edge.read(after) == if edge == self { number } else { edge.read(before) }
    }
  }

  Area { rear, front, bottom, top } = before
  match self {
    :rear => Area.between(number, front, bottom, top)
    :front => Area.between(rear, number, bottom, top)
    :bottom => Area.between(rear, front, number, top)
    :top => Area.between(rear, front, bottom, number)
  }
}

test "an obstacle can be added just if there are under eight" (before: Frame, shape: Shape) {
  var full = before
  while added(full, shape) is some(after) {
    expect removed(after, full.obstacles.size) == full
    full = after
  }

  expect full.obstacles.size == 8
}
