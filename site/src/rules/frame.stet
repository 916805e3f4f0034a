// The chair's frame: the obstacles that are in the linkage's way, and the area where its pivots may
// be bolted. Lengths are in whole millimeters, and a place is measured as a pose's is.
import unicode
import ./design { Limits, x_limits, y_limits }
import ./geometry { Point, is_within, settled }

pub const most_obstacles = 8
pub const longest_name = 20
pub const size_limits = Limits { least: 5, most: 500 }

// How near the mounting area's opposite edges may be.
pub const least_span = 20

// How far inside each of its edges a pivot's center has to be.
pub const pivot_margin = 10

pub type Length = Int where size_limits.has(it)
pub type Shape = rail(wide: Length, high: Length) | tube(across: Length)

// Its middle is at `x` and `y`.
pub data Obstacle {
  name: Text where is_name(it),
  x: Int where x_limits.has(it),
  y: Int where y_limits.has(it),
  shape: Shape,
}

pub data Area {
  rear: Int where x_limits.has(it),
  front: Int where x_limits.has(it),
  bottom: Int where y_limits.has(it),
  top: Int where y_limits.has(it),
} where front - rear >= least_span and top - bottom >= least_span

pub data Frame {
  obstacles: List<Obstacle> where it.size <= most_obstacles and has_own_names(it) = [],
  area: Area? = none,
}

// A letter with its accents is one character, however it was typed.
pub fn is_name(text: Str) -> Bool {
  for c in text.chars {
    // The template is an SVG file, which can't hold these.
    if c is '\u{0}'..='\u{1f}' | '\u{7f}'..='\u{9f}' | '\u{fffe}' | '\u{ffff}' { return false }
  }

  unicode.trim(text) == text and 1 <= unicode.grapheme_count(text) <= longest_name
}

fn has_own_names(obstacles: [Obstacle]) -> Bool {
  keys = obstacles.map(it => unicode.name_key(it.name))
  keys.all(key => keys.count(it => it == key) == 1)
}

// There's none if the edges are outside a pose's limits, or too close together.
pub fn Area.between(rear: Int, front: Int, bottom: Int, top: Int) -> Area? {
  if x_limits.has(rear) and x_limits.has(front) and y_limits.has(bottom) and y_limits.has(top) {
    if front - rear >= least_span and top - bottom >= least_span {
      return Area { rear, front, bottom, top }
    }
  }

  none
}

// The lower rear corner, and the upper front one.
pub fn Area.corners(self) -> (Point, Point) {
  (Point { x: F64(@rear), y: F64(@bottom) }, Point { x: F64(@front), y: F64(@top) })
}

// How much further in a pivot would have to be, from the edge that it's worst off by. It can be
// bolted where it is if that's 0 or less.
pub fn Area.shortfall(self, pivot: Point) -> F64 {
  claim if is_within(pivot, 6000.0) and not (result > 0.0) { @has_well_inside(pivot) }

  outside = max(
    max(F64(@rear) - pivot.x, pivot.x - F64(@front)),
    max(F64(@bottom) - pivot.y, pivot.y - F64(@top)),
  )

  proof if is_within(pivot, 6000.0) { settles_nearby(outside + F64(pivot_margin)) }
  settled(outside + F64(pivot_margin))
}

proof fn settles_nearby(measure: F64) {
  require measure.abs() <= 1e4
  claim if not (settled(measure) > 0.0) { measure <= 6e-7 }
}

// A point is 10 mm inside every edge, to a millionth. This shares no code with the check.
pub spec fn Area.has_well_inside(self, point: Point) -> Bool {
  margin = 10.0 - 1e-6
  F64(@rear) + margin <= point.x <= F64(@front) - margin
    and F64(@bottom) + margin <= point.y <= F64(@top) - margin
}

// There's none if that makes too many, or two with one name.
pub fn Frame.with_obstacles(self, take obstacles: List<Obstacle>) -> Frame? {
  if obstacles.size > most_obstacles or not has_own_names(obstacles) { return none }
  Frame { ..self, obstacles }
}

expect is_name(`Côté "A", 2_x&<b>`) and is_name("é".repeat(20)) and is_name("e\u{301}".repeat(20))
expect ["", " ", " a", "a\tb", "a\u{ffff}", "a".repeat(21)].all(it => not is_name(it))
