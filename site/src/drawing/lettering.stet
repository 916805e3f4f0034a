// Where words go on the drawing, and how much room they take.
import ../rules/blocks { Block }
import ../rules/frame { Obstacle }
import ../rules/geometry { Point }

// The style sheets give names and captions this size.
const font_size = 17.0

// An upright rectangle, which reaches `half` each way from its middle.
pub data Patch { middle: Point, half: Point }

pub fn Patch.around(middle: Point, radius: F64) -> Patch {
  Patch { middle, half: Point { x: radius, y: radius } }
}

pub fn Patch.of_block(block: Block) -> Patch {
  Patch { middle: block.middle, half: block.half + Point { x: block.radius, y: block.radius } }
}

pub fn Patch.overlaps(self, other: Patch) -> Bool {
  (apart, reach) = (other.middle - @middle, other.half + @half)
  apart.x.abs() < reach.x and apart.y.abs() < reach.y
}

// The font is the reader's own, so this allows for a wide one.
pub fn Patch.of_text(text: Str, middle: Point) -> Patch {
  var ems = 0.0
  for c in text.chars {
    ems += match c {
      'm' | 'w' | 'M' | 'W' | '%' | '@' => 1.15
      ' ' | '.' | ',' | 'i' | 'l' => 0.4
      'a'..='z' | '0'..='9' => 0.72
      '!'..='~' | 'À'..='ÿ' => 0.9
      else => 1.3
    }
  }

  Patch { middle, half: Point { x: ems * font_size / 2.0 + 3.0, y: font_size * 0.75 } }
}

// A name goes inside its obstacle if there's room, and otherwise just above it.
pub fn Patch.of_name(obstacle: Obstacle) -> Patch {
  outline = Patch.of_block(Block.of(obstacle))
  name = Patch.of_text(obstacle.name, outline.middle)
  if name.half.x <= outline.half.x and name.half.y <= outline.half.y { return name }
  Patch { ..name, middle: outline.middle + Point { y: outline.half.y + name.half.y } }
}
