// The gap between a pair of parts, at one position of the linkage.
import ./blocks { Block }
import ./capsules { Capsule, Gap, Plate }
import ./design { Design }
import ./geometry { settled }
import ./linkage { Linkage, Position }
import ./pairs { Mover, Pair }
import ./shapes

pub fn between(design: Design, linkage: Linkage, position: Position, pair: Pair) -> Gap {
  require pair.is_in(design)
  claim never panics

  body = Body.of(design, linkage, position, pair.moving)
  found = match pair.other {
    :floor => body.gap_to_floor()
    :seat => body.gap_to(shapes.seat(design))
    :back => body.gap_to(shapes.back(design))
    :footrest => body.gap_to(shapes.board(design, position.footrest))
    :link(link) => body.gap_to(shapes.bar(design, linkage, position, link))
    :obstacle(at) => body.gap_to_block(Block.of(design.frame.obstacles[at]))
  }

  Gap { ..found, width: settled(found.width) }
}

// The shape of a part that moves.
pub type Body = bar(Capsule) | plate(Plate)

pub fn Body.of(design: Design, linkage: Linkage, position: Position, moving: Mover) -> Body {
  match moving {
    :footrest => :bar(shapes.board(design, position.footrest))
    :link(link) => :bar(shapes.bar(design, linkage, position, link))
    :bracket =>
      :plate(shapes.bracket(design, position.footrest, position.driver_pin, position.follower_pin))
  }
}

fn Body.gap_to_floor(self) -> Gap {
  match self {
    :bar(bar) => bar.gap_to_floor()
    :plate(plate) => plate.gap_to_floor()
  }
}

fn Body.gap_to(self, other: Capsule) -> Gap {
  match self {
    :bar(bar) => bar.gap_to(other)
    :plate(plate) => plate.gap_to(other)
  }
}

pub fn Body.gap_to_block(self, block: Block) -> Gap {
  match self {
    :bar(bar) => block.gap_to_bar(bar)
    :plate(plate) => block.gap_to_plate(plate)
  }
}
