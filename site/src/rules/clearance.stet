// What it is for the moving parts to be clear, and the proofs that checking every pair shows that.
// Nothing here runs.
import ./blocks { Block }
import ./capsules { Capsule }
import ./design { Design }
import ./gaps { Body }
import ./geometry { is_within, settled }
import ./linkage { Linkage, Position }
import ./pairs { Mover, Pair }
import ./shapes { back, bar, board, seat }

// No part of the footrest, which is 40 mm thick, or of a link, which is 20 mm wide, is in the
// floor. This has its own sizes and shapes, so that one slip can't change both it and shapes.stet.
pub spec fn is_above_floor(design: Design, linkage: Linkage, position: Position) -> Bool {
  rise = position.footrest.heading.y * (F64(design.board_length) / 2.0 - 20.0)
  has_room_below(position.footrest.origin.y - rise, 20.0)
    and has_room_below(position.footrest.origin.y + rise, 20.0)
    and has_room_below(linkage.driver_pivot.y, 10.0)
    and has_room_below(position.driver_pin.y, 10.0)
    and has_room_below(linkage.follower_pivot.y, 10.0)
    and has_room_below(position.follower_pin.y, 10.0)
}

spec fn has_room_below(height: F64, radius: F64) -> Bool { height >= radius - 1e-6 }

// The list of pairs leaves out nothing that could go under the floor.
pub proof fn floor_is_checked(design: Design, linkage: Linkage, position: Position) {
  require linkage.holds(position)
  require every pair in pairs.all(design) {
    not (pair.can_collide() and gaps.between(design, linkage, position, pair).width < 0.0)
  }

  claim is_above_floor(design, linkage, position)

  proof clears_floor(board(design, position.footrest))
  proof clears_floor(bar(design, linkage, position, :a))
  proof clears_floor(bar(design, linkage, position, :b))
}

proof fn clears_floor(capsule: Capsule) {
  require is_within(capsule.from, 4e4), is_within(capsule.to, 4e4)
  require 1.0 <= capsule.radius <= 100.0, not (settled(capsule.gap_to_floor().width) < 0.0)
  claim has_room_below(capsule.from.y, capsule.radius)
    and has_room_below(capsule.to.y, capsule.radius)
}

// The footrest is in neither the seat nor the back. This doesn't go by the list of pairs.
pub spec fn is_off_chair(design: Design, position: Position) -> Bool {
  footrest = board(design, position.footrest)
  not (settled(footrest.gap_to(seat(design)).width) < 0.0)
    and not (settled(footrest.gap_to(back(design)).width) < 0.0)
}

// No moving part is in any obstacle. This doesn't go by the list of pairs either.
pub spec fn is_off_obstacles(design: Design, linkage: Linkage, position: Position) -> Bool {
  every obstacle in design.frame.obstacles {
    every moving: Mover {
      is_off_block(Body.of(design, linkage, position, moving), Block.of(obstacle))
    }
  }
}

spec fn is_off_block(body: Body, block: Block) -> Bool {
  not (settled(body.gap_to_block(block).width) < 0.0)
}

// Nor does the list leave out the seat, the back or any obstacle.
pub proof fn rest_is_checked(design: Design, linkage: Linkage, position: Position) {
  require every pair in pairs.all(design) {
    not (pair.can_collide() and gaps.between(design, linkage, position, pair).width < 0.0)
  }

  claim is_off_chair(design, position)
  claim is_off_obstacles(design, linkage, position)

  prove pairs.all(design).has(Pair { moving: :footrest, other: :seat })
  prove pairs.all(design).has(Pair { moving: :footrest, other: :back })
}
