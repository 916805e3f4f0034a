// The shape of each part, and the gaps between them. The page draws these same shapes.
import ./blocks { Block }
import ./capsules { Capsule, Gap, Plate }
import ./design { Design, Link }
import ./geometry { Placement, Point, is_within, settled }
import ./linkage { Linkage, Position }

pub const seat_depth = 480.0
const seat_radius = 50.0
const back_radius = 70.0
const board_radius = 20.0
const link_radius = 10.0
const bracket_rim = 10.0

// An obstacle is known by its place in the design's list.
pub type Part = floor | seat | back | footrest | bracket | link(Link) | obstacle(Size)

// A moving part, and another that it might come close to.
pub data Pair { moving: Part, other: Part }
  where moving is :footrest | :bracket | :link(_)
    and other != :bracket
    and (moving != :bracket or other is :seat | :back | :obstacle(_))

const chair_pairs: List<Pair> = [
  Pair { moving: :footrest, other: :floor },
  Pair { moving: :footrest, other: :seat },
  Pair { moving: :link(:a), other: :floor },
  Pair { moving: :link(:b), other: :floor },
  Pair { moving: :link(:a), other: :seat },
  Pair { moving: :link(:b), other: :seat },
  Pair { moving: :link(:a), other: :footrest },
  Pair { moving: :link(:b), other: :footrest },
  Pair { moving: :link(:a), other: :link(:b) },
  Pair { moving: :bracket, other: :seat },
  Pair { moving: :footrest, other: :back },
  Pair { moving: :link(:a), other: :back },
  Pair { moving: :link(:b), other: :back },
  Pair { moving: :bracket, other: :back },
]

pub fn pairs(design: Design) -> List<Pair> {
  claim every pair in result { pair.is_in(design) }
  claim every pair in chair_pairs { result.has(pair) }
  claim every at in 0..design.frame.obstacles.size { has_all_for(result, at) }

  chair_pairs + obstacle_pairs(design)
}

// Whether the design has the obstacle that a pair names, if it names one.
pub fn Pair.is_in(self, design: Design) -> Bool {
  if @other is :obstacle(at) { at < design.frame.obstacles.size } else { true }
}

spec fn has_all_for(listed: [Pair], at: Size) -> Bool {
  listed.has(Pair { moving: :footrest, other: :obstacle(at) })
    and listed.has(Pair { moving: :link(:a), other: :obstacle(at) })
    and listed.has(Pair { moving: :link(:b), other: :obstacle(at) })
    and listed.has(Pair { moving: :bracket, other: :obstacle(at) })
}

pub fn obstacle_pairs(design: Design) -> List<Pair> {
  claim every pair in result { pair.is_in(design) }
  claim every at in 0..design.frame.obstacles.size { has_all_for(result, at) }

  var found = List<Pair>()
  for at in 0..design.frame.obstacles.size {
    found.extend([
      Pair { moving: :footrest, other: :obstacle(at) },
      Pair { moving: :link(:a), other: :obstacle(at) },
      Pair { moving: :link(:b), other: :obstacle(at) },
      Pair { moving: :bracket, other: :obstacle(at) },
    ])
  }

  found
}

// The links and the bracket run beside the chair's other parts, so they shear past and don't
// collide. An obstacle runs right across the chair.
pub fn Pair.can_collide(self) -> Bool { @other is :floor | :obstacle(_) or @moving == :footrest }

pub fn seat(design: Design) -> Capsule {
  y = F64(design.seat_height) - seat_radius
  Capsule {
    from: Point { x: seat_radius - seat_depth, y },
    to: Point { x: -seat_radius, y },
    radius: seat_radius,
  }
}

pub fn back(design: Design) -> Capsule {
  y = F64(design.seat_height)
  Capsule {
    from: Point { x: 20.0 - seat_depth, y: y - 20.0 },
    to: Point { x: -170.0 - seat_depth, y: y + 480.0 },
    radius: back_radius,
  }
}

pub fn board(design: Design, footrest: Placement) -> Capsule {
  reach = footrest.heading * (F64(design.board_length) / 2.0 - board_radius)
  Capsule { from: footrest.origin - reach, to: footrest.origin + reach, radius: board_radius }
}

// A plate from the two pins to the footrest's center line. With the rim that goes round them, its
// corners are all inside parts that are checked against the floor.
pub fn bracket(design: Design, footrest: Placement, pin: Point, other_pin: Point) -> Plate {
  var pins = [pin, other_pin]
  pins.sort_by(it => (settled(footrest.own_point(it).x), footrest.own_point(it).y))
  foot = F64(design.board_length) / 5.0
  (front, rear) = (footrest.point(Point { x: foot }), footrest.point(Point { x: -foot }))
  Plate { corners: [pins[0], pins[1], front, rear], rim: bracket_rim }
}

// A link, from its fixed pivot to its pin.
pub fn bar(design: Design, linkage: Linkage, position: Position, link: Link) -> Capsule {
  if link == design.driven {
    Capsule { from: linkage.driver_pivot, to: position.driver_pin, radius: link_radius }
  } else {
    Capsule { from: linkage.follower_pivot, to: position.follower_pin, radius: link_radius }
  }
}

// The chair's side panel, where a fixed pivot can be bolted, by its lower rear and upper front
// corners.
pub fn side_panel(design: Design) -> (Point, Point) {
  (Point { x: -seat_depth, y: 40.0 }, Point { x: 0.0, y: F64(design.seat_height) })
}

pub fn is_on_side_panel(design: Design, pivot: Point) -> Bool {
  (low, high) = side_panel(design)
  low.x + link_radius <= settled(pivot.x) <= high.x - link_radius
    and low.y + link_radius <= settled(pivot.y) <= high.y - link_radius
}

pub fn gap(design: Design, linkage: Linkage, position: Position, pair: Pair) -> Gap {
  require pair.is_in(design)
  claim never panics

  if pair.other is :obstacle(at) {
    found = block_gap(design, linkage, position, pair.moving, Block.of(design.frame.obstacles[at]))
    return Gap { ..found, width: settled(found.width) }
  }

  if pair.moving == :bracket {
    cushion =
      shape_of(design, linkage, position, pair.other) else panic("it's the seat or the back")
    return bracket_gap(design, position, cushion)
  }

  moving = shape_of(design, linkage, position, pair.moving) else panic("the floor doesn't move")
  found = if shape_of(design, linkage, position, pair.other) is some(other) {
    moving.gap_to(other)
  } else {
    moving.gap_to_floor()
  }

  Gap { ..found, width: settled(found.width) }
}

fn block_gap(
  design: Design,
  linkage: Linkage,
  position: Position,
  moving: Part,
  block: Block,
) -> Gap {
  if shape_of(design, linkage, position, moving) is some(capsule) {
    return block.gap_to_bar(capsule)
  }

  block.gap_to_plate(bracket(design, position.footrest, position.driver_pin, position.follower_pin))
}

// The narrowest place between the bracket's edge and the seat or the back.
fn bracket_gap(design: Design, position: Position, cushion: Capsule) -> Gap {
  plate = bracket(design, position.footrest, position.driver_pin, position.follower_pin)
  found = plate.gap_to(cushion)
  Gap { ..found, width: settled(found.width) }
}

// No part of the footrest, which is 40 mm thick, or of a link, which is 20 mm wide, is in the
// floor. This has its own sizes and shapes, so that a slip in those above can't change both.
pub spec fn is_above_floor(design: Design, linkage: Linkage, position: Position) -> Bool {
  rise = position.footrest.heading.y * (F64(design.board_length) / 2.0 - 20.0)
  has_room_below(position.footrest.origin.y - rise, 20.0)
    and has_room_below(position.footrest.origin.y + rise, 20.0)
    and has_room_below(linkage.driver_pivot.y, 10.0)
    and has_room_below(position.driver_pin.y, 10.0)
    and has_room_below(linkage.follower_pivot.y, 10.0)
    and has_room_below(position.follower_pin.y, 10.0)
}

spec fn has_room_below(height: F64, radius: F64) -> Bool { height >= radius - 1e-6 }

// The list of pairs leaves out nothing that could go under the floor.
pub proof fn floor_is_checked(design: Design, linkage: Linkage, position: Position) {
  require linkage.holds(position)
  require every pair in pairs(design) {
    not (pair.can_collide() and gap(design, linkage, position, pair).width < 0.0)
  }

  claim is_above_floor(design, linkage, position)

  proof clears_floor(board(design, position.footrest))
  proof clears_floor(bar(design, linkage, position, :a))
  proof clears_floor(bar(design, linkage, position, :b))
}

proof fn clears_floor(capsule: Capsule) {
  require is_within(capsule.from, 4e4), is_within(capsule.to, 4e4)
  require 1.0 <= capsule.radius <= 100.0, not (settled(capsule.gap_to_floor().width) < 0.0)
  claim has_room_below(capsule.from.y, capsule.radius)
    and has_room_below(capsule.to.y, capsule.radius)
}

// The footrest is in neither the seat nor the back. This doesn't go by the list of pairs.
pub spec fn is_off_chair(design: Design, position: Position) -> Bool {
  footrest = board(design, position.footrest)
  not (settled(footrest.gap_to(seat(design)).width) < 0.0)
    and not (settled(footrest.gap_to(back(design)).width) < 0.0)
}

// No moving part is in any obstacle. This doesn't go by the list of pairs either.
pub spec fn is_off_obstacles(design: Design, linkage: Linkage, position: Position) -> Bool {
  every obstacle in design.frame.obstacles {
    every moving: Part {
      if moving is :footrest | :bracket | :link(_) {
        not (settled(block_gap(design, linkage, position, moving, Block.of(obstacle)).width) < 0.0)
      }
    }
  }
}

// Nor does the list leave out the seat, the back or any obstacle.
pub proof fn rest_is_checked(design: Design, linkage: Linkage, position: Position) {
  require every pair in pairs(design) {
    not (pair.can_collide() and gap(design, linkage, position, pair).width < 0.0)
  }

  claim is_off_chair(design, position)
  claim is_off_obstacles(design, linkage, position)

  prove pairs(design).has(Pair { moving: :footrest, other: :seat })
  prove pairs(design).has(Pair { moving: :footrest, other: :back })
}

// There's none for a part that isn't a capsule.
fn shape_of(design: Design, linkage: Linkage, position: Position, part: Part) -> Capsule? {
  match part {
    :floor | :bracket | :obstacle(_) => none
    :seat => seat(design)
    :back => back(design)
    :footrest => board(design, position.footrest)
    :link(link) => bar(design, linkage, position, link)
  }
}
