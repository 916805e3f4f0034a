// The shape of each part. The checks measure these, and the page draws them.
import ./capsules { Capsule, Plate }
import ./design { Design, Link }
import ./frame { Area }
import ./geometry { Placement, Point, settled }
import ./linkage { Linkage, Position }

const seat_depth = 480
const seat_radius = 50.0
const back_radius = 70.0
const board_radius = 20.0
const link_radius = 10.0
const bracket_rim = 10.0

pub fn seat(design: Design) -> Capsule {
  y = F64(design.seat_height) - seat_radius
  Capsule {
    from: Point { x: seat_radius - F64(seat_depth), y },
    to: Point { x: -seat_radius, y },
    radius: seat_radius,
  }
}

pub fn back(design: Design) -> Capsule {
  y = F64(design.seat_height)
  Capsule {
    from: Point { x: 20.0 - F64(seat_depth), y: y - 20.0 },
    to: Point { x: -170.0 - F64(seat_depth), y: y + 480.0 },
    radius: back_radius,
  }
}

pub fn board(design: Design, footrest: Placement) -> Capsule {
  reach = footrest.heading * (F64(design.board_length) / 2.0 - board_radius)
  Capsule { from: footrest.origin - reach, to: footrest.origin + reach, radius: board_radius }
}

// A plate from the two pins to the footrest's center line. With the rim that goes round them, its
// corners are all inside parts that are checked against the floor.
pub fn bracket(design: Design, footrest: Placement, pin: Point, other_pin: Point) -> Plate {
  var pins = [pin, other_pin]
  pins.sort_by(it => (settled(footrest.own_point(it).x), footrest.own_point(it).y))
  foot = F64(design.board_length) / 5.0
  (front, rear) = (footrest.point(Point { x: foot }), footrest.point(Point { x: -foot }))
  Plate { corners: [pins[0], pins[1], front, rear], rim: bracket_rim }
}

// A link, from its fixed pivot to its pin.
pub fn bar(design: Design, linkage: Linkage, position: Position, link: Link) -> Capsule {
  role = design.role(link)
  Capsule { from: linkage.pivot(role), to: position.pin(role), radius: link_radius }
}

// The chair's side panel, where a fixed pivot can be bolted.
pub fn side_panel(design: Design) -> Area {
  Area { rear: -seat_depth, front: 0, bottom: 40, top: design.seat_height }
}

pub fn is_on_side_panel(design: Design, pivot: Point) -> Bool {
  (low, high) = side_panel(design).corners()
  low.x + link_radius <= settled(pivot.x) <= high.x - link_radius
    and low.y + link_radius <= settled(pivot.y) <= high.y - link_radius
}
