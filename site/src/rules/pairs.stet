// Which parts are checked against which.
import ./design { Design, Link }

// A part that moves.
pub type Mover = footrest | bracket | link(Link)

// What it might come close to. An obstacle is known by its place in the design's list.
pub type Neighbor = floor | seat | back | footrest | link(Link) | obstacle(Size)

// The bracket is fixed to the footrest, the links slide over it, and it's never the lowest part.
pub data Pair { moving: Mover, other: Neighbor }
  where moving != :bracket or other is :seat | :back | :obstacle(_)

const chair_pairs: List<Pair> = [
  Pair { moving: :footrest, other: :floor },
  Pair { moving: :footrest, other: :seat },
  Pair { moving: :link(:a), other: :floor },
  Pair { moving: :link(:b), other: :floor },
  Pair { moving: :link(:a), other: :seat },
  Pair { moving: :link(:b), other: :seat },
  Pair { moving: :link(:a), other: :footrest },
  Pair { moving: :link(:b), other: :footrest },
  Pair { moving: :link(:a), other: :link(:b) },
  Pair { moving: :bracket, other: :seat },
  Pair { moving: :footrest, other: :back },
  Pair { moving: :link(:a), other: :back },
  Pair { moving: :link(:b), other: :back },
  Pair { moving: :bracket, other: :back },
]

pub fn all(design: Design) -> List<Pair> {
  claim every pair in result { pair.is_in(design) }
  claim every pair in chair_pairs { result.has(pair) }
  claim every at in 0..design.frame.obstacles.size { has_all_for(result, at) }

  chair_pairs + with_obstacles(design)
}

// Whether the design has the obstacle that a pair names, if it names one.
pub fn Pair.is_in(self, design: Design) -> Bool {
  if @other is :obstacle(at) { at < design.frame.obstacles.size } else { true }
}

spec fn has_all_for(listed: [Pair], at: Size) -> Bool {
  listed.has(Pair { moving: :footrest, other: :obstacle(at) })
    and listed.has(Pair { moving: :link(:a), other: :obstacle(at) })
    and listed.has(Pair { moving: :link(:b), other: :obstacle(at) })
    and listed.has(Pair { moving: :bracket, other: :obstacle(at) })
}

pub fn with_obstacles(design: Design) -> List<Pair> {
  claim every pair in result { pair.is_in(design) }
  claim every at in 0..design.frame.obstacles.size { has_all_for(result, at) }

  var found = List<Pair>()
  for at in 0..design.frame.obstacles.size {
    found.extend([
      Pair { moving: :footrest, other: :obstacle(at) },
      Pair { moving: :link(:a), other: :obstacle(at) },
      Pair { moving: :link(:b), other: :obstacle(at) },
      Pair { moving: :bracket, other: :obstacle(at) },
    ])
  }

  found
}

// The links and the bracket run beside the chair's other parts, so they shear past and don't
// collide. An obstacle runs right across the chair.
pub fn Pair.can_collide(self) -> Bool { @other is :floor | :obstacle(_) or @moving == :footrest }
