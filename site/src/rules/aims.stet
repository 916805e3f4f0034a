// Where to look for the three poses, as the driver's angles. There are three ways to choose those,
// and planner.stet says when each is used.
import ./angles { full_turn }
import ./approach
import ./construction
import ./design { Design, Stage }
import ./linkage { Linkage }
import ./travel { Range }

// What lies between the linkage and a pose: a lock, or having to take the links apart.
pub type Barrier = lock | reassembly

pub data Aim { angle: Int, barrier: Barrier? = none }

// The linkage is put together at Tucked's aim, and the driver can't leave the range from there.
pub data Aims { range: Range, tucked: Aim, midway: Aim, open: Aim }

pub fn Aims.of(self, stage: Stage) -> Aim {
  match stage {
    :tucked => @tucked
    :midway => @midway
    :open => @open
  }
}

// The range is one of the linkage's own. It has Tucked's aim, and any other that has no barrier.
pub spec fn are_usable(linkage: Linkage, aims: Aims) -> Bool {
  travel.is_free_range(linkage, aims.range)
    and travel.is_whole_range(linkage, aims.range)
    and aims.range.has(aims.tucked.angle)
    and is_aim(aims.range, aims.tucked)
    and is_aim(aims.range, aims.midway)
    and is_aim(aims.range, aims.open)
}

spec fn is_aim(range: Range, aim: Aim) -> Bool {
  aim.angle.abs() <= 2 * full_turn and (aim.barrier is not none or range.has(aim.angle))
}

// Each pose near the angle that the construction gives it. There's none if the rounded links can't
// be put together near Tucked's.
pub fn as_constructed(design: Design, linkage: Linkage) -> Aims? {
  claim if result is some(aims) { are_usable(linkage, aims) }
  claim never panics

  assembled = try approach.free_angle(design, linkage, :tucked)
  range = travel.range_of(linkage, assembled)
  Aims {
    range,
    tucked: Aim { angle: approach.refine_angle(design, linkage, range, :tucked, assembled) },
    midway: constructed_aim(design, linkage, range, :midway),
    open: constructed_aim(design, linkage, range, :open),
  }
}

fn constructed_aim(design: Design, linkage: Linkage, range: Range, stage: Stage) -> Aim {
  proved require travel.is_free_range(linkage, range)
  claim is_aim(range, result)
  claim never panics

  constructed = approach.constructed_angle(design, linkage, stage)
  free = approach.free_angle(design, linkage, stage)
    else return Aim { angle: constructed, barrier: :lock }
  in_range = range.find(free)
    else return Aim { angle: constructed, barrier: between_ranges(linkage) }

  angle = approach.refine_angle(design, linkage, range, stage, in_range)
  is_reached = approach.stop_at(design, linkage, stage, angle).miss <= F64(design.tolerance)
  if is_reached or construction.bend_in(design, stage, linkage.follower_pivot) == linkage.bend {
    return Aim { angle }
  }

  Aim { angle, barrier: between_bends(linkage) }
}

// A driver with two ranges can't get from one to the other, unless only a lock lies between them.
fn between_ranges(linkage: Linkage) -> Barrier {
  (folded_slack, straight_slack) = travel.slack(linkage)
  if folded_slack < 0 and straight_slack < 0 { :reassembly } else { :lock }
}

// The two bends meet at a lock, and a crank never comes to one.
fn between_bends(linkage: Linkage) -> Barrier {
  (folded_slack, straight_slack) = travel.slack(linkage)
  if folded_slack > 0 and straight_slack > 0 { :reassembly } else { :lock }
}

// Every choice of one pass of each pose that's within the tolerance.
pub fn within_tolerance(design: Design, linkage: Linkage, range: Range) -> List<Aims> {
  proved require travel.is_free_range(linkage, range), travel.is_whole_range(linkage, range)
  claim every aims in result { are_usable(linkage, aims) }
  claim never panics

  tolerance = F64(design.tolerance)
  thirds = approach.passes_within(design, linkage, range, :open, tolerance)

  // That's where most designs fail, and the advice tries over a thousand.
  if thirds.is_empty() { return [] }
  seconds = approach.passes_within(design, linkage, range, :midway, tolerance)
  var found = List<Aims>()
  for first in approach.passes_within(design, linkage, range, :tucked, tolerance) {
    for second in seconds {
      for third in thirds {
        found.push(Aims {
          range,
          tucked: Aim { angle: first },
          midway: Aim { angle: second },
          open: Aim { angle: third },
        })
      }
    }
  }

  found
}

// Each pose at its closest pass, however far off that is.
pub fn at_closest(design: Design, linkage: Linkage, range: Range) -> Aims? {
  proved require travel.is_free_range(linkage, range), travel.is_whole_range(linkage, range)
  claim if result is some(aims) { are_usable(linkage, aims) }
  claim never panics

  Aims {
    range,
    tucked: try closest_aim(design, linkage, range, :tucked),
    midway: try closest_aim(design, linkage, range, :midway),
    open: try closest_aim(design, linkage, range, :open),
  }
}

// A pose that's still being neared when the links lock is behind that lock.
fn closest_aim(design: Design, linkage: Linkage, range: Range, stage: Stage) -> Aim? {
  proved require travel.is_free_range(linkage, range)
  claim if result is some(aim) { range.has(aim.angle) and is_aim(range, aim) }
  claim never panics

  angle = try approach.closest_pass(design, linkage, range, stage)
  Aim { angle, barrier: if range.ends_at(angle) { :lock } else { none } }
}
