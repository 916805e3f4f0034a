// The whole review of a design: its drilled linkage, how that moves, and whether it's accepted.
import ./clearance
import ./construction { Snag }
import ./design { Design, Link }
import ./drilling { Spacing }
import ./geometry { Point, settled }
import ./hazards { Hazard, has_strike }
import ./linkage { Linkage, Position }
import ./planner
import ./route { Route }
import ./shapes
import ./swing
import ./travel

// How many degrees an open footrest may slope, and how many millimeters a tucked one may stick out.
const level_slope = 3.0
const tucked_overhang = 10.0

// Something about the design as a whole that's worth a second look, but doesn't refuse it.
pub type Caution = pivot_off_panel(Link) | not_tucked(overhang: F64) | not_level(tilt: F64)

// Only `review` makes one of these, so its parts all come from one design and one drilled linkage.
pub type Study {
  pub readonly design: Design,
  pub readonly linkage: Linkage,
  pub readonly route: Route,
  pub readonly swing: List<Position>,
  pub readonly hazards: List<Hazard>,
}
  claim construction.is_made_for(@design, @linkage)
  claim route.is_drivable(@linkage, @route)
  claim travel.is_whole_range(@linkage, @route.range)
  claim swing.covers(@design, @linkage, @route, @swing)
  claim every position in @swing { @linkage.holds(position) }
  claim if @route.defect is none { route.is_sound(@design, @linkage, @route) }
  claim if not has_strike(@hazards) { hazards.is_clear(@design, @linkage, @swing) }
  claim if @hazards.all(hazard => hazard is :stiff(..)) {
    hazards.is_finger_safe(@design, @linkage, @swing)
  }

pub type Review = unbuilt(Snag) | built(Study)

pub fn review(design: Design) -> Review {
  claim if result is :built(study) { study.design == design }
  claim never panics
  claim terminates

  linkage = construction.construct(design) catch snag { return :unbuilt(snag) }
  planned = planner.plan(design, linkage) else return :unbuilt(:no_fit)
  positions = swing.sample(design, linkage, planned)
  found = hazards.find(design, linkage, planned, positions)
  :built(Study { design, linkage, route: planned, swing: positions, hazards: found })
}

pub fn Study.is_accepted(self) -> Bool {
  claim if result { route.is_sound(@design, @linkage, @route) }
  claim if result { hazards.is_clear(@design, @linkage, @swing) }

  // The harm, said without the list of pairs or their gaps: nothing that moves is in the floor.
  claim if result {
    every position in @swing { clearance.is_above_floor(@design, @linkage, position) }
  }

  claim if result {
    every position in @swing { clearance.is_off_chair(@design, position) }
  }

  claim if result {
    every position in @swing { clearance.is_off_obstacles(@design, @linkage, position) }
  }

  claim if result and @design.frame.area is some(area) {
    area.has_well_inside(@linkage.driver_pivot) and area.has_well_inside(@linkage.follower_pivot)
  }

  accepted = @route.defect is none
    and not has_strike(@hazards)
    and @pivot_shortfall(:a) is none
    and @pivot_shortfall(:b) is none
  if accepted {
    prove every position in @swing { clearance.is_above_floor(@design, @linkage, position) } by {
      clearance.floor_is_checked(@design, @linkage, position)
    }

    prove every position in @swing {
      clearance.is_off_chair(@design, position)
        and clearance.is_off_obstacles(@design, @linkage, position)
    } by {
      clearance.rest_is_checked(@design, @linkage, position)
    }
  }

  accepted
}

// How much further into the mounting area a pivot would have to be, if it can't be bolted there.
pub fn Study.pivot_shortfall(self, link: Link) -> F64? {
  claim if result is none and @design.frame.area is some(area) {
    area.has_well_inside(@pivot(link))
  }

  shortfall = (try @design.frame.area).shortfall(@pivot(link))
  if shortfall > 0.0 { shortfall } else { none }
}

pub fn Study.cautions(self) -> List<Caution> {
  claim never panics

  var found = List<Caution>()
  for link in Link.all {
    if @design.frame.area is none and not shapes.is_on_side_panel(@design, @pivot(link)) {
      found.push(:pivot_off_panel(link))
    }
  }

  tucked = shapes.board(@design, @position(@route.start).footrest)
  overhang = settled(max(tucked.from.x, tucked.to.x) + tucked.radius)
  if overhang > tucked_overhang { found.push(:not_tucked(overhang)) }

  // A linkage with a defect never gets to its open pose.
  tilt = settled(@position(@route.end).footrest.heading.degrees())
  if @route.defect is none and tilt.abs() > level_slope { found.push(:not_level(tilt)) }
  found
}

// The last angles that the driver can get to before the links lock, first on the side where the
// route starts and then on the side where it ends. A crank has none.
pub fn Study.lock_angles(self) -> (Int, Int)? {
  claim match result {
    none => every angle: Int { travel.moves_freely(@linkage, angle) }
    some((before, after)) => are_locks(@linkage, min(before, after), max(before, after))
      and (before <= @route.start <= @route.end <= after
        or before >= @route.start >= @route.end >= after)
  }

  :between(low, high) = @route.range else return none
  if @route.end >= @route.start { (low + 1, high - 1) } else { (high - 1, low + 1) }
}

// The links move freely from one angle to the other, and jam within 0.02° beyond each.
spec fn are_locks(linkage: Linkage, least: Int, most: Int) -> Bool {
  travel.jams_within(linkage, least - 2, least - 1)
    and travel.jams_within(linkage, most + 1, most + 2)
    and every angle: Int {
      if least <= angle <= most { travel.moves_freely(linkage, angle) }
    }
}

pub fn Study.pivot(self, link: Link) -> Point { @linkage.pivot(@design.role(link)) }
pub fn Study.length(self, link: Link) -> Spacing { @linkage.length(@design.role(link)) }

// For an angle on the route, or one that's short of a lock.
pub fn Study.position(self, angle: Int) -> Position {
  claim @linkage.holds(result)
  claim if @route.range.has(angle) { @linkage.lean(result) > 0.0 }

  swing.position_at(@linkage, angle)
}
