// The classic construction for three poses. An attachment point is in three places, one circle goes
// through those, and its center is the only fixed pivot from which a link can reach them all.
import ./design { Design, Link, Stage }
import ./drilling
import ./geometry { Point }
import ./joints { Bend }
import ./linkage { Arm, Linkage }

// Why no linkage can be made.
pub type Snag =
  | no_pivot(Link)  // The point's three places are in a line, or nearly, or two are the same.
  | short_link(Link)
  | close_holes
  | close_pivots
  | distant_pivots
  | no_fit  // Once they're rounded, the links can't be put together near the first pose.

// The linkage is the one that's drilled from this design's own poses, points and step.
pub spec fn is_made_for(design: Design, linkage: Linkage) -> Bool {
  exact_arm(design, design.driven) is some(driver)
    and exact_arm(design, design.driven.other()) is some(follower)
    and linkage.pitch == design.pitch()
    and linkage.is_drilled_from(driver, follower)
}

pub fn construct(design: Design) -> Linkage fails Snag {
  claim if succeeds { is_made_for(design, result) }
  claim never panics

  driver = exact_arm(design, design.driven) else fail Snag.no_pivot(design.driven)
  follower = exact_arm(design, design.driven.other()) else fail Snag.no_pivot(design.driven.other())

  bend = bend_in(design, :tucked, follower.pivot)
  Linkage.drilled(driver, follower, bend, design.pitch()) else fail snag(design, driver, follower)
}

// A link as it's constructed, before any rounding.
pub fn exact_arm(design: Design, link: Link) -> Arm? {
  claim never panics
  claim if result is some(arm) {
    arm.hole.x == F64(design.attachment(link).along)
      and arm.hole.y == -F64(design.attachment(link).depth)
      and reaches(arm, design.pin(link, :tucked))
  }

  spec is_sliver = geometry.is_sliver(
    design.pin(link, :tucked),
    design.pin(link, :midway),
    design.pin(link, :open),
  )

  claim if result is some(arm) and not is_sliver {
    reaches(arm, design.pin(link, :midway)) and reaches(arm, design.pin(link, :open))
  }

  first = design.pin(link, :tucked)
  pivot = try geometry.circle_center(first, design.pin(link, :midway), design.pin(link, :open))
  length = pivot.distance_to(first)
  if length > drilling.millimeters(drilling.greatest_spacing) { return none }
  proof geometry.stays_within(first, pivot)
  Arm { pivot, length, hole: design.attachment(link).point() }
}

// For a link of 5 mm or more, that's to a thousandth of a millimeter.
spec fn reaches(arm: Arm, pin: Point) -> Bool {
  (geometry.squared_distance(arm.pivot, pin) - arm.length * arm.length).abs() <= 0.01
}

// The bend that the linkage would need to have in a pose.
pub fn bend_in(design: Design, stage: Stage, follower_pivot: Point) -> Bend {
  driver_pin = design.pin(design.driven, stage)
  follower_pin = design.pin(design.driven.other(), stage)
  if (follower_pivot - driver_pin).cross(follower_pin - driver_pin) >= 0.0 { :left } else { :right }
}

// Finds which spacing couldn't be drilled.
fn snag(design: Design, driver: Arm, follower: Arm) -> Snag {
  if rounded(design, driver.hole.distance_to(follower.hole)) < drilling.least_spacing {
    return :close_holes
  }

  for (link, arm) in [(design.driven, driver), (design.driven.other(), follower)] {
    if rounded(design, arm.length) < drilling.least_spacing { return :short_link(link) }
    if rounded(design, arm.length) > drilling.greatest_spacing { return :no_pivot(link) }
  }

  side_panel = rounded(design, driver.pivot.distance_to(follower.pivot))
  if side_panel < drilling.least_spacing { :close_pivots } else { :distant_pivots }
}

fn rounded(design: Design, length: F64) -> Int { drilling.round_to_pitch(length, design.pitch()) }
