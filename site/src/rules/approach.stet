// How near the drilled linkage comes to one pose. Rounding has changed its lengths, so it no longer
// passes exactly through the pose, and comes nearest at a slightly different angle.
import ./angles { full_turn, half_turn, one_degree }
import ./design { Design, Stage }
import ./geometry { Placement }
import ./linkage { Linkage }
import ./pace
import ./route { Stop, is_in_pose }
import ./swing
import ./travel { Range, Travel }

// How far from the constructed angle a pose is looked for at first.
const search_width = 15 * one_degree

// How far the footrest is from a pose, at whichever of its two ends is further off.
fn miss(design: Design, stage: Stage, footrest: Placement) -> F64 {
  (heel, toe) = design.board_ends(footrest)
  (wanted_heel, wanted_toe) = design.board_ends(design.pose(stage).placement())
  max(heel.distance_to(wanted_heel), toe.distance_to(wanted_toe))
}

fn miss_at(design: Design, linkage: Linkage, stage: Stage, angle: Int) -> F64? {
  position = try linkage.position(angle)
  miss(design, stage, position.footrest)
}

pub fn stop_at(design: Design, linkage: Linkage, stage: Stage, angle: Int) -> Stop {
  proved require travel.moves_freely(linkage, angle)
  claim never panics
  claim result.stage == stage and result.angle == angle
  claim if result.miss <= F64(design.tolerance) { is_in_pose(design, linkage, stage, result) }

  distance = miss_at(design, linkage, stage, angle) else panic("links meet at a free angle")
  Stop { stage, angle, miss: distance }
}

pub fn constructed_angle(design: Design, linkage: Linkage, stage: Stage) -> Int {
  linkage.angle_toward(design.pin(design.driven, stage))
}

// The constructed angle, or if the links lock there, the nearest one at which they don't.
pub fn free_angle(design: Design, linkage: Linkage, stage: Stage) -> Int? {
  claim if result is some(angle) {
    -half_turn <= angle <= half_turn and Travel.of_linkage(linkage).is_free(angle)
  }

  travel = Travel.of_linkage(linkage)
  wanted = constructed_angle(design, linkage, stage)
  for offset in 0..=search_width {
    if travel.is_free(wanted + offset) { return within_half_turn(wanted + offset) }
    if travel.is_free(wanted - offset) { return within_half_turn(wanted - offset) }
  }

  none
}

fn within_half_turn(angle: Int) -> Int { (angle + half_turn).floor_mod(full_turn) - half_turn }

// Walks from an angle toward the smallest miss, in ever shorter strides, and never past a lock.
pub fn refine_angle(
  design: Design,
  linkage: Linkage,
  range: Range,
  stage: Stage,
  from: Int,
) -> Int {
  proved require from.abs() <= full_turn
  claim never panics
  claim if range.has(from) { range.has(result) }
  claim (result - from).abs() <= search_width

  var best = from, stride = 128
  var least = miss_at(design, linkage, stage, from) else F64.infinity()
  while stride > 0 {
    decreases (stride, least.ordered_bits())

    before = best
    for angle in [before - stride, before + stride] {
      if (angle - from).abs() > search_width or not range.has(angle) { continue }
      distance = miss_at(design, linkage, stage, angle) else continue
      if distance < least { (best, least) = (angle, distance) }
    }

    if best == before { stride /= 2 }
  }

  best
}

// A pass is an angle at which the footrest stops getting nearer to a pose, even if it's an end of
// the range's span that stops it. This finds every pass that comes within `limit` of the pose.
pub fn passes_within(
  design: Design,
  linkage: Linkage,
  range: Range,
  stage: Stage,
  limit: F64,
) -> List<Int> {
  proved require travel.is_free_range(linkage, range)
  claim never panics
  claim every angle in result { range.has(angle) and angle.abs() <= full_turn }

  (first, last) = range.span()
  var found = List<Int>(), angle = first, before = F64.infinity()
  while angle <= last {
    position = swing.position_at(linkage, angle)
    distance = miss(design, stage, position.footrest)
    if distance > limit {
      turn = pace.safe_turn(design, linkage, position, :footrest, distance - limit)
      angle += turn.floor().to_int_clamped(1, full_turn)
    } else {
      if distance < before {
        // It's still getting nearer, so the angle just before wasn't a pass.
        if found.last() == angle - 1 { _ = found.pop() }
        found.push(angle)
      }

      angle += 1
    }

    before = distance
  }

  found
}

// Of all the passes in a range, the one that comes nearest to the pose.
pub fn closest_pass(design: Design, linkage: Linkage, range: Range, stage: Stage) -> Int? {
  proved require travel.is_free_range(linkage, range)
  claim never panics
  claim if result is some(angle) { range.has(angle) and angle.abs() <= full_turn }

  // A quick look first leaves little of the range to search.
  (first, last) = range.span()
  var limit = F64.infinity()
  for angle in first..=last by one_degree {
    limit = min(limit, miss_at(design, linkage, stage, angle) else continue)
  }

  passes_within(design, linkage, range, stage, limit)
    .min_by(angle => miss(design, stage, swing.position_at(linkage, angle).footrest))
}
