// Compares the whole review with the model in model.tests, which shares no code with it.
import ./design { Design }
import ./drilling { Units }
import ./examples { Example, starting_design }
import ./findings
import ./frame { Frame }
import ./geometry { Point }
import ./helpers {
  borderline_design, in_inches, in_random_frame, model_of, parallelogram, raised_design,
  random_design, recliner_design, wild_design,
}
import ./model { Bars, Place }
import ./pairs { Pair }
import ./study { Study }

fn is_same(point: Point, place: Place) -> Bool {
  model.distance(Place { x: point.x, y: point.y }, place) < 1e-6
}

fn check_motion(found: Study, bars: Bars) {
  made = found.linkage
  expect [made.side_panel, made.driver, made.bracket, made.follower].map(it => F64(it) / 80.0)
    == [bars.side_panel, bars.driver, bars.bracket, bars.follower]

  expect is_same(made.driver_pivot, bars.driver_pivot)
  expect is_same(made.follower_pivot, bars.follower_pivot)
  for position in found.swing {
    stance = bars.stance(position.angle) else panic("the model's links should meet")
    tilt = stance.board.tilt
    expect is_same(position.driver_pin, stance.driver_pin)
    expect is_same(position.follower_pin, stance.follower_pin)
    expect is_same(position.footrest.origin, stance.board.middle)
    expect is_same(position.footrest.heading, Place { x: tilt.cos(), y: tilt.sin() })
    expect stance.leverage > 3.0 and made.leverage(position).is_near(stance.leverage, 1e-6)
  }

  for stop in found.route.stops {
    stance = bars.stance(stop.angle) else panic("the model's links should meet")
    expect stop.miss.is_near(bars.misses(stance.board)[Int(stop.stage)], 1e-6)
  }
}

// The model looks ten times a degree, and not at the review's samples.
fn least_clearance(found: Study, bars: Bars) -> F64 {
  (low, high) = (min(found.route.start, found.route.end), max(found.route.start, found.route.end))
  var least = F64.infinity()
  for angle in low..high + 10 by 10 {
    stance = bars.stance(min(angle, high)) else panic("the model's links should meet")
    least = min(least, bars.clearance(stance))
  }

  least
}

type Verdict = unbuilt | unreached | unbolted | struck | accepted

// The model's marks are up to 0.2 mm apart, so it gets half of that as slack either way.
fn checked_verdict(design: Design) -> Verdict {
  (review, tolerance) = (study.review(design), F64(design.tolerance))
  bars = model.build(design) else {
    expect review is :unbuilt(_)
    return :unbuilt
  }

  needed = bars.tolerance_needed()
  :built(found) = review else {
    expect review is :unbuilt(:no_fit) and needed.past > tolerance - 0.1
    return :unbuilt
  }

  check_motion(found, bars)
  if found.route.defect is not none {
    expect not found.is_accepted() and needed.past > tolerance - 0.1
    return :unreached
  }

  expect needed.near <= tolerance + 0.1
  if not bars.can_be_bolted() {
    expect not found.is_accepted()
    return :unbolted
  }

  if found.is_accepted() {
    expect least_clearance(found, bars) > -0.1
    :accepted
  } else {
    expect least_clearance(found, bars) < 0.1
    :struck
  }
}

test "the model finds the parallelogram's links and motion as they are by hand" {
  bars = model_of(parallelogram())
  hanging = bars.stance(9000) else panic("the links should meet")
  expect (bars.side_panel, bars.driver, bars.bracket, bars.follower) == (103.0, 130.0, 103.0, 130.0)
  expect is_same(Point { x: -100.0, y: 210.0 }, hanging.board.middle)
  expect bars.clearance(hanging).is_near(160.0, 1e-6) and bars.tolerance_needed().past < 0.1
}

test "the model agrees about the examples" {
  expect Example.all.map(it => checked_verdict(it.design()))
    == [Verdict.accepted, :accepted, :struck, :unreached, :unreached, :unreached, :unreached]
}

test "and about 3,000 designs, which get every verdict that needs no frame" {
  set_time_limit(120s)
  var verdicts = List<Verdict>()
  for seed in 0..1500 {
    verdicts.extend([checked_verdict(random_design(seed)), checked_verdict(wild_design(seed))])
  }

  for verdict in [Verdict.unbuilt, :unreached, :struck, :accepted] {
    expect verdicts.count(it => it == verdict) > 100
  }
}

test "and about 600 that swing near the chair's back" {
  set_time_limit(120s)
  verdicts = List.filled_by(600, seed => checked_verdict(raised_design(seed)))
  for verdict in [Verdict.struck, :accepted] { expect verdicts.count(it => it == verdict) > 20 }
}

test "and about 400 in a frame" {
  set_time_limit(120s)
  verdicts = List.filled_by(400, seed => {
    design = if seed % 2 == 0 { starting_design() } else { recliner_design(seed) }
    checked_verdict(in_random_frame(design, seed))
  })

  for verdict in [Verdict.unbolted, :struck, :accepted] {
    expect verdicts.count(it => it == verdict) > 40
  }
}

test "and about 1,000 in inches, some of which are judged otherwise in millimeters" {
  set_time_limit(120s)
  var gained = 0, lost = 0
  for seed in 0..1000 {
    plain = if seed % 5 == 0 {
      in_random_frame(recliner_design(seed), seed)
    } else {
      wild_design(seed)
    }

    was_accepted = study.review(plain) is :built(found) and found.is_accepted()
    is_accepted = checked_verdict(in_inches(plain)) == :accepted
    if is_accepted and not was_accepted { gained += 1 }
    if was_accepted and not is_accepted { lost += 1 }
  }

  expect gained > 0 and lost > 0
}

test "and about 600 with a pose right by a lock" {
  set_time_limit(120s)
  verdicts = List.filled_by(600, seed => checked_verdict(borderline_design(seed)))
  for verdict in [Verdict.unreached, :accepted] { expect verdicts.count(it => it == verdict) > 20 }
}

test "and about generated ones" (seed: Int, units: Units) {
  _ = checked_verdict(Design { ..wild_design(seed), units })
}

test "it reaches the poses of any accepted design that the page allows" (design: Design) {
  // Generated numbers are mostly small, so nearly every design is in the floor or in its frame.
  var eased = Design { ..design, frame: Frame {}, tolerance: 25 }
  for edit it in eased.poses { it.y = 800 - it.y }
  for tried in [design, Design { ..design, frame: Frame {} }, eased] {
    :built(found) = study.review(tried) else continue
    if found.is_accepted() { expect checked_verdict(tried) == :accepted }
  }
}

// Returns whether the design was refused for its order, or for a miss.
fn check_reason(design: Design) -> Bool {
  :built(found) = study.review(design) else return false
  if found.route.defect is not some(:out_of_order | :misses(..)) { return false }
  bars = model_of(design)
  start = found.route.start
  low = bars.turn_until_jammed(start, -1) else return true
  high = bars.turn_until_jammed(start, 1) else panic("it jams both ways, or neither")
  nearest = bars.nearest_angles(low, high)
  if found.route.defect is some(:misses(stage, _)) {
    expect low < nearest[Int(stage)] < high
  } else {
    expect nearest.all(angle => low < angle < high)
    expect not (nearest[0] < nearest[1] < nearest[2] or nearest[0] > nearest[1] > nearest[2])
  }

  true
}

test "a pose that's nearest at a lock isn't blamed on its order or a miss, nor is a good order" {
  set_time_limit(120s)
  designs = List.filled_by(300, borderline_design) + List.filled_by(1000, wild_design)
  expect designs.count(check_reason) > 100
}

// The two parts, as the model calls them.
fn names_of(design: Design, pair: Pair) -> (Text, Text) {
  moving: Text = if pair.moving is :link(link) { "link {link.letter}" } else { pair.moving.name }
  match pair.other {
    :link(link) => (moving, "link {link.letter}")
    :obstacle(at) => (moving, design.frame.obstacles[at].name)
    else => (moving, pair.other.name)
  }
}

// The narrowest gap that's reported between two parts.
fn reported_gap(found: Study, names: (Text, Text)) -> F64 {
  var least = F64.infinity()
  for hazard in found.hazards {
    if hazard is :strike(pair, spot) | :pinch(pair, spot, _)
        and names_of(found.design, pair) == names {
      least = min(least, spot.least)
    }
  }

  least
}

fn check_gaps(design: Design) {
  :built(found) = study.review(design) else return
  bars = model_of(design)
  measured = found.swing.map(
    position => bars.gaps(bars.stance(position.angle) else panic("the model's links should meet"))
  )

  finger = F64(design.finger_gap)
  for names, _ in measured[0] {
    least = measured.map(gaps => gaps[names]).min() else panic("a swing has a start")
    expect reported_gap(found, names).clamp(0.0, finger).is_near(least.clamp(0.0, finger), 0.001)

    // The model measures a strike on an obstacle only as far as 10 mm deep.
    if least < 0.0 and design.frame.obstacles.any(it => it.name == names.1) {
      expect max(reported_gap(found, names), -10.0).is_near(max(least, -10.0), 0.001)
    }
  }
}

test "each gap under a finger's width is reported, at the width that the model measures" {
  set_time_limit(120s)
  for seed in 0..300 {
    check_gaps(random_design(seed))
    check_gaps(wild_design(seed))
    check_gaps(recliner_design(seed))
    check_gaps(raised_design(seed))
  }
}

test "so is each gap to an obstacle, and each strike on one" {
  set_time_limit(120s)
  for seed in 0..150 {
    check_gaps(in_random_frame(wild_design(seed), seed))
    check_gaps(in_random_frame(recliner_design(seed), seed + 1000))
  }
}

// A lock's angle is rounded, so the review may stop a hundredth of a degree short of the model.
fn check_locks(found: Study) {
  bars = model_of(found.design)
  (start, end) = (found.route.start, found.route.end)
  way = if end < start { -1 } else { 1 }
  details = findings.of_study(found).map(it => it.detail)
  ahead = bars.turn_until_jammed(start, way) else {
    expect found.lock_angles() is none and details.any(it => it.contains("could turn right round"))
    return
  }

  behind = bars.turn_until_jammed(start, -way) else panic("it jams both ways, or neither")
  (before, after) = found.lock_angles() else panic("the review should find the locks")
  expect (before - behind) * way is 0 | 1 and (ahead - after) * way is 0 | 1

  words = if found.route.defect is none {
    "are {degrees((start - before) * way)} before Tucked, and {degrees((after - end) * way)} past"
  } else {
    "turns {degrees((after - start) * way)} one way, and {degrees((start - before) * way)} the"
  }

  expect details.any(it => it.contains(words))
}

fn degrees(hundredths: Int) -> Text { "{(F64(hundredths) / 100.0).to_fixed(0)}°" }

test "each lock is reported where the model jams, on its own side, whichever way the driver turns" {
  set_time_limit(120s)
  var kinds = Set<(Bool, Bool, Bool)>()
  for seed in 0..1000 {
    :built(found) = study.review(wild_design(seed)) else continue
    check_locks(found)
    route = found.route
    kinds.add((route.end < route.start, route.defect is none, route.range is :endless))
  }

  expect kinds.size == 8
}
