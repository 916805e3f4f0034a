// A review, put into the designer's words.
import ./angles { one_degree }
import ./construction { Snag }
import ./design { Design, Link }
import ./frame
import ./gauges { Gauge }
import ./hazards { Closing, Hazard, Spot, has_strike }
import ./pairs { Mover, Neighbor, Pair }
import ./route { Defect }
import ./study { Caution, Review, Study }

// A fault refuses the design, and a caution doesn't.
pub type Tone = fault | caution | good

// `angle` is the driver's angle at the moment that the finding is about, and `pair` has the parts
// that strike or pinch.
pub data Finding { tone: Tone, title: Text, detail: Text, angle: Int? = none, pair: Pair? = none }

// What a finding is about, which stays the same when an obstacle is renamed.
pub fn Finding.topic(self) -> (Text, Pair?) {
  (if @pair is none { @title } else { @tone.name }, @pair)
}

pub fn list(review: Review) -> List<Finding> {
  match review {
    :unbuilt(snag) => [of_snag(snag)]
    :built(study) => of_study(study)
  }
}

// Every check has at least one finding, even if it passes. The worst come first.
pub fn of_study(study: Study) -> List<Finding> {
  var found: List<Finding> = [of_route(study)]
  found.append(study.hazards.map(hazard => of_hazard(study, hazard)))
  found.append(Link.all.filter_map(link => of_pivot(study, link)))
  found.append(study.cautions().map(of_caution))
  found.append(passed_checks(study))
  found.push(of_locks(study))
  found.sorted_by(finding => Int(finding.tone))
}

// What the page shows as warnings, in its order.
pub fn warnings(study: Study) -> List<Finding> {
  of_study(study).filter(finding => finding.tone == :caution)
}

fn of_snag(snag: Snag) -> Finding {
  (title, detail): (Text, Text) = match snag {
    :no_pivot(link) => (
      "Point {link.letter} has no pivot",
      "No circle of a useful size goes through its three places. Move the point, or a pose.",
    )
    :short_link(link) => (
      "Link {link.letter} is too short to drill",
      "Its holes round to under 10 mm apart. Move point {link.letter}, or spread the poses.",
    )
    :close_holes => (
      "Points A and B are too close",
      "Their holes round to under 10 mm apart. Move one away from the other.",
    )
    :close_pivots => (
      "The fixed pivots are too close",
      "Their holes round to under 10 mm apart, so the poses are nearly those of a plain hinge.",
    )
    :distant_pivots => ("The fixed pivots are over 2 m apart", "Move an attachment point.")
    :no_fit => (
      "The links jam in the Tucked pose",
      "Once they're rounded, they lock there or don't meet. Move an attachment point.",
    )
  }

  Finding { tone: :fault, title, detail }
}

fn of_route(study: Study) -> Finding {
  if study.route.defect is some(defect) { return of_defect(study, defect) }
  misses = study.route.stops.map(stop => stop.miss.to_fixed(1))
  Finding {
    tone: :good,
    title: "Reaches all three poses, in order",
    detail: "As drilled, it's off by {misses[0]}, {misses[1]} and {misses[2]} mm.",
  }
}

fn of_defect(study: Study, defect: Defect) -> Finding {
  route = study.route
  (title, detail, angle): (Text, Text, Int) = match defect {
    :locks_before(stage) => (
      "Locks short of {stage.label}",
      "Points A and B come into line with link {study.design.driven.other().letter}, and the"
        + " driven link can't push past that.",
      route.stop(stage)?.angle else route.end,
    )
    :needs_taking_apart(stage) => (
      "Has to be taken apart to reach {stage.label}",
      "The links fit that pose, but no motion leads there from Tucked.",
      route.end,
    )
    :out_of_order => (
      "Meets the poses out of order",
      "Turning one way, the driven link doesn't come to Midway and then to Open.",
      route.end,
    )
    :misses(stage, distance) => (
      "Misses {stage.label} by {rounded_up(distance)} mm",
      "The tolerance is {study.design.tolerance} mm. {advice_on_miss(study.design)}",
      route.stop(stage)?.angle else route.end,
    )
  }

  Finding { tone: :fault, title, detail, angle }
}

fn advice_on_miss(design: Design) -> Str {
  match design.units {
    :millimeters => "Try a finer drilling step, or other points."
    :inches => "Try other points, or a fine drilling step in Millimeters."
  }
}

fn of_hazard(study: Study, hazard: Hazard) -> Finding {
  (design, spot) = (study.design, hazard.spot())
  moment = moment_at(study, spot.angle)
  (title, detail): (Text, Text) = match hazard {
    :strike(pair, _) => (
      "{subject(pair.moving)} strikes {name(design, pair.other)}",
      "It goes {rounded_up(-spot.least)} mm deep, {moment}.",
    )
    :pinch(pair, _, closing) => (
      "Pinch between {mover_name(pair.moving)} and {name(design, pair.other)}",
      pinch_detail(pair, spot, closing, moment),
    )
    :stiff(_) => ("Close to locking", "Leverage falls to {rounded_down(spot.least)}°, {moment}.")
  }

  Finding {
    tone: if hazard.is_strike() { :fault } else { :caution },
    title,
    detail,
    angle: spot.angle,
    pair: if hazard is :strike(pair, _) | :pinch(pair, _, _) { pair } else { none },
  }
}

fn pinch_detail(pair: Pair, spot: Spot, closing: Closing, moment: Str) -> Text {
  // A part may just touch an obstacle, but never slides past one.
  is_shearing = spot.least <= 0.0 and pair.other is not :obstacle(_)
  way = match closing {
    :opening => "as it opens"
    :tucking => "as it tucks"
    :both => "both ways"
    :steady if is_shearing => return "They overlap throughout, and slide like scissors."
    :steady =>
      return "They stay {rounded_down(spot.least)} mm apart, at the tip of a closing wedge."
  }

  if is_shearing {
    "They close like scissors {way}, {moment}."
  } else {
    "The gap closes to {rounded_down(spot.least)} mm {way}, {moment}."
  }
}

fn of_pivot(study: Study, link: Link) -> Finding? {
  shortfall = try study.pivot_shortfall(link)
  Finding {
    tone: :fault,
    title: "Pivot {link.letter} is outside the mounting area",
    detail: "It's {rounded_up(shortfall)} mm short of being {frame.pivot_margin} mm inside every edge.",
  }
}

fn of_caution(caution: Caution) -> Finding {
  (title, detail): (Text, Text) = match caution {
    :pivot_off_panel(link) => (
      "Pivot {link.letter} is off the side panel",
      "There's nothing there to bolt it to, so it would need a bracket.",
    )
    :not_tucked(overhang) =>
      ("Doesn't tuck away", "The footrest sticks out {rounded_up(overhang)} mm beyond the seat.")
    :not_level(tilt) => (
      "Doesn't finish level",
      "The open footrest is tilted {if tilt < 0.0 { "-" } else { "" }}{rounded_up(tilt.abs())}°.",
    )
  }

  Finding { tone: :caution, title, detail }
}

// A swing with a defect isn't the one that was wanted, so it's no comfort that it's clear.
fn passed_checks(study: Study) -> List<Finding> {
  var passed = List<Finding>()
  if study.route.defect is not none or has_strike(study.hazards) { return passed }
  floor = rounded_down(Gauge.floor.least(study))
  avoided = match study.design.frame.obstacles.size {
    0 => "the seat and the back"
    1 => "the seat, the back and the obstacle"
    else => "the seat, the back and the obstacles"
  }

  passed.push(Finding {
    tone: :good,
    title: "Swings clear",
    detail: "It stays {floor} mm above the floor, and off {avoided}.",
  })

  if not study.hazards.any(it => it is :pinch(..)) {
    detail =
      "No gap closes to under {study.design.finger_gap} mm. Parts that slide over the bracket"
        + " or the chair's sides aren't checked for that."
    passed.push(Finding { tone: :good, title: "No pinch points", detail })
  }

  passed
}

fn of_locks(study: Study) -> Finding {
  (route, driven) = (study.route, study.design.driven.letter)
  (before, after) = study.lock_angles() else return Finding {
    tone: :good,
    title: "Never locks",
    detail: "Link {driven} could turn right round without the links locking.",
  }

  if route.defect is not none {
    return Finding {
      tone: :caution,
      title: "Locks at two positions",
      detail: "From Tucked, link {driven} turns {degrees_between(route.start, after)} one way, and"
        + " {degrees_between(route.start, before)} the other.",
    }
  }

  Finding {
    tone: :good,
    title: "Locks only outside its swing",
    detail: "The locks are {degrees_between(before, route.start)} before Tucked, and"
      + " {degrees_between(route.end, after)} past Open.",
  }
}

fn moment_at(study: Study, angle: Int) -> Text {
  route = study.route
  if angle == route.start { return "at Tucked" }
  if angle == route.end and route.defect is none { return "at Open" }
  "{degrees_between(route.start, angle)} into the swing"
}

// A figure that breaks a limit is rounded away from it, so that it never seems to meet it.
fn rounded_up(number: F64) -> Text { ((number * 10.0).ceil() / 10.0).to_fixed(1) }

pub fn rounded_down(number: F64) -> Text { ((number * 10.0).floor() / 10.0).to_fixed(1) }

fn degrees_between(from: Int, to: Int) -> Text {
  "{(F64((to - from).abs()) / F64(one_degree)).to_fixed(0)}°"
}

fn name(design: Design, part: Neighbor) -> Text {
  match part {
    :link(link) => "link {link.letter}"
    :obstacle(at) => design.frame.obstacles[at].name
    else => "the {part.name}"
  }
}

fn mover_name(part: Mover) -> Text {
  if part is :link(link) { "link {link.letter}" } else { "the {part.name}" }
}

fn subject(part: Mover) -> Text {
  if part is :link(link) { "Link {link.letter}" } else { "The {part.name}" }
}
