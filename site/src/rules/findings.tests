import ./design { Design, Pose }
import ./helpers { framed, hole, in_random_frame, parallelogram, pose, random_design, tube }
import ./frame { Frame }
import ./examples { starting_design }

fn check_agreement(design: Design) {
  review = study.review(design)
  is_accepted = review is :built(found) and found.is_accepted()
  expect list(review).any(finding => finding.tone == :fault) != is_accepted
  if review is :built(found) {
    for finding in list(review) {
      if finding.angle is some(angle) {
        expect found.route.angle_at(found.route.share_at(angle)) == angle
      }
    }
  }
}

test "a design is refused just when a fault is listed, and each finding can be shown" (seed: Int) {
  check_agreement(random_design(seed))
  check_agreement(in_random_frame(random_design(seed), seed))
}

test "and so is any design at all that the page allows" (design: Design) { check_agreement(design) }

test "each caution has its words" {
  [first, second, third] = parallelogram().poses.map(it => Pose { ..it, x: it.x + 150, tilt: 4 })
    else panic("there are three poses")
  found = list(study.review(Design { ..parallelogram(), poses: [first, second, third] }))
  expect found.any(it => it.title == "Pivot A is off the side panel")
  expect found.any(it => it.detail == "The footrest sticks out 39.8 mm beyond the seat.")
  expect found.any(it => it.detail == "The open footrest is tilted 4.0°.")
}

test "a figure that breaks a limit never seems to meet it" {
  expect rounded_up(3.004) == "3.1" and rounded_down(24.98) == "24.9"
}

test "a bracket that passes within a finger of the seat is a pinch point" {
  // The footrest and both links stay over 25 mm from the seat, but the bracket's edge doesn't.
  (design, detail) = each(
    (
      Design {
        poses: [pose(27, 183, -55), pose(116, 280, -29), pose(132, 481, 0)],
        attachments: [hole(-30, 203), hole(-236, 236)],
      },
      "They close like scissors",
    ),
    (
      Design {
        poses: [pose(10, 148, -75), pose(120, 250, -31), pose(126, 460, 0)],
        attachments: [hole(-60, 110), hole(-224, 222)],
      },
      "The gap closes to 4.9 mm",
    ),
  )

  found = list(study.review(design))
  expect not found.any(it => it.title == "No pinch points")
  expect found.any(it => {
    it.title == "Pinch between the bracket and the seat" and it.detail.starts_with(detail)
  })
}

// The first number in a sentence, without its sign.
fn figure_in(text: Str) -> F64? {
  text
    .replace("°.", "")
    .replace("°,", "")
    .split(' ')
    .list()
    .filter_map(word => word.to_float())
    .first()
    .map(it => it.abs())
}

fn check_figure(found: Study, finding: Finding) {
  figure = figure_in(finding.title + " " + finding.detail) else return
  title = finding.title
  if title.starts_with("Misses") { expect figure > F64(found.design.tolerance) }
  if title.starts_with("Reaches") { expect figure <= F64(found.design.tolerance) }
  if title.contains("strikes") { expect figure > 0.0 }
  if title.starts_with("Pinch") and finding.detail.contains(" mm") {
    expect figure < F64(found.design.finger_gap)
  }

  if title == "Close to locking" { expect figure < 15.0 }
  if title == "Doesn't tuck away" { expect figure > 10.0 }
  if title == "Doesn't finish level" { expect figure > 3.0 }
  if title == "Swings clear" { expect figure <= Gauge.floor.least(found) < figure + 0.1 }
}

test "each finding's figure is on the side of its limit that the finding says" {
  set_time_limit(120s)
  for seed in 0..4000 {
    :built(found) = study.review(random_design(seed)) else continue
    for finding in list(:built(found)) { check_figure(found, finding) }
  }
}

test "an obstacle that's far from the swing changes only the words of Swings clear" {
  (plain, found) =
    (list(study.review(starting_design())), list(study.review(framed([tube("Far", 20, 700, 700)]))))
  expect found[1].detail
    == "It stays 30.8 mm above the floor, and off the seat, the back and the obstacle."
  expect found.filter(it => it.title != "Swings clear")
    == plain.filter(it => it.title != "Swings clear")
}

test "a link that just touches an obstacle pinches, and isn't said to slide past it" {
  frame = Frame { obstacles: [tube("Stop", 20, -100, 320)] }
  found = list(study.review(Design { ..parallelogram(), frame }))
  expect found.first_where(it => it.title == "Pinch between link A and Stop")?.detail
    == "They stay 0.0 mm apart, at the tip of a closing wedge."
}

test "a miss in inches is given in millimeters, and isn't blamed on the unused drilling step" {
  var design = Design { ..starting_design(), tolerance: 1, units: :inches }
  design.poses[1].x = 132
  expect list(study.review(design))[0].detail
    == "The tolerance is 1 mm. Try other points, or a fine drilling step in Millimeters."
}
