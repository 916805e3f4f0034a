// Puts obstacles just into the path of each moving part, between two of the review's samples. The
// path is the model's, which can stop at any angle.
import math { pi }
import random
import ./design { Design }
import ./frame { Frame }
import ./helpers { abrupt_design, model_of, rail, study_of, tube, wild_design }
import ./model { Bars, Place, Stance, direction, distance, walk }
import ./study { Study }

fn stance_at(bars: Bars, angle: F64) -> Stance {
  bars.stance_at(angle) else panic("the model's links should meet")
}

// The middle and the radius of each round end that moves.
fn tips(bars: Bars, angle: F64) -> [(Place, F64); 4] {
  Stance { driver_pin, follower_pin, board, .. } = stance_at(bars, angle)
  reach = F64(bars.design.board_length) / 2.0 - 20.0
  [
    (walk(board.middle, board.tilt, reach), 20.0),
    (walk(board.middle, board.tilt, -reach), 20.0),
    (driver_pin, 10.0),
    (follower_pin, 10.0),
  ]
}

// The angles of the two samples that a tip moves furthest between.
fn longest_step(found: Study, bars: Bars, tip: Int) -> (F64, F64) {
  angles = found.swing.map(it => F64(it.angle))
  List
      .filled_by(angles.size - 1, i => (angles[i], angles[i + 1]))
      .max_by(((from, to)) => distance(tips(bars, from)[tip].0, tips(bars, to)[tip].0))
    else panic("a sound swing has a step")
}

// A small obstacle that's about half a millimeter into one side of a tip's path.
fn frame_beside(bars: Bars, angle: F64, tip: Int, edit rng: random.Rng) -> Frame? {
  (place, radius) = tips(bars, angle)[tip]
  side = direction(place, tips(bars, angle + 1e-3)[tip].0) + [pi / 2.0, -pi / 2.0][rng.below(2)]
  is_tube = rng.below(2) == 0
  var middle = walk(place, side, radius - 0.5 + if is_tube { 2.5 } else { 0.0 })
  if not is_tube {
    middle = Place { x: middle.x + 3.0 * side.cos().sign(), y: middle.y + 3.0 * side.sin().sign() }
  }

  (x, y) = (try middle.x.round().to_int(), try middle.y.round().to_int())
  if not (-600 <= x <= 800 and 0 <= y <= 800) { return none }
  Frame { obstacles: [if is_tube { tube("Tube", 5, x, y) } else { rail("Rail", 6, 6, x, y) }] }
}

fn least_clearance(bars: Bars, from: F64, to: F64) -> F64 {
  List.filled_by(81, i => bars.clearance(stance_at(bars, from + (to - from) * F64(i) / 80.0))).min()
    else panic("there are 81")
}

// Returns how many of its obstacles are 0.2 mm into a part there, and clear of it at both samples.
fn check_between_samples(design: Design, tries: Int, edit rng: random.Rng) -> Int {
  :built(open) = study.review(design) else return 0
  if not open.is_accepted() { return 0 }
  plain = model_of(design)
  var hidden = 0
  for tip in 0..4 {
    (from, to) = longest_step(open, plain, tip)
    for _ in 0..tries {
      angle = from + (to - from) * (0.2 + 0.6 * rng.float())
      frame = frame_beside(plain, angle, tip, edit rng) else continue
      bars = Bars { ..plain, design: Design { ..design, frame } }
      found = study_of(bars.design)
      if bars.clearance(stance_at(bars, angle)) <= -0.2 {
        expect not found.is_accepted()
        if [from, to].all(it => bars.clearance(stance_at(bars, it)) >= 0.0) { hidden += 1 }
      }

      // Nor is a design refused for a strike that isn't there.
      if found.hazards.first_where(it => it.is_strike()) is some(:strike(_, spot)) {
        (low, high) =
          (min(found.route.start, found.route.end), max(found.route.start, found.route.end))
        near = least_clearance(bars, F64(max(spot.angle - 1, low)), F64(min(spot.angle + 1, high)))
        expect near < max(spot.least, -10.0) + 0.02
      }
    }
  }

  hidden
}

test "no accepted design is 0.2 mm into an obstacle at any angle" {
  set_time_limit(120s)
  var rng = random.new(1)
  for seed in 0..300 { _ = check_between_samples(wild_design(seed), 3, edit rng) }
}

test "even one whose footrest leaps from one sample to the next" {
  set_time_limit(120s)
  var rng = random.new(1), hidden = 0
  for seed in 0..1000 {
    design = abrupt_design(seed)
    if has_leap(design) { hidden += check_between_samples(design, 24, edit rng) }
  }

  expect hidden > 20
}

fn has_leap(design: Design) -> Bool {
  :built(found) = study.review(design) else return false
  toes = found.swing.map(it => design.board_ends(it.footrest).1)
  any i in 1..toes.size { toes[i - 1].distance_to(toes[i]) > 7.0 }
}
