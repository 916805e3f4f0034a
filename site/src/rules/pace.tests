import random
import ./helpers { abrupt_design, model_of, wild_design }
import ./model { Bars, Place, distance, walk }
import ./study

// Points that a part lies between, as the model has them.
fn corners(bars: Bars, angle: F64, part: Mover) -> List<Place> {
  stance = bars.stance_at(angle) else panic("the model's links should meet")
  if part == :link(bars.design.driven) { return [stance.driver_pin] }
  if part is :link(_) { return [stance.follower_pin] }
  (board, half) = (stance.board, F64(bars.design.board_length) / 2.0)
  [
    walk(board.middle, board.tilt, half),
    walk(board.middle, board.tilt, -half),
    stance.driver_pin,
    stance.follower_pin,
  ]
}

fn check_turns(design: Design, edit rng: random.Rng) {
  :built(found) = study.review(design) else return
  bars = model_of(design)
  (before, after) = found.lock_angles() else (-18_000, 18_000)
  (low, high) = (min(before, after), max(before, after))
  for from in [low, high, low + rng.below(high - low + 1), min(low + rng.below(100), high)] {
    for part in [Mover.footrest, :bracket, :link(:a), :link(:b)] {
      room = [0.005, 0.2, 5.0, 50.0, 500.0][rng.below(5)]
      turn = safe_turn(design, found.linkage, found.position(from), part, room)
      start = corners(bars, F64(from), part)
      expect turn > 0.0
      for step in -10..=10 {
        angle = (F64(from) + turn * F64(step) / 10.0).clamp(F64(low), F64(high))
        for i, corner in corners(bars, angle, part) {
          expect distance(start[i], corner) <= room + 1e-6
        }
      }
    }
  }
}

test "within a safe turn no part moves further than its room, even right by a lock" {
  set_time_limit(120s)
  var rng = random.new(1)
  for seed in 0..500 {
    check_turns(wild_design(seed), edit rng)
    check_turns(abrupt_design(seed), edit rng)
  }
}
