// Which moment of the swing is shown, and the animation that moves it.
import math { tau }
import ../rules/design { Stage }
import ../rules/route { Route }
import ./editor

const seconds_there_and_back = 7.0

// A playhead that's on a pose stays with it as the design changes.
type Playhead = pose(Stage) | share(F64)

var playhead = Playhead.pose(:tucked)
pub var is_playing = not Window.matches_media("(prefers-reduced-motion: reduce)")

// For a pose that the linkage never comes to, this shows how far it does get.
pub fn angle_on(route: Route) -> Int {
  match @playhead {
    :pose(stage) => route.stop(stage)?.angle else route.end
    :share(share) => route.angle_at(share)
  }
}

pub fn toggle() { @is_playing = not @is_playing }

pub fn show_pose(stage: Stage) {
  @is_playing = false
  @playhead = :pose(stage)
}

pub fn show_share(share: F64) {
  @is_playing = false
  @playhead = :share(share)
}

pub fn show_angle(angle: Int) {
  if editor.built is some(study) { show_share(study.route.share_at(angle)) }
}

// The driver eases in and out, as a hand would move it.
task play {
  run while @is_playing and editor.built is not none

  route = editor.built?.route else return
  share = route.share_at(angle_on(route))
  var phase = (1.0 - 2.0 * share).acos()
  var last_frame = await Window.next_frame()
  loop {
    now = await Window.next_frame()

    // A hidden tab gets no frames, so a long gap counts as a short one.
    phase += min(now - last_frame, 50.0) / 1000.0 * tau / seconds_there_and_back
    last_frame = now
    @playhead = :share((1.0 - phase.cos()) / 2.0)
  }
}
