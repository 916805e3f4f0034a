// Marks on the drawing for the strikes, the pinch points and the locks.
import ../rules/study { Study }
import ../state/editor
import ./captions
import ./paths

const burst = "M 0 -17 L 4 -8 L 14 -11 L 9 -2 L 17 4 L 7 6 L 7 16 L 0 9 L -8 15 L -7 5 L -17 3 L -9 -3 L -13 -12 L -4 -8 Z"

// The links as they'd be at each of their two locks.
pub view Locks(study: Study) {
  (before, after) = study.lock_angles() else return

  <Lock study={study} angle={before}/>
  <Lock study={study} angle={after}/>
}

view Lock(study: Study, angle: Int) {
  position = study.linkage.position(angle) else return
  links = [
    study.linkage.driver_pivot,
    position.driver_pin,
    position.follower_pin,
    study.linkage.follower_pivot,
  ]

  <g
    class="lock"
    class.met={
      study.route.defect is not none and (angle == study.route.end or angle == study.route.start)
    }
  >
    <path class="skeleton" d={paths.line(links)}/>
    <g class="padlock" transform={paths.translation(position.driver_pin)}>
      <circle r="14"/>
      <path d="M -4 -2 v -2.5 a 4 4 0 0 1 8 0 v 2.5"/>
      <rect x="-6.5" y="-2" width="13" height="9.5" rx="1.5"/>
    </g>
  </g>
}

// A mark lights up while the driver's angle is in its stretch of the swing.
pub view Marks(study: Study, angle: Int) {
  for i, hazard in study.hazards key i {
    spot = hazard.spot()
    <g
      class="mark {hazard.name}"
      class.now={spot.spans(angle)}
      transform={paths.translation(spot.at)}
    >
      if hazard.is_strike() { <path d={burst}/> } else { <circle r="23"/> }
    </g>
  }
}

// These are drawn last, so that no pose's outline runs through the words.
pub view Captions(study: Study) {
  live placed = captions.place(study, editor.selected)

  for i, hazard in study.hazards key i {
    caption = @placed[i] else continue
    <text
      class="caption {hazard.name}"
      transform={paths.translation(hazard.spot().at + caption.offset)}
    >
      {caption.text}
    </text>
  }
}
