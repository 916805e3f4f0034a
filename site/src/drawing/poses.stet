// The three poses and the two attachment points, as handles for a pointer or the arrow keys.
import ../rules/capsules { Plate }
import ../rules/design { Design, Link, Stage }
import ../rules/handles { Handle }
import ../rules/shapes
import ../state/editor
import ./extent
import ./grip { Grip }
import ./paths

pub view Poses(design: Design, on.press: Handle) {
  for stage in Stage.all {
    footrest = design.pose(stage).placement()
    (_, toe) = design.board_ends(footrest)
    knob = extent.knob(design, stage)
    <g class="pose {stage.name}" class.selected={stage == editor.selected}>
      <Grip handle={:body(stage)} label="Move {stage.label}" on.press={on.press(value)}>
        <path class="ghost" d={paths.outline(shapes.board(design, footrest))}/>
        <g class="number" transform={paths.translation(footrest.origin)}>
          <circle r="14"/>
          <text>"{stage.number}"</text>
        </g>
      </Grip>
      <path class="stalk" d={paths.line([toe, knob])}/>
      <Grip handle={:tilt(stage)} label="Tilt {stage.label}" on.press={on.press(value)}>
        <g class="knob" transform={paths.translation(knob)}>
          <circle class="reach" r="22"/>
          <circle r="11"/>
          <path d="M 4.5 -3 A 5.4 5.4 0 1 0 5.2 1.5 M 5 -7 V -2.5 H 0.5"/>
        </g>
      </Grip>
    </g>
  }
  <path class="plate" d="{paths.line(plate(design, editor.selected).corners)} Z"/>
  for link in Link.all {
    <Hole design={design} link={link} on.press={on.press(value)}/>
  }
}

fn plate(design: Design, stage: Stage) -> Plate {
  shapes.bracket(
    design,
    design.pose(stage).placement(),
    design.pin(:a, stage),
    design.pin(:b, stage),
  )
}

view Hole(design: Design, link: Link, on.press: Handle) {
  stage = editor.selected
  pin = design.pin(link, stage)

  <g class="hole link-{link.name}">
    <Grip handle={:hole(stage, link)} label="Move point {link.letter}" on.press={on.press(value)}>
      <g class="letter" transform={paths.translation(pin)}>
        <circle class="reach" r="24"/>
        <circle r="15"/>
        <text>{link.letter}</text>
      </g>
    </Grip>
  </g>
}
