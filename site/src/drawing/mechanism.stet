// The drilled linkage: the whole of its swing, and its parts at one moment.
import ../rules/design { Link }
import ../rules/linkage { Position }
import ../rules/shapes
import ../rules/study { Study }
import ../rules/swing { thinned }
import ./paths

// Every so many moves of the swing, the footrest leaves a faint outline.
const echo_spacing = 6

pub view Swing(study: Study) {
  (design, swing) = (study.design, study.swing)

  <g class="swing">
    for i, position in thinned(design, study.linkage, swing, echo_spacing) key i {
      <path class="echo" d={paths.outline(shapes.board(design, position.footrest))}/>
    }
    <path class="trace heel" d={paths.line(swing.map(it => design.board_ends(it.footrest).0))}/>
    <path class="trace toe" d={paths.line(swing.map(it => design.board_ends(it.footrest).1))}/>
    for link in Link.all {
      pins = swing.map(it => it.pin(design.role(link)))
      <path class="arc link-{link.name}" d={paths.line(pins)}/>
    }
  </g>
}

pub view Mechanism(study: Study, position: Position) {
  board = shapes.board(study.design, position.footrest)
  bracket =
    shapes.bracket(study.design, position.footrest, position.driver_pin, position.follower_pin)

  <g class="mechanism">
    <path class="bracket" stroke-width={2.0 * bracket.rim} d="{paths.line(bracket.corners)} Z"/>
    <path class="board" d={paths.outline(board)}/>
    for link in Link.all {
      bar = shapes.bar(study.design, study.linkage, position, link)
      <g class="link-{link.name}">
        <path class="bar" d={paths.outline(bar)}/>
        <circle class="pin" r="4.5" transform={paths.translation(bar.to)}/>
        <g class="pivot" transform={paths.translation(bar.from)}>
          <circle r="14"/>
          <path d="M -7 0 h 14 M 0 -7 v 14"/>
        </g>
      </g>
    }
  </g>
}
