// The map of places where an attachment point would give an accepted design.
import ../state/advisor
import ../state/editor
import ./paths

pub view Spots() {
  live footrest = editor.design.pose(editor.selected).placement()

  <g class="spots">
    for i, dot in advisor.dots key i {
      <circle
        class={dot.grade.name}
        r={if dot.grade == :clean { 6.5 } else { 3.5 }}
        transform={paths.translation(@footrest.point(dot.place.point()))}
      />
    }
  </g>
}
