// The construction, as it would be done with a compass: an attachment point's three places, the
// chords between them, and the bisectors that meet at its pivot.
import ../rules/construction
import ../rules/design { Design, Link, Stage }
import ./paths

pub view Compass(design: Design, link: Link) {
  [first, second, third] = Stage.all.map(stage => design.pin(link, stage)) else return

  <g class="compass link-{link.name}">
    <path class="chords" d={paths.line([first, second, third])}/>
    if construction.exact_arm(design, link) is some(arm) {
      <circle class="ring" r={arm.length} transform={paths.translation(arm.pivot)}/>
      <path
        class="bisectors"
        d={paths.line([first.halfway_to(second), arm.pivot, second.halfway_to(third)])}
      />
    }
    for stage in Stage.all {
      <g transform={paths.translation(design.pin(link, stage))}>
        <circle class="place" r="4"/>
        <text x="-20" y="26">"{link.letter}{stage.number}"</text>
      </g>
    }
  </g>
}
