// The drawing as a whole.
import ../state/editor
import ../state/playback
import ./chair { Chair, Room }
import ./mechanism { Mechanism, Swing }

pub view Sheet() {
  <div class="sheet">
    <svg
      viewBox="-560 -670 1000 720"
      preserveAspectRatio="xMidYMax meet"
      role="group"
      aria-label="Side view of the chair"
    >
      <Room/>
      <Chair design={editor.design}/>
      if editor.built is some(study) {
        <Swing study={study}/>
        <Mechanism study={study} position={study.position(playback.angle_on(study.route))}/>
      }
    </svg>
  </div>
}
