// The room and the chair, which stay still. Only the floor, the seat, the back and the side panel
// count in the checks, and the rest is scenery.
import ../rules/capsules { Capsule }
import ../rules/design { Design }
import ../rules/geometry { Point }
import ../rules/shapes
import ./paths

pub view Room() {
  <defs>
    <pattern id="grid" width="100" height="100" patternUnits="userSpaceOnUse">
      <path class="fine" d="M 0 20 h 100 m 0 20 H 0 m 0 20 h 100 m 0 20 H 0"/>
      <path class="fine" d="M 20 0 v 100 m 20 0 V 0 m 20 0 v 100 m 20 0 V 0"/>
      <path class="coarse" d="M 0 0 h 100 v 100 H 0 Z"/>
    </pattern>
  </defs>
  <rect fill="url(#grid)" x="-6000" y="-6000" width="12000" height="6000"/>
  <rect class="ground" x="-6000" width="12000" height="6000"/>
  <path class="floor-line" d="M -6000 0 H 6000"/>
  for x in -600..=800 by 100 {
    <text class="ruler" x={x} y="46">"{x}"</text>
  }
}

pub view Chair(design: Design) {
  (low, high) = shapes.side_panel(design).corners()
  arm = Capsule {
    from: Point { x: low.x, y: high.y + 130.0 },
    to: Point { x: -50.0, y: high.y + 130.0 },
    radius: 28.0,
  }

  for i, x in [low.x + 30.0, -70.0] key i {
    <path class="leg" d="M {x} {-low.y} h 40 l -7 {low.y} h -26 Z"/>
  }
  <rect class="panel" x={low.x} y={-high.y - 130.0} width={-30.0 - low.x} height="170"/>
  <rect class="panel" x={low.x} y={-high.y} width={high.x - low.x} height={high.y - low.y} rx="10"/>
  <path class="cushion" d={paths.outline(shapes.back(design))}/>
  <path class="cushion seat" d={paths.outline(shapes.seat(design))}/>
  <path class="cushion" d={paths.outline(arm)}/>
}
