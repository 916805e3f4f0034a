// The chair's frame: the mounting area and the obstacles, each of which is a handle.
import ../rules/blocks { Block }
import ../rules/frame { Area, Frame, Obstacle }
import ../rules/handles { Handle }
import ./grip { Grip }
import ./lettering { Patch }
import ./paths

pub view Framework(frame: Frame, on.press: Handle) {
  // A small obstacle goes on top of a large one, so that both can be caught.
  live largest_first = List
    .filled_by(frame.obstacles.size, at => at)
    .sorted_by(at => -Patch.of_block(Block.of(frame.obstacles[at])).half.length())

  if frame.area is some(area) {
    <Grip handle={:area} label="Move the mounting area" on.press={on.press(value)}>
      <MountingArea area={area}/>
    </Grip>
  }
  for at in @largest_first {
    obstacle = frame.obstacles[at]
    <Grip handle={:obstacle(at)} label="Move {obstacle.name}" on.press={on.press(value)}>
      <Section obstacle={obstacle}/>
    </Grip>
  }
}

view MountingArea(area: Area) {
  <rect
    class="mounting-area"
    x={area.rear}
    y={-area.top}
    width={area.front - area.rear}
    height={area.top - area.bottom}
  />
}

view Section(obstacle: Obstacle) {
  Block { middle, half, radius } = Block.of(obstacle)

  <g class="section" transform={paths.translation(middle)}>
    <circle class="reach" r="16"/>
    if obstacle.shape is :tube(_) {
      <circle class="solid" r={radius}/>
    } else {
      <rect class="solid" x={-half.x} y={-half.y} width={2.0 * half.x} height={2.0 * half.y}/>
    }
  </g>
}

// These are drawn over the linkage and the marks, which would hide them.
pub view Names(frame: Frame) {
  for obstacle in frame.obstacles key obstacle.name {
    <text class="obstacle-name" transform={paths.translation(Patch.of_name(obstacle).middle)}>
      {obstacle.name}
    </text>
  }
}
