// Draws the cord, and the ball that it comes from.
import ./masonry { bell_shape }
import ./shapes { margin }
import ./walk { Walk }

// A bead marks each room in which the bell rang.
pub view Cord(walk: Walk) {
  path = shapes.cord(walk)

  <path class="cord-shadow" d={path} transform="translate(.03 .06)"/>
  <path class="cord" d={path}/>
  <path class="cord-twist" d={path}/>
  <path class="cord-shine" d={path}/>
  if walk.has_arrived() { <path class="cord-gleam" d={path} pathLength="1"/> }
  for step in walk.maze.bell_steps() if step < walk.length() {
    (x, y) = shapes.on_cord(walk, step)
    <g class="bead" transform="translate({x} {y})">
      <circle r=".27"/>
      <path d={bell_shape} transform="scale(.48)"/>
    </g>
  }
  <circle class="peg" cx={walk.maze.entrance.x} cy={F64(2 * walk.maze.size) + margin / 2.0} r=".2"/>
}

// The ball shrinks as it's paid out, and the ring round it has a part lit for each step to the
// bell.
pub view Ball(walk: Walk) {
  period = walk.maze.steps_per_bell
  left = F64(walk.cord_left()) / F64(max(walk.maze.cord_length, 1))

  <g
    class="ball"
    class.arrived={walk.has_arrived()}
    style.translate="{walk.room().x}px {walk.room().y}px"
  >
    for i in 0..period {
      <path class="count" class.lit={i >= walk.length() % period} d={shapes.ring_part(i, period)}/>
    }
    <g class="yarn" style.scale={0.5 + 0.5 * left} style.rotate="{walk.length() * 70}deg">
      <circle r=".48"/>
      <path d="M-.45-.12Q0-.3.36-.3M-.46.08Q0-.16.45-.12M-.38.27Q0 .02.46.06M-.02.12Q.02.3-.06.46M.15.08Q.22.26.14.44M-.3-.36Q-.1-.42.15-.44"/>
    </g>
  </g>
}
