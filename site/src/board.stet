// Draws the maze at the step on show.
import ./cues
import ./game
import ./gates { Gates, Sweeps }
import ./maze { Maze }
import ./pointer
import ./shapes { margin }
import ./walk { Walk }

const bell_shape = "M0-.38c.17 0 .22.14.23.28c.01.16.05.22.12.3h-.7c.07-.08.11-.14.12-.3c.01-.14.06-.28.23-.28zM-.09.25a.09.09 0 0 0 .18 0z"

pub view Board() {
  live maze = game.level.maze
  live width = shapes.board_width(@maze)

  <svg
    id="board"
    viewBox="{-margin} {-margin} {@width} {@width}"
    tabindex="0"
    role="application"
    aria-label="A maze of {@maze.size} by {@maze.size} rooms. Walk with the arrow keys."
    class.won={game.seen.has_arrived()}
    class.dragging={pointer.is_dragging}
    on.pointerdown={pointer.press(event)}
    on.pointermove={pointer.move(event)}
    on.pointerup={pointer.release(event)}
    on.pointercancel={pointer.release(event)}
  >
    <Floor maze={@maze}/>
    <Sweeps walk={game.seen}/>
    if game.play.is_looking_back() {
      <path class="cord-to-come" d={shapes.cord(game.play.walk)}/>
    }
    <Cord walk={game.seen}/>
    <Walls maze={@maze}/>
    <Center maze={@maze}/>
    <Gates walk={game.seen}/>
    <Ball walk={game.seen}/>
    if game.hint is some(heading) {
      room = game.seen.room()
      <g class="hint" transform="translate({room.x} {room.y}) rotate({90 * Int(heading)})">
        <path d="M0-2l.48.55h-.28v.5h-.4v-.5h-.28z"/>
      </g>
    }
  </svg>
}

view Floor(maze: Maze) {
  side = 2 * maze.size
  middle = maze.size

  <defs>
    <pattern id="tiles" width="4" height="4" patternUnits="userSpaceOnUse">
      <path class="tile" d="M0 0h2v2H0zM2 2h2v2H2z"/>
    </pattern>
    <pattern id="meander" width=".6667" height="1" patternUnits="userSpaceOnUse">
      <path class="meander" d="M0 .7H.08V.22H.56V.54H.37V.38H.24V.7H.6667"/>
    </pattern>
    <radialGradient id="lamplight" r=".72">
      <stop offset="0" stop-color="#fbf0d6"/>
      <stop offset=".6" stop-color="#f0dcb4"/>
      <stop offset="1" stop-color="#d9b988"/>
    </radialGradient>
    <radialGradient id="glow">
      <stop offset="0" stop-color="#fff6c8"/>
      <stop offset=".35" stop-color="#ffd45e" stop-opacity=".6"/>
      <stop offset="1" stop-color="#ffd45e" stop-opacity="0"/>
    </radialGradient>
  </defs>
  <rect class="frame" x="-1" y="-1" width={side + 2} height={side + 2} rx=".3"/>
  for quarter in 0..4 {
    <g transform="rotate({90 * quarter} {middle} {middle})">
      <rect y="-1" width={side} height="1" fill="url(#meander)"/>
      <circle class="meander" cx="-.5" cy="-.5" r=".2"/>
    </g>
  }
  <rect width={side} height={side} fill="url(#lamplight)"/>
  <rect width={side} height={side} fill="url(#tiles)"/>
  <rect class="porch" x={maze.entrance.x - 1} y={side} width="2" height="1"/>
}

view Walls(maze: Maze) {
  path = shapes.walls(maze)

  <path class="wall-shadow" d={path} transform="translate(.07 .12)"/>
  <path class="wall" d={path}/>
  <path class="wall-top" d={path}/>
}

// The bell hangs over the center.
view Center(maze: Maze) {
  <g class="center" transform="translate({maze.size} {maze.size})">
    <circle class="glow" r="4.5" fill="url(#glow)"/>
    <g class="rays">
      for ray in 0..16 {
        <path class="ray" d="M-.13-.55L0-.82L.13-.55z" transform="rotate({F64(ray) * 22.5})"/>
      }
    </g>
    <circle class="disc" r=".58"/>
    <path class="bell" class.ringing={cues.rings > 0} d={bell_shape} key={cues.rings}/>
    if cues.rings > 0 {
      <circle class="ripple" r={F64(maze.size) * 1.4} key={cues.rings}/>
    }
  </g>
}

// A bead marks each room in which the bell rang.
view Cord(walk: Walk) {
  path = shapes.cord(walk)

  <path class="cord-shadow" d={path} transform="translate(.03 .06)"/>
  <path class="cord" d={path}/>
  <path class="cord-twist" d={path}/>
  <path class="cord-shine" d={path}/>
  if walk.has_arrived() { <path class="cord-gleam" d={path} pathLength="1"/> }
  for step in walk.maze.bell_steps() if step < walk.length() {
    (x, y) = shapes.on_cord(walk, step)
    <g class="bead" transform="translate({x} {y})">
      <circle r=".27"/>
      <path d={bell_shape} transform="scale(.48)"/>
    </g>
  }
  <circle class="peg" cx={walk.maze.entrance.x} cy={F64(2 * walk.maze.size) + margin / 2.0} r=".2"/>
}

// The ball shrinks as it's paid out, and the ring round it has a part lit for each step to the
// bell.
view Ball(walk: Walk) {
  period = walk.maze.steps_per_bell
  left = F64(walk.cord_left()) / F64(max(walk.maze.cord_length, 1))

  <g
    class="ball"
    class.arrived={walk.has_arrived()}
    style.translate="{walk.room().x}px {walk.room().y}px"
  >
    for i in 0..period {
      <circle
        class="count"
        class.lit={i >= walk.length() % period}
        cy="-.66"
        r=".1"
        transform="rotate({(2 * i - period + 1) * 13})"
      />
    }
    <g class="yarn" style.scale={0.5 + 0.5 * left} style.rotate="{walk.length() * 70}deg">
      <circle r=".48"/>
      <path d="M-.45-.12Q0-.3.36-.3M-.46.08Q0-.16.45-.12M-.38.27Q0 .02.46.06M-.02.12Q.02.3-.06.46M.15.08Q.22.26.14.44M-.3-.36Q-.1-.42.15-.44"/>
    </g>
  </g>
}
