// Draws the parts of a maze that never move.
import ./maze { Maze }
import ./shapes

pub const bell_shape = "M0-.38c.17 0 .22.14.23.28c.01.16.05.22.12.3h-.7c.07-.08.11-.14.12-.3c.01-.14.06-.28.23-.28zM-.09.25a.09.09 0 0 0 .18 0z"

// The page draws this once, and every picture of a maze uses it.
pub view Paints() {
  <svg class="paints" aria-hidden="true">
    <defs>
      <pattern id="tiles" width="4" height="4" patternUnits="userSpaceOnUse">
        <path class="tile" d="M0 0h2v2H0zM2 2h2v2H2z"/>
      </pattern>
      <pattern id="meander" width=".6667" height="1" patternUnits="userSpaceOnUse">
        <path class="meander" d="M0 .7H.08V.22H.56V.54H.37V.38H.24V.7H.6667"/>
      </pattern>
      <radialGradient id="lamplight" r=".72">
        <stop offset="0" stop-color="#fbf0d6"/>
        <stop offset=".6" stop-color="#f0dcb4"/>
        <stop offset="1" stop-color="#d9b988"/>
      </radialGradient>
      <radialGradient id="glow">
        <stop offset="0" stop-color="#fff6c8"/>
        <stop offset=".35" stop-color="#ffd45e" stop-opacity=".6"/>
        <stop offset="1" stop-color="#ffd45e" stop-opacity="0"/>
      </radialGradient>
    </defs>
  </svg>
}

pub view Floor(maze: Maze) {
  side = 2 * maze.size
  middle = maze.size

  <rect class="frame" x="-1" y="-1" width={side + 2} height={side + 2} rx=".3"/>
  for quarter in 0..4 {
    <g transform="rotate({90 * quarter} {middle} {middle})">
      <rect y="-1" width={side} height="1" fill="url(#meander)"/>
      <circle class="meander" cx="-.5" cy="-.5" r=".2"/>
    </g>
  }
  <rect width={side} height={side} fill="url(#lamplight)"/>
  <rect width={side} height={side} fill="url(#tiles)"/>
  <rect class="porch" x={maze.entrance.x - 1} y={side} width="2" height="1"/>
}

pub view Walls(maze: Maze) {
  path = shapes.walls(maze)

  <path class="wall-shadow" d={path} transform="translate(.07 .12)"/>
  <path class="wall" d={path}/>
  <path class="wall-top" d={path}/>
}

// The bell hangs over the center. It swings, and sends out a ripple, whenever `rings` goes up.
pub view Center(maze: Maze, rings: Int, is_reached: Bool) {
  <g class="center" class.won={is_reached} transform="translate({maze.size} {maze.size})">
    <circle class="glow" r="4.5" fill="url(#glow)"/>
    <g class="rays">
      for ray in 0..16 {
        <path class="ray" d="M-.13-.55L0-.82L.13-.55z" transform="rotate({F64(ray) * 22.5})"/>
      }
    </g>
    <circle class="disc" r=".58"/>
    <path class="bell" class.ringing={rings > 0} d={bell_shape} key={rings}/>
    if rings > 0 {
      <circle class="ripple" r={F64(maze.size) * 1.4} key={rings}/>
    }
  </g>
}
