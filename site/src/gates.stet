// Draws the gates as they stand at the end of a walk.
import ./jams
import ./maze { Color, Gate }
import ./shapes
import ./walk { Walk }

// Each color has a shape too, for those who can't tell the colors apart.
table emblem(color: Color) -> Literal {
  :gold   => "M0-.62a.62.62 0 0 0 0 1.24a.62.62 0 0 0 0-1.24z"
  :jade   => "M0-.78L.72.5H-.72z"
  :azure  => "M-.55-.55h1.1v1.1h-1.1z"
  :violet => "M0-.9L.25-.25L.9 0L.25.25L0 .9L-.25.25L-.9 0L-.25-.25z"
}

pub view Emblem(color: Color) {
  <svg class="emblem {color.name}" viewBox="-1 -1 2 2" aria-hidden="true">
    <path d={emblem(color)}/>
  </svg>
}

// The marks on the floor, which show where each gate will go at the next bell.
pub view Sweeps(walk: Walk) {
  for i, gate in walk.maze.gates key i {
    moves = walk.moves(gate.color)
    (now, next) = (shapes.degrees(gate, moves), shapes.degrees(gate, moves + 1))
    <g
      class="sweep {gate.color.name}"
      class.jammed={walk.is_jammed(gate.color)}
      transform="translate({gate.post.x} {gate.post.y})"
    >
      if gate.motion == :wheels { <circle class="ring" r="1.72"/> }
      <g transform="rotate({now}) scale({if next > now { 1 } else { -1 }} 1)">
        <path class="fan" d="M0 0V-1.72A1.72 1.72 0 0 1 1.72 0z"/>
        <path class="arrow" d="M.3-.8A.85.85 0 0 1 .81-.25m-.22-.12l.22.12l.1-.23"/>
      </g>
      <path class="next" d="M0-.5V-1.75" transform="rotate({next})"/>
    </g>
  }
}

pub view Gates(walk: Walk) {
  step = walk.length()

  for color in walk.maze.colors() {
    if jams.first_wedge(walk, color) is some(gate) { <Wedge walk={walk} gate={gate}/> }
  }
  for i, gate in walk.maze.gates key i {
    is_jammed = walk.is_jammed(gate.color)
    <g
      class="gate {gate.color.name}"
      class.jammed={is_jammed}
      class.straining={walk.maze.rings_at(step) and not jams.moved_at(walk, step, gate.color)}
      transform="translate({gate.post.x} {gate.post.y})"
    >
      <g class="leaf" style.rotate="{shapes.degrees(gate, walk.moves(gate.color))}deg">
        <g class="timber">
          <rect x="-.16" y="-1.82" width=".32" height="1.82" rx=".13"/>
          <path d="M0-.62V-1.7"/>
        </g>
      </g>
      <circle class="hinge" r=".37"/>
      if is_jammed {
        <rect class="lock" x="-.18" y="-.04" width=".36" height=".24" rx=".04"/>
        <path class="shackle" d="M-.1-.04v-.08a.1.1 0 0 1 .2 0v.08"/>
      } else {
        <path class="sign" d={emblem(gate.color)} transform="scale(.27)"/>
      }
    </g>
  }
}

// A knot where the cord wedged a gate, and a line from it to each gate that sticks with it.
view Wedge(walk: Walk, gate: Gate) {
  doorway = gate.doorway(walk.moves(gate.color) + 1)

  <g class="wedge {gate.color.name}">
    for i, other in walk.maze.gates if other.color == gate.color and other != gate key i {
      <path class="link" d={shapes.bowed_line(gate.post, other.post)} pathLength="1"/>
    }
    <g transform="translate({doorway.x} {doorway.y})">
      <g class="knot">
        <circle r=".27"/>
        <path d={emblem(gate.color)} transform="scale(.2)"/>
      </g>
    </g>
  </g>
}
