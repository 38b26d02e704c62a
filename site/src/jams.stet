// Tells what a walk has done to the gates, for the page to show and the builder to score.
import ./bell { would_close_on }
import ./maze { Color, Gate }
import ./walk { Walk, a_jam_lasts }

// With the cord as it lay at this step, a bell would have left this color still.
spec fn is_jammed_at(walk: Walk, color: Color, step: Int) -> Bool {
  would_close_on(walk.cord[..step], walk.maze.gates, color, walk.moves_at(step, color))
}

// The step from which this color is jammed. Since the cord stays where it's laid, it stays so.
pub fn jammed_from(walk: Walk, color: Color) -> Int? {
  claim if result is some(from) { 1 <= from <= walk.steps.size }
  claim every step in 0..=walk.steps.size {
    is_jammed_at(walk, color, step) == (result is some(from) and from <= step)
  }

  for step in 1..=walk.length() {
    invariant every earlier in 0..step { not is_jammed_at(walk, color, earlier) }

    if bell.is_jammed(walk.cord[..step], walk.maze.gates, color, walk.moves_at(step, color)) {
      prove every later in step..=walk.steps.size { is_jammed_at(walk, color, later) } by {
        a_jam_lasts(walk, color, step, later)
      }

      return step
    }
  }

  none
}

pub fn moved_at(walk: Walk, step: Int, color: Color) -> Bool {
  walk.moves_at(step, color) != walk.moves_at(step - 1, color)
}

// The gate that the cord wedged first, which is what jammed this color.
pub fn first_wedge(walk: Walk, color: Color) -> Gate? {
  claim (result is not none) == is_jammed_at(walk, color, walk.steps.size)
  claim if result is some(gate) {
    walk.maze.gates.has(gate)
      and gate.color == color
      and walk.cord.has(gate.doorway(walk.moves(color) + 1))
  }

  for doorway in walk.cord {
    for gate in walk.maze.gates {
      if gate.color == color and gate.doorway(walk.moves(color) + 1) == doorway { return gate }
    }
  }

  none
}

// The gates that would have been shut when the walk passed them, if no gates were linked.
pub fn held_from_afar(walk: Walk) -> List<Gate> {
  walk.maze.gates.filter(gate => would_bar_alone(walk, gate))
}

fn would_bar_alone(walk: Walk, gate: Gate) -> Bool {
  var moves = 0
  for i, doorway in walk.cord {
    if gate.doorway(moves) == doorway { return true }
    is_wedged = walk.cord[..i + 1].has(gate.doorway(moves + 1))
    if walk.maze.rings_at(i + 1) and not is_wedged { moves += 1 }
  }

  false
}
