// Tells what a walk has done to the gates, for the page to show and the builder to judge.
import ./bell
import ./maze { Color, Gate }
import ./walk { Walk }

// The step from which this color is jammed. Since the cord stays where it's laid, it stays so.
pub fn jammed_from(walk: Walk, color: Color) -> Int? {
  for step in 1..=walk.length() {
    if bell.is_jammed(walk.cord[..step], walk.maze.gates, color, walk.moves_at(step, color)) {
      return step
    }
  }

  none
}

pub fn moved_at(walk: Walk, step: Int, color: Color) -> Bool {
  walk.moves_at(step, color) != walk.moves_at(step - 1, color)
}

// The gate that the cord wedged first, which is what jammed this color.
pub fn first_wedge(walk: Walk, color: Color) -> Gate? {
  for doorway in walk.cord {
    for gate in walk.maze.gates {
      if gate.color == color and gate.doorway(walk.moves(color) + 1) == doorway { return gate }
    }
  }

  none
}

// A gate that the walk passed while it would have been shut, had a linked gate not been jammed.
pub data HeldGate { gate: Gate, wedge: Gate, step: Int }

pub fn held_gates(walk: Walk) -> List<HeldGate> {
  var held = List<HeldGate>()
  for i, doorway in walk.cord {
    bells = i / walk.maze.steps_per_bell
    gate = walk.maze.gates.first_where(gate => gate.doorway(bells) == doorway) else continue
    wedge = first_wedge(walk, gate.color) else continue
    if wedge != gate { held.push(HeldGate { gate, wedge, step: i + 1 }) }
  }

  held
}
