// Why a maze's mirror image is the same puzzle.
part of mirror

import ../bell { would_close_on }
import ../grid { Heading }
import ../maze { Color }
import ../walk { Walk }

// Left and right are exchanged, and up and down aren't.
spec fn are_exchanged(a: Heading, b: Heading) -> Bool { a.dx + b.dx == 0 and a.dy == b.dy }

// Any walk can be taken in the mirror with left and right exchanged, and wins just if it did. That
// goes for either maze of the two, so the mirror gains no way, and loses none.
pub proof fn a_mirror_has_the_same_walks(walk: Walk, image: Maze, route: [Heading]) {
  require are_mirror_images(walk.maze, image) or are_mirror_images(image, walk.maze)
  require route.size == walk.steps.size
  require every i, step in walk.steps { are_exchanged(step.heading, route[i]) }
  claim if Walk.along(image, route) returns other {
    other.steps.size == walk.steps.size and other.has_arrived() == walk.has_arrived()
  }

  if Walk.along(image, route) returns other {
    mirrored_walks_keep_in_step(walk, other, other.steps.size)

    // `along` stops early only at a step that's refused, and this one can't be.
    if other.steps.size < route.size {
      a_mirrored_step_can_be_taken(walk, other, route[other.steps.size])
    }
  }
}

proof fn mirrored_walks_keep_in_step(a: Walk, b: Walk, step: Size) {
  require are_mirror_images(a.maze, b.maze) and step <= a.steps.size and step <= b.steps.size
  require every i in 0..step { are_exchanged(a.steps[i].heading, b.steps[i].heading) }
  claim every i in 0..=step { face_each_other(a.room_at(i), b.room_at(i), a.maze.size) }
  claim every i in 0..step { face_each_other(a.cord[i], b.cord[i], a.maze.size) }
  claim every color: Color { a.moves_at(step, color) == b.moves_at(step, color) }

  if step > 0 {
    mirrored_walks_keep_in_step(a, b, step - 1)
    prove every color: Color { a.moves_at(step, color) == b.moves_at(step, color) } by {
      a_mirrored_cord_jams_too(
        a.maze,
        b.maze,
        a.cord[..step],
        b.cord[..step],
        color,
        a.moves_at(step - 1, color),
      )
      a_mirrored_cord_jams_too(
        b.maze,
        a.maze,
        b.cord[..step],
        a.cord[..step],
        color,
        a.moves_at(step - 1, color),
      )
    }
  }
}

proof fn a_mirrored_cord_jams_too(
  a: Maze,
  b: Maze,
  cord: [Spot],
  image: [Spot],
  color: Color,
  moves: Size,
) {
  require are_mirror_images(a, b) and cord.size == image.size
  require every i, doorway in cord { face_each_other(doorway, image[i], a.size) }
  claim if would_close_on(cord, a.gates, color, moves) {
    would_close_on(image, b.gates, color, moves)
  }

  prove every i, gate in a.gates {
    if cord.has(gate.doorway(moves + 1)) { image.has(b.gates[i].doorway(moves + 1)) }
  } by {
    prove gates_face_each_other(gate, b.gates[i], a.size)
    prove face_each_other(gate.doorway(moves + 1), b.gates[i].doorway(moves + 1), a.size)
  }
}

// The next step of one walk is open to another that has mirrored it so far.
proof fn a_mirrored_step_can_be_taken(whole: Walk, part: Walk, heading: Heading) {
  spec step = part.steps.size

  require are_mirror_images(whole.maze, part.maze) and step < whole.steps.size
  require every i in 0..step { are_exchanged(whole.steps[i].heading, part.steps[i].heading) }
  require are_exchanged(whole.steps[step].heading, heading)

  claim part.may_go(heading)

  mirrored_walks_keep_in_step(whole, part, step)
  spec doorway = part.room().beside(heading)
  prove face_each_other(whole.cord[step], doorway, whole.maze.size)
  prove part.maze.doorways.has(doorway)
  prove every i, gate in part.maze.gates {
    gate.doorway(part.moves_at(step, gate.color)) != doorway
  } by {
    prove face_each_other(
      whole.maze.gates[i].doorway(whole.moves_at(step, gate.color)),
      gate.doorway(whole.moves_at(step, gate.color)),
      whole.maze.size,
    )
  }
}

pub proof fn gates_face_after(a: Gate, b: Gate, size: Int, moves: Size) {
  require gates_face_each_other(a, b, size)
  claim face_each_other(a.doorway(moves), b.doorway(moves), size)
}
