// Flips a maze from left to right.
import ./grid { Spot }
import ./maze { Gate, Maze, Motion }

part lemmas/mirror

// A wheel always goes clockwise, so a maze that has one has no mirror image.
pub fn image_of(maze: Maze) -> Maze {
  proved require every gate in maze.gates { gate.motion != :wheels }
  claim are_mirror_images(maze, result)

  Maze {
    ..maze,
    entrance: maze.entrance.mirrored(maze.size),
    doorways: mirrored_doorways(maze.doorways, maze.size),
    gates: maze.gates.map(it => mirrored_gate(it, maze.size)),
  }
}

fn mirrored_doorways(doorways: Set<Spot>, size: Int) -> Set<Spot> {
  claim every doorway in doorways {
    any image in result { face_each_other(doorway, image, size) }
  }

  claim every image in result {
    any doorway in doorways { face_each_other(doorway, image, size) }
  }

  var mirrored = Set<Spot>()
  for doorway in doorways { mirrored.add(doorway.mirrored(size)) }
  mirrored
}

fn mirrored_gate(gate: Gate, size: Int) -> Gate {
  require gate.motion != :wheels
  claim gates_face_each_other(gate, result, size)

  motion: Motion = if gate.motion == :swings_clockwise {
    :swings_counterclockwise
  } else {
    :swings_clockwise
  }

  Gate { ..gate, post: gate.post.mirrored(size), start: gate.start.mirrored(), motion }
}

// They're in one row, and as far from the left wall as the other is from the right.
pub spec fn face_each_other(a: Spot, b: Spot, size: Int) -> Bool {
  a.y == b.y and a.x + b.x == 2 * size
}

// They do so however often they've moved.
pub spec fn gates_face_each_other(a: Gate, b: Gate, size: Int) -> Bool {
  a.color == b.color
    and face_each_other(a.post, b.post, size)
    and every moves: Size { face_each_other(a.doorway(moves), b.doorway(moves), size) }
}

pub spec fn are_mirror_images(a: Maze, b: Maze) -> Bool {
  a.size == b.size
    and a.steps_per_bell == b.steps_per_bell
    and a.cord_length == b.cord_length
    and face_each_other(a.entrance, b.entrance, a.size)
    and (every one in a.doorways {
      any other in b.doorways { face_each_other(one, other, a.size) }
    })
    and (every other in b.doorways {
      any one in a.doorways { face_each_other(one, other, a.size) }
    })
    and a.gates.size == b.gates.size
    and every i, gate in a.gates { gates_face_each_other(gate, b.gates[i], a.size) }
}
