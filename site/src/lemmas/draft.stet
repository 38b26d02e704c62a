// Why a mirrored draft keeps a draft's rules, and comes back at a second mirror.
part of draft

proof fn an_image_keeps_its_gates_apart(maze: Maze, image: Maze) {
  require are_mirror_images(maze, image)
  claim every i, gate in image.gates {
    every j, other in image.gates {
      if meet(gate, other) { meet(maze.gates[i], maze.gates[j]) }
    }
  } by {
    mirrored_gates_stay_apart(maze.gates[i], maze.gates[j], gate, other, maze.size)
  }
}

proof fn mirrored_gates_stay_apart(a: Gate, b: Gate, a_image: Gate, b_image: Gate, size: Int) {
  require mirror.gates_face_each_other(a, a_image, size)
    and mirror.gates_face_each_other(b, b_image, size)
  claim if meet(a_image, b_image) { meet(a, b) }

  prove every i in 0..4 {
    every j in 0..4 {
      if a_image.doorway(i) == b_image.doorway(j) { meet(a, b) }
    }
  } by {
    mirror.gates_face_after(a, a_image, size, i)
    mirror.gates_face_after(b, b_image, size, j)
    prove a.ever_shuts(a.doorway(i)) and b.ever_shuts(b.doorway(j))
  }
}

pub proof fn mirroring_twice_changes_nothing(draft: Draft) {
  claim if twice_mirrored(draft) returns again { again == draft }
}

fn twice_mirrored(draft: Draft) -> Draft {
  // The second mirror is never refused.
  claim fails == any gate in draft.maze.gates { gate.motion == :wheels }

  var again = copy draft
  again.mirror()
  again.mirror()
  again
}
