import ./builder
import ./helpers { answers, expect_a_puzzle_of_links, route }
import ./solver
import ./walk { Walk }

test "each chamber has just one way through, which takes all of the cord" {
  expect chambers.size == answers.size
  for i, chamber in chambers {
    expect solver.shortest_routes(chamber.maze) == [route(answers[i])]
    expect chamber.maze.cord_length == answers[i].size
  }
}

test "each chamber after the first needs a gate to be held open by a linked one" {
  for i in 1..chambers.size {
    expect not builder.estimated_holds(Walk.along(chambers[i].maze, route(answers[i]))).is_empty()
    expect_a_puzzle_of_links(chambers[i].maze)
  }
}

test "no gate swings into a wall, or into another gate's doorway" {
  for chamber in chambers {
    doorways = chamber.maze.gates.flat_map(gate => gate.doorways())
    expect doorways.all(doorway => chamber.maze.doorways.has(doorway))
    expect Set.of(doorways).size == doorways.size
  }
}
