import ./helpers { courtyard, expect_a_puzzle_of_links, expect_free_gates, route }
import ./plan

const small = Recipe {
  size: 5,
  steps_per_bell: 3,
  swinging: [:gold, :gold],
  wheeling: [:jade],
  length: 11,
  holds: 1,
}

test "a maze that's built has one route, which takes all of the cord and holds a gate" {
  mazes = List.filled_by(30, seed => attempt(small, seed)).filter_map(it => it)
  expect mazes.size >= 5
  for maze in mazes {
    [way] = solver.shortest_routes(maze) else panic("there isn't exactly one route")
    expect way.size == maze.cord_length and way.size >= 11
    expect not estimated_holds(Walk.along(maze, way)).is_empty()
    expect_a_puzzle_of_links(maze)
    expect_free_gates(maze)
  }
}

test "a maze that's built can be drawn and read back" {
  seed = each(0..10)
  maze = attempt(small, seed) else return
  again = plan.read(plan.write(maze), maze.steps_per_bell, maze.cord_length)
  expect again.doorways == maze.doorways and again.entrance == maze.entrance
  expect again.gates.size == 3 and maze.gates.all(gate => again.gates.has(gate))
}

test "a hold is estimated only if the walk passes a gate when it would have been shut" {
  // The far gold gate would have been open again between the second bell and the third.
  expect estimated_holds(Walk.along(courtyard(), route("neennwwws"))).is_empty()

  held = estimated_holds(Walk.along(courtyard(), route("neennwnwwss")))
  expect held.map(it => (it.gate.post, it.wedge.post, it.step))
    == [(Spot { x: 2, y: 4 }, Spot { x: 8, y: 8 }, 11)]
}
