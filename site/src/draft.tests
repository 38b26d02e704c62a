import ./chambers { chambers }
import ./draft_helpers { Change, apply, between, changed, copied, post_of, room, walled }
import ./helpers { expect_free_gates }
import ./published { published }

test "a new draft has no inner walls, an entrance at the bottom middle and a bell every 3 steps" {
  (size, entrance, doorways) =
    each((sides[0], "C5", 40), (sides[1], "D7", 84), (sides[2], "E9", 144))
  maze = Draft(size).maze
  expect maze.entrance == room(entrance) and maze.steps_per_bell == 3
  expect maze.doorways.size == doorways and maze.gates.is_empty()
}

test "a gate takes down the wall in its doorway, and then refuses a wall or another gate there" {
  var draft = walled(5, "C3-C4")
  gold = Gate { post: post_of("C3"), color: :gold, start: :west, motion: :swings_clockwise }
  draft.hang(gold)
  expect draft.maze.doorways == Draft(5).maze.doorways and draft.maze.gates == [gold]

  before = copy draft
  expect draft.toggle_wall(between("C3-D3")) fails Clash { gate: gold, doorway: between("C3-D3") }
  wheel = Gate { post: post_of("B3"), color: :jade, start: :north, motion: :wheels }
  expect draft.hang(wheel) fails Clash { gate: gold, doorway: between("C3-C4") }
  expect draft == before

  // A gate doesn't clash with the one that it replaces.
  draft.hang(Gate { ..gold, motion: :wheels })
  expect draft.maze.gates == [Gate { ..gold, motion: :wheels }]
}

test "no changes make a gate swing into a wall or another gate, and a refusal changes nothing" (
  size: Side,
  changes: List<Change>,
) {
  var draft = Draft(size)
  for change in changes {
    before = copy draft
    apply(edit draft, change) catch _ { expect draft == before }
    expect_free_gates(draft.maze)
  }
}

test "a copy is the same maze, but for its cord" (size: Side, changes: List<Change>) {
  mazes = chambers.map(it => it.maze) + published.map(it => it.maze())
  for maze in mazes + [changed(Draft(size), changes).maze] {
    expect copied(maze).maze == Maze { ..maze, cord_length: 40 }
  }
}

expect Title.of("🧶".repeat(40)) is not none and Title.of("a".repeat(41)) is none
