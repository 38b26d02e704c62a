import ./chambers { chambers }
import ./draft_helpers {
  Change, apply, between, chamber_copy, changed, copied, mirrored, post_of, room, titled, walled,
  without_wheels,
}
import ./helpers { answers, expect_free_gates, route }
import ./link
import ./model { Model }
import ./plan
import ./published { published }

test "a new draft has no inner walls, an entrance at the bottom middle and a bell every 3 steps" {
  (size, entrance, doorways) =
    each((sides[0], "C5", 40), (sides[1], "D7", 84), (sides[2], "E9", 144))
  maze = Draft(size).maze
  expect maze.entrance == room(entrance) and maze.steps_per_bell == 3
  expect maze.doorways.size == doorways and maze.gates.is_empty()
}

test "a gate takes down the wall in its doorway, and then refuses a wall or another gate there" {
  var draft = walled(5, "C3-C4")
  gold = Gate { post: post_of("C3"), color: :gold, start: :west, motion: :swings_clockwise }
  draft.hang(gold)
  expect draft.maze.doorways == Draft(5).maze.doorways and draft.maze.gates == [gold]

  before = copy draft
  expect draft.toggle_wall(between("C3-D3")) fails Clash { gate: gold, doorway: between("C3-D3") }
  wheel = Gate { post: post_of("B3"), color: :jade, start: :north, motion: :wheels }
  expect draft.hang(wheel) fails Clash { gate: gold, doorway: between("C3-C4") }
  expect draft == before

  // A gate doesn't clash with the one that it replaces.
  draft.hang(Gate { ..gold, motion: :wheels })
  expect draft.maze.gates == [Gate { ..gold, motion: :wheels }]
}

test "no changes make a gate swing into a wall or another gate, and a refusal changes nothing" (
  size: Side,
  changes: List<Change>,
) {
  var draft = Draft(size)
  for change in changes {
    before = copy draft
    apply(edit draft, change) catch _ { expect draft == before }
    expect_free_gates(draft.maze)
  }
}

test "a copy is the same maze, but for its cord" (size: Side, changes: List<Change>) {
  mazes = chambers.map(it => it.maze) + published.map(it => it.maze())
  for maze in mazes + [changed(Draft(size), changes).maze] {
    expect copied(maze).maze == Maze { ..maze, cord_length: 40 }
  }
}

test "in a mirror, chamber 2's gates cross over and swing the other way" {
  image = mirrored(chamber_copy(2)).maze
  expect image.entrance == room("C5")
  expect image.gates == [
    Gate { post: post_of("C2"), color: :gold, start: :north, motion: :swings_counterclockwise },
    Gate { post: post_of("A4"), color: :gold, start: :east, motion: :swings_clockwise },
  ]
}

test "a mirrored draft's drawing has each line backward, and a second mirror brings it back" (
  size: Side,
  changes: List<Change>,
  title: Title,
) {
  draft = titled(without_wheels(changed(Draft(size), changes)), title)
  image = mirrored(draft)
  expect plan.write(image.maze).lines().map(it => it.bytes.reversed().utf8_lossy()).join("\n")
    == plan.write(draft.maze)
  expect image.title == title and image.maze.steps_per_bell == draft.maze.steps_per_bell
  expect mirrored(image) == draft

  // The workshop keeps its draft as a link.
  saved = link.read(link.write(image)) else panic("it was refused")
  expect link.write(mirrored(saved)) == link.write(draft)
}

test "by the model, a mirrored chamber is won only by its old way with left and right exchanged" {
  set_time_limit(2m)
  number = each(1, 2, 3, 4, 5, 8, 9, 10)
  answer = answers[number - 1]
  exchanged = answer.replace("e", "x").replace("w", "e").replace("x", "w")
  image = Maze { ..mirrored(chamber_copy(number)).maze, cord_length: answer.size }
  expect Model(image).ways_through() == [route(exchanged)]
}

test "a draft with a wheel isn't mirrored" {
  number = each(6, 7, 11, 12)
  var draft = chamber_copy(number)
  expect draft.mirror() fails Unmirrorable { wheel: Gate { motion: :wheels, .. } }
  expect draft == chamber_copy(number)
}

expect Title.of("🧶".repeat(40)) is not none and Title.of("a".repeat(41)) is none
