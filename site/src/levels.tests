import ./helpers { expect_a_puzzle_of_links, expect_free_gates, route, thirteenth_answer }
import ./maze { Maze }
import ./solver

expect parse("12") == 12
expect ["0", "-3", "1000000", "", "one"].all(text => parse(text) is none)

fn built(number: Number) -> Maze {
  for tries in 0..40 {
    if try_level(number, tries) is some(level) { return level.maze }
  }

  panic("maze {number} wasn't built in 40 tries")
}

fn expect_a_good_maze(number: Number) {
  maze = built(number)
  expect solver.shortest_routes(maze).map(it => it.size) == [maze.cord_length]
  expect_a_puzzle_of_links(maze)
  expect_free_gates(maze)
}

test "the uncharted mazes get built, and each has one way through, which needs the links" {
  set_time_limit(120s)
  for number in [13, 14, 15, 16, 999_999] { expect_a_good_maze(number) }
}

type Uncharted = Int where 13 <= it <= last_number

test "so does a maze of any other number" (number: Uncharted) {
  set_time_limit(4m)
  expect_a_good_maze(number)
}

test "a number keeps its maze from one version to the next" {
  level = try_level(13, 0) else panic("maze 13 has changed")
  expect solver.shortest_routes(level.maze) == [route(thirteenth_answer)]
}
