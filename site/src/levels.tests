import ./helpers { route, thirteenth_answer }
import ./solver

expect parse("12") == 12
expect ["0", "-3", "1000000", "", "one"].all(text => parse(text) is none)

fn tries_needed(number: Number) -> Int {
  for tries in 0..100 {
    level = try_level(number, tries) else continue
    expect solver.shortest_routes(level.maze).map(it => it.size) == [level.maze.cord_length]
    return tries + 1
  }

  panic("maze {number} was never built")
}

test "the uncharted mazes get built, and each has one way through" {
  set_time_limit(120s)
  for number in [13, 14, 15, 16, 999_999] { expect tries_needed(number) <= 40 }
}

test "a number keeps its maze from one version to the next" {
  level = try_level(13, 0) else panic("maze 13 has changed")
  expect solver.shortest_routes(level.maze) == [route(thirteenth_answer)]
}
