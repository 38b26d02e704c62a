import codec
import sha256
import ./helpers { Uncharted, built, expect_a_puzzle_of_links, expect_free_gates, route }
import ./plan
import ./published { published }
import ./solver

expect parse("12") == 12
expect ["0", "-3", "1000000", "", "one"].all(text => parse(text) is none)

fn expect_a_good_maze(number: Number) {
  maze = built(number)
  expect solver.shortest_routes(maze).map(it => it.size) == [maze.cord_length]
  expect_a_puzzle_of_links(maze)
  expect_free_gates(maze)
}

test "the uncharted mazes get built, and each has one way through, which needs the links" {
  set_time_limit(120s)
  for number in [13, 14, 15, 16, 999_999] { expect_a_good_maze(number) }
}

test "so does a maze of any other number" (number: Uncharted) {
  set_time_limit(4m)
  expect_a_good_maze(number)
}

test "each recipe still gives the whole of the maze that it first gave" {
  for pinned in published {
    maze = built(Number.of(pinned.number) else panic("no such number"))
    expect plan.write(maze) == pinned.drawing
    expect maze.steps_per_bell == pinned.steps_per_bell and maze.cord_length == pinned.answer.size
    expect solver.shortest_routes(maze) == [route(pinned.answer)]
  }
}

fn fingerprint(first: Number, last: Number) -> Text {
  var drawings = ""
  for number in first..=last {
    maze = built(number)
    drawings.add("{maze.steps_per_bell} {maze.cord_length}\n{plan.write(maze)}\n")
  }

  codec.hex(sha256.sha256(drawings)[..8])
}

// A small change to the builder may alter only one maze in many, so this covers more of them. If
// it fails, some links and saved cords now lead to another maze.
test "the chambers, and the first and last of the numbered mazes, are all as they were" {
  set_time_limit(120s)
  expect fingerprint(1, 12) == "97518a4416e3754b"
  expect fingerprint(13, 212) == "597c623826a3abb2"
  expect fingerprint(999_980, 999_999) == "4f70ba30a0e451e2"
}

// Maze 539 is finished by an attempt's last change, and one more would finish a failed one at 227.
test "the mazes at the limit of an attempt's changes are as they were" {
  expect [fingerprint(227, 227), fingerprint(539, 539)] == ["4b445202f62c18de", "319e4decf6b238c3"]
}
