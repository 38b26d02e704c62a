import ./chambers { chambers }
import ./draft { Draft, inner_doorways, inner_posts }
import ./draft_helpers {
  Change, between, chamber_copy, changed, copied, hopeless, mirrored, post_of, spiral, walled,
  without_wheels,
}
import ./draft_words
import ./helpers { Uncharted, built }
import ./jams
import ./link
import ./maze { Color, Gate, Motion }
import ./model { Model }

fn summary(draft: Draft) -> Text {
  match judge(draft.maze) {
    :one_way(way) => "one of {way.length()}, holding {jams.held_from_afar(way).size}"
    :several_ways(way, _) => "several of {way.length()}"
    :no_way => "none"
    :too_open => "too open"
  }
}

expect summary(Draft(5)) == "one of 2, holding 0"
expect summary(walled(5, "C3-C4")) == "several of 4"
expect summary(walled(5, "C3-C4 C3-B3 C3-D3")) == "several of 6"
expect summary(walled(5, "C3-C4 C3-B3 C3-D3 C3-C2")) == "none"
expect summary(hopeless()) == "too open"

test "a gate's color, the bell and the entrance each change the way through chamber 2" {
  start = chamber_copy(2)
  expect summary(start) == "one of 8, holding 1"

  var recolored = copy start
  recolored.hang(Gate { ..(start.gate_on(post_of("D4")) else panic("no gate")), color: :jade })
  expect summary(recolored) == "one of 12, holding 0"
  expect summary(changed(start, [:bell(2)])) == "one of 6, holding 0"
  expect summary(changed(start, [:entrance(3)])) == "one of 7, holding 1"
  expect summary(changed(start, [:entrance(0)])) == "none"
}

test "a wall and the bell each change the way through chamber 12" {
  var draft = chamber_copy(12)
  expect summary(draft) == "one of 34, holding 4"
  expect summary(changed(draft, [:bell(5)])) == "one of 20, holding 2"
  draft.toggle_wall(between("E7-E8"))
  expect summary(draft) == "several of 34"
}

test "a way of 40 steps counts, and one of 41 doesn't" {
  expect summary(spiral()) == "one of 40, holding 0"
  expect summary(changed(spiral(), [:entrance(1)])) == "none"
}

// The model tries every walk, with a step more of cord each time.
fn shortest_by_model(maze: Maze) -> List<List<Heading>> {
  for cord_length in 0..=maze.cord_length {
    ways = Model(Maze { ..maze, cord_length }).ways_through()
    if not ways.is_empty() { return ways }
  }

  []
}

type SmallChamber = Int where 1 <= it <= 6
type FewChanges = List<Change> where it.size <= 8

test "the verdict is the model's, and a lower limit can only make it too open" (
  number: SmallChamber,
  changes: FewChanges,
  limit: u8,
) {
  set_time_limit(5m)
  maze = changed(chamber_copy(number), changes).maze
  (ways, verdict) = (shortest_by_model(maze), judge(maze))
  match verdict {
    :one_way(way) => expect ways == [way.route()]
    :several_ways(a, b) => expect ways.has(a.route()) and ways.has(b.route()) and a != b
    :no_way => expect ways == []
    :too_open => panic("it should have been judged")
  }

  expect [verdict, :too_open].has(judge(maze, limit: limit))
}

test "at any limit, a draft's mirror image has the same verdict, and its one way is mirrored" (
  number: SmallChamber,
  changes: FewChanges,
) {
  set_time_limit(2m)
  draft = without_wheels(changed(chamber_copy(number), changes))
  image = mirrored(draft)
  for limit in List.filled_by(40, i => i * i) + [most_trial_steps] {
    (before, after) = (judge(draft.maze, limit: limit), judge(image.maze, limit: limit))
    expect draft_words.verdict(after) == draft_words.verdict(before)
    if (before, after) is (:one_way(way), :one_way(other)) {
      expect other.route() == way.route().map(it => it.mirrored())
    }
  }
}

// Trying east before west runs out of steps in this draft, but not in its mirror image.
test "a draft whose second way lies near the limit has several ways from either side" {
  set_time_limit(2m)
  draft = link.read(
    "AQkHAwAACAAIAAAAgIABAAEAAAAQAgAAAAAAAAAAAAAAAAAAAAAAAAAAAAAAAAAAAAAAAAAAABkAAAAdAAAAGgAAAAoAAAAAAAAAAAAAAAAAAAAAAAAASTQsXQ"
  ) else panic("it was refused")
  expect summary(draft).starts_with("several") and summary(mirrored(draft)) == summary(draft)
}

fn every_change(size: Int) -> List<Change> {
  var changes: List<Change> = [:bell(2), :bell(3), :bell(4), :bell(5), :bell(6)]
  for i in 0..size { changes.push(:entrance(u8(i))) }
  for i in 0..inner_doorways(size).size { changes.push(:wall(u8(i))) }
  for i in 0..inner_posts(size).size {
    changes.push(:unhang(u8(i)))
    for color in Color.all {
      for start in Heading.all {
        for motion in Motion.all { changes.push(:hang(u8(i), color, start, motion)) }
      }
    }
  }

  changes
}

test "no chamber is too open to judge, nor is any maze that's one change away from it" {
  set_time_limit(5m)
  number = each(1..=chambers.size)
  start = chamber_copy(number)
  expect judge(start.maze) is :one_way(way)
    and way.length() == chambers[number - 1].maze.cord_length
  for change in every_change(start.maze.size) {
    expect judge(changed(start, [change]).maze) != :too_open
  }
}

test "a copy of a numbered maze has one way, as long as its cord" (number: Uncharted) {
  set_time_limit(4m)
  maze = built(number)
  expect judge(copied(maze).maze) is :one_way(way) and way.length() == maze.cord_length
}

// If this fails, a maze near the limit may now be refused, though its link has been shared.
test "the limit is as it was first published, and so is the work that counts toward it" {
  expect most_trial_steps == 100_000
  maze = chamber_copy(12).maze
  expect judge(maze, limit: 863) is :one_way(_) and judge(maze, limit: 862) == :too_open
}
