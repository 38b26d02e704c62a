// Tells whether a maze has one shortest way through, several or none. Unlike the solver, it stops
// at a second way, and gives up on a maze that has too many walks to try.
import ./grid { Heading, Spot }
import ./maze { Maze }
import ./solver { never_overstates }
import ./walk { Walk }

part lemmas/judge

// A link is refused if its maze takes more steps than this to judge. So lowering it, or making the
// search take more steps for any maze, would break links that have been shared.
pub const most_trial_steps = 100_000

pub type Verdict = one_way(Walk) | several_ways(Walk, Walk) | no_way | too_open

// Every Walk keeps the game's rules, so this is any way that a player could win.
pub spec fn is_way(way: Walk, maze: Maze) -> Bool {
  identical(way.maze, maze) and way.has_arrived()
}

// Looks for ways of each length in turn, up to the cord's, so the first that it finds are shortest.
pub fn judge(maze: Maze, limit: Size = most_trial_steps) -> Verdict {
  claim if result is :one_way(way) {
    is_way(way, maze) and every other: Walk {
      if is_way(other, maze) { other.steps == way.steps or other.length() > way.length() }
    }
  }

  claim if result is :several_ways(first, second) {
    is_way(first, maze)
      and is_way(second, maze)
      and first.steps != second.steps
      and every other: Walk {
        if is_way(other, maze) {
          other.length() >= first.length() and other.length() >= second.length()
        }
      }
  }

  claim if result is :no_way {
    every other: Walk { not is_way(other, maze) }
  }

  var search = Search { distances: solver.distances(maze), steps_to_spare: limit }
  var walk = Walk(maze), length = 0
  while length <= maze.cord_length {
    invariant identical(walk.maze, maze) and walk.steps.is_empty()
    invariant search.ways.is_empty() and not search.has_given_up
    invariant every way: Walk {
      if is_way(way, maze) { way.length() >= length }
    }

    search.next_length = maze.cord_length + 1
    steps_to_spare = search.steps_to_spare
    search.explore(edit walk, length, east_first)

    // How soon a second way turns up depends on which side is tried first. So the other side gets
    // the same chance, or a maze and its mirror image could have different verdicts.
    if search.has_given_up {
      search = Search { ..search, steps_to_spare, has_given_up: false, ways: [] }
      search.explore(edit walk, length, west_first)
    }

    if search.ways is [first, second, ..] { return :several_ways(first, second) }
    if search.has_given_up { return :too_open }
    if search.ways is [way] { return :one_way(way) }
    length = search.next_length
  }

  :no_way
}

type Search {
  distances: Map<Spot, Int>,
  steps_to_spare: Size,
  has_given_up: Bool = false,
  // No walk that has been turned back could reach the center in fewer steps than this.
  next_length: Int = 0,
  ways: List<Walk> = [],
}

// The orders in which to try the headings. Each is the other's mirror image.
const east_first: List<Heading> = [:north, :east, :south, :west]
const west_first: List<Heading> = [:north, :west, :south, :east]

// Finds the ways on from this walk that are no longer than `longest`, and stops at the second. The
// terms of its proof are in lemmas/judge.stet.
fn Search.explore(edit self, edit walk: Walk, longest: Int, order: [Heading]) {
  proved require never_overstates(@distances, walk.maze) and not @is_over() and has_each_once(order)
  claim is_back_at(walk, old walk) and @has_explored(old self, old walk, longest)

  proof no_way_on_beats_the_distances(@distances, walk)

  length = walk.length()
  steps_left = @distances.get(walk.room()) else return
  if length + steps_left > longest {
    @next_length = min(@next_length, length + steps_left)
    return
  }

  if walk.has_arrived() { return @ways.push(walk) }

  for i, heading in order {
    invariant is_back_at(walk, old walk) and @has_tried(order[..i], old self, old walk, longest)

    proof no_way_takes_a_refused_step(walk, heading)

    if not walk.go(heading) { continue }
    proof ways_that_take_a_step_go_on_from_it(old walk, heading, walk)
    if @steps_to_spare == 0 {
      @has_given_up = true
    } else {
      @steps_to_spare -= 1
      @explore(edit walk, longest, order)
    }

    walk.shorten(length)
    if @has_given_up or @ways.size > 1 { return }
  }
}
