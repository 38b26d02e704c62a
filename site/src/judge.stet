// Tells whether a maze has one shortest way through, several or none. Unlike the solver, it stops
// at a second way, and gives up on a maze that has too many walks to try.
import ./grid { Heading, Spot }
import ./maze { Maze }
import ./solver
import ./walk { Walk }

// A link is refused if its maze takes more steps than this to judge. So lowering it, or making the
// search take more steps for any maze, would break links that have been shared.
pub const most_trial_steps = 100_000

pub type Verdict = one_way(Walk) | several_ways(Walk, Walk) | no_way | too_open

// Looks for ways of each length in turn, up to the cord's, so the first that it finds are shortest.
pub fn judge(maze: Maze, limit: Size = most_trial_steps) -> Verdict {
  var search = Search { distances: solver.distances(maze), steps_to_spare: limit }
  var walk = Walk(maze), length = 0
  while length <= maze.cord_length {
    search.next_length = maze.cord_length + 1
    search.explore(edit walk, length)
    if search.ways is [first, second, ..] { return :several_ways(first, second) }
    if search.has_given_up { return :too_open }
    if search.ways is [way] { return :one_way(way) }
    length = search.next_length
  }

  :no_way
}

type Search {
  distances: Map<Spot, Int>,
  steps_to_spare: Size,
  has_given_up: Bool = false,
  // No walk that has been turned back could reach the center in fewer steps than this.
  next_length: Int = 0,
  ways: List<Walk> = [],
}

// Finds the ways on from this walk that are no longer than `longest`.
fn Search.explore(edit self, edit walk: Walk, longest: Int) {
  length = walk.length()
  steps_left = @distances.get(walk.room()) else return
  if length + steps_left > longest {
    @next_length = min(@next_length, length + steps_left)
    return
  }

  if walk.has_arrived() { return @ways.push(walk) }

  for heading in Heading.all {
    if not walk.go(heading) { continue }
    if @steps_to_spare == 0 {
      @has_given_up = true
    } else {
      @steps_to_spare -= 1
      @explore(edit walk, longest)
    }

    walk.shorten(length)
    if @has_given_up or @ways.size > 1 { return }
  }
}
