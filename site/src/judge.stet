// Tells whether a maze has one shortest way through, several or none. Unlike the solver, it stops
// at a second way, and gives up on a maze that has too many walks to try.
import ./grid { Heading, Spot }
import ./maze { Maze }
import ./solver { never_overstates, opens_onto }
import ./walk { Walk, a_step_can_be_taken_again, same_way_same_maze }

// A link is refused if its maze takes more steps than this to judge. So lowering it, or making the
// search take more steps for any maze, would break links that have been shared.
pub const most_trial_steps = 100_000

pub type Verdict = one_way(Walk) | several_ways(Walk, Walk) | no_way | too_open

// Every Walk keeps the game's rules, so this is any way that a player could win.
pub spec fn is_way(way: Walk, maze: Maze) -> Bool {
  identical(way.maze, maze) and way.has_arrived()
}

// Looks for ways of each length in turn, up to the cord's, so the first that it finds are shortest.
pub fn judge(maze: Maze, limit: Size = most_trial_steps) -> Verdict {
  claim if result is :one_way(way) {
    is_way(way, maze) and every other: Walk {
      if is_way(other, maze) { other.steps == way.steps or other.length() > way.length() }
    }
  }

  claim if result is :several_ways(first, second) {
    is_way(first, maze)
      and is_way(second, maze)
      and first.steps != second.steps
      and every other: Walk {
        if is_way(other, maze) {
          other.length() >= first.length() and other.length() >= second.length()
        }
      }
  }

  claim if result is :no_way {
    every other: Walk { not is_way(other, maze) }
  }

  var search = Search { distances: solver.distances(maze), steps_to_spare: limit }
  var walk = Walk(maze), length = 0
  while length <= maze.cord_length {
    invariant identical(walk.maze, maze) and walk.steps.is_empty()
    invariant search.ways.is_empty() and not search.has_given_up
    invariant every way: Walk {
      if is_way(way, maze) { way.length() >= length }
    }

    search.next_length = maze.cord_length + 1
    steps_to_spare = search.steps_to_spare
    search.explore(edit walk, length, :east_first)

    // How soon a second way turns up depends on which side is tried first. So the other side gets
    // the same chance, or a maze and its mirror image could have different verdicts.
    if search.has_given_up {
      search = Search { ..search, steps_to_spare, has_given_up: false, ways: [] }
      search.explore(edit walk, length, :west_first)
    }

    if search.ways is [first, second, ..] { return :several_ways(first, second) }
    if search.has_given_up { return :too_open }
    if search.ways is [way] { return :one_way(way) }
    length = search.next_length
  }

  :no_way
}

type Search {
  distances: Map<Spot, Int>,
  steps_to_spare: Size,
  has_given_up: Bool = false,
  // No walk that has been turned back could reach the center in fewer steps than this.
  next_length: Int = 0,
  ways: List<Walk> = [],
}

type Order = east_first | west_first

// Headings are tried clockwise from north, but with `:west_first`, east and west change places.
fn Order.swapped(self, heading: Heading) -> Heading {
  if self == :west_first { heading.mirrored() } else { heading }
}

spec fn goes_on_from(way: Walk, walk: Walk) -> Bool {
  is_way(way, walk.maze)
    and walk.steps.size <= way.steps.size
    and way.steps[..walk.steps.size] == walk.steps
}

spec fn Search.is_over(self) -> Bool { @has_given_up or @ways.size > 1 }

// The search has found this way, or else knows that it's too long to look for yet.
spec fn Search.accounts_for(self, way: Walk, longest: Int) -> Bool {
  (@ways.size > 0 and @ways[0].steps == way.steps)
    or (way.length() > longest and way.length() >= @next_length)
}

// Finds the ways on from this walk that are no longer than `longest`.
fn Search.explore(edit self, edit walk: Walk, longest: Int, order: Order) {
  proved require never_overstates(@distances, walk.maze) and not @is_over()
  spec start = old walk
  spec known = old @ways
  claim walk.steps == start.steps and identical(walk.maze, start.maze)
  claim identical(@distances, old @distances) and @next_length <= old @next_length
  claim known.size <= @ways.size <= 2 and @ways[..known.size] == known
  claim every i in known.size..@ways.size {
    goes_on_from(@ways[i], start) and @ways[i].length() <= longest
  }

  claim if known.is_empty() and @ways.size == 2 { @ways[0].steps != @ways[1].steps }
  claim @is_over() or every way: Walk {
    if goes_on_from(way, start) { @accounts_for(way, longest) }
  }

  length = walk.length()
  prove every way: Walk {
    if goes_on_from(way, walk) {
      @distances.get(walk.room()) is some(steps) and length + steps <= way.length()
    }
  } by {
    if goes_on_from(way, walk) { no_way_beats_the_distances(@distances, way, length) }
  }

  steps_left = @distances.get(walk.room()) else return
  if length + steps_left > longest {
    @next_length = min(@next_length, length + steps_left)
    return
  }

  if walk.has_arrived() { return @ways.push(walk) }

  for i, turn in Heading.all {
    invariant walk.steps == start.steps and identical(walk.maze, start.maze) and not @is_over()
    invariant every k in known.size..@ways.size {
      goes_on_from(@ways[k], start)
        and length < @ways[k].length() <= longest
        and Int(order.swapped(@ways[k].steps[length].heading)) < i
    }

    invariant every way: Walk {
      if goes_on_from(way, start)
          and length < way.length()
          and Int(order.swapped(way.steps[length].heading)) < i {
        @accounts_for(way, longest)
      }
    }

    heading = order.swapped(turn)
    if not walk.go(heading) {
      prove every way: Walk {
        if goes_on_from(way, walk) and length < way.length() {
          way.steps[length].heading != heading
        }
      } by {
        if goes_on_from(way, walk) and length < way.length() {
          a_step_can_be_taken_again(way, walk)
        }
      }

      continue
    }

    prove every way: Walk {
      if goes_on_from(way, start)
          and length < way.length()
          and way.steps[length].heading == heading {
        goes_on_from(way, walk)
      }
    } by {
      if goes_on_from(way, start)
          and length < way.length()
          and way.steps[length].heading == heading {
        same_way_same_maze(way, walk, length + 1)
      }
    }

    if @steps_to_spare == 0 {
      @has_given_up = true
    } else {
      @steps_to_spare -= 1
      @explore(edit walk, longest, order)
    }

    walk.shorten(length)
    if @has_given_up or @ways.size > 1 { return }
  }
}

// From each room that it passes, a way has at least as far to go as the distances say.
proof fn no_way_beats_the_distances(distances: Map<Spot, Int>, way: Walk, step: Size) {
  require never_overstates(distances, way.maze) and way.has_arrived() and step <= way.steps.size
  claim distances.get(way.room_at(step)) is some(steps) and step + steps <= way.steps.size
  decreases way.steps.size - step

  if step < way.steps.size {
    no_way_beats_the_distances(distances, way, step + 1)
    back = way.steps[step].heading.turned(2)
    prove opens_onto(way.maze, way.room_at(step + 1), back, way.room_at(step))
  }
}
