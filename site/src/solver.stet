// Finds the ways to the center. It steps by the game's own rules, so it can't find an illegal one.
import ./grid { Heading, Spot }
import ./maze { Maze }
import ./walk { Walk }

// The center is at 0, and a room that has a doorway into a listed one is at most one step farther.
// So no walk is shorter than these distances say.
pub spec fn never_overstates(distances: Map<Spot, Int>, maze: Maze) -> Bool {
  distances.get(maze.center()) == 0
    and every room, steps in distances { steps >= 0 and leads_out(distances, maze, room, steps) }
}

spec fn leads_out(distances: Map<Spot, Int>, maze: Maze, room: Spot, steps: Int) -> Bool {
  every heading: Heading {
    every next: Spot {
      if opens_onto(maze, room, heading, next) {
        distances.get(next) is some(far) and far <= steps + 1
      }
    }
  }
}

// This doesn't use `beside` or `beyond`, which could overflow.
pub spec fn opens_onto(maze: Maze, room: Spot, heading: Heading, next: Spot) -> Bool {
  next.x == room.x + 2 * heading.dx
    and next.y == room.y + 2 * heading.dy
    and any doorway in maze.doorways {
      doorway.x == room.x + heading.dx and doorway.y == room.y + heading.dy
    }
}

// The queue has just the rooms that have been found, in order of their distance.
spec fn is_queue_of(queue: [(Spot, Int)], found: Map<Spot, Int>) -> Bool {
  (every room, steps in found { steps >= 0 and queue.has((room, steps)) })
    and (every i, entry in queue {
      found.get(entry.0) == entry.1 and every j in 0..i { queue[j].1 <= entry.1 }
    })
}

// How many steps each room is from the center if there were no gates. A room that's walled off
// from it is left out.
pub fn distances(maze: Maze) -> Map<Spot, Int> {
  claim never_overstates(result, maze)

  var found = Map<Spot, Int>(), queue: List<(Spot, Int)> = [(maze.center(), 0)], done = 0
  found[maze.center()] = 0
  while done < queue.size {
    invariant found.get(maze.center()) == 0
      and is_queue_of(queue, found)
      and 0 <= done <= queue.size
    invariant done == queue.size or every entry in queue { entry.1 <= queue[done].1 + 1 }
    invariant every i in 0..done { leads_out(found, maze, queue[i].0, queue[i].1) }

    (room, steps) = queue[done]
    spec before = found
    spec queued = queue
    for i, heading in Heading.all {
      invariant every other: Spot {
        not before.has(other) or found.get(other) == before.get(other)
      }

      invariant is_queue_of(queue, found)
        and queued.size <= queue.size
        and queue[..queued.size] == queued
      invariant every entry in queue { entry.1 <= steps + 1 }
      invariant every side: Heading {
        every other: Spot {
          if Int(side) < i and opens_onto(maze, room, side, other) { found.has(other) }
        }
      }

      next = room.beyond(heading)
      if not maze.doorways.has(room.beside(heading)) or found.has(next) { continue }
      found[next] = steps + 1
      queue.push((next, steps + 1))
    }

    prove leads_out(found, maze, room, steps)
    done += 1
  }

  found
}

// All of the shortest routes to the center that the cord is long enough for.
pub fn shortest_routes(maze: Maze) -> List<List<Heading>> {
  var search = Search { distances: distances(maze), longest: maze.cord_length }
  var walk = Walk(maze)
  search.explore(edit walk)
  search.routes
}

type Search { distances: Map<Spot, Int>, longest: Int, routes: List<List<Heading>> = [] }

fn Search.explore(edit self, edit walk: Walk) {
  length = walk.length()
  steps_left = @distances.get(walk.room()) else return
  if length + steps_left > @longest { return }
  if walk.has_arrived() {
    if length < @longest { @routes.clear() }
    @longest = length
    @routes.push(walk.route())
    return
  }

  for heading in Heading.all {
    if not walk.go(heading) { continue }
    @explore(edit walk)
    walk.shorten(length)
  }
}

// Keep the first `step` steps of the walk, and then go this way.
pub data Hint { step: Size, heading: Heading }

// Keeps as much of the walk as any shortest route does. It's none if there's nothing left to do.
pub fn hint(walk: Walk) -> Hint? {
  if walk.has_arrived() { return none }

  routes = shortest_routes(walk.maze)
  route = try routes.max_by(route => steps_in_common(walk, route))
  step = steps_in_common(walk, route)
  Hint { step, heading: route[step] }
}

fn steps_in_common(walk: Walk, route: [Heading]) -> Size {
  most = min(walk.length(), route.size)
  for i in 0..most {
    if walk.steps[i].heading != route[i] { return i }
  }

  most
}
