// Finds the ways to the center. It steps by the game's own rules, so it can't find an illegal one.
import ./grid { Heading, Spot }
import ./maze { Maze }
import ./walk { Walk }

// How many steps each room is from the center if there were no gates. A room that's walled off
// from it is left out.
pub fn distances(maze: Maze) -> Map<Spot, Int> {
  var found = Map<Spot, Int>(), waiting = Deque<(Spot, Int)>()
  found[maze.center()] = 0
  waiting.push_back((maze.center(), 0))
  while waiting.pop_front() is some((room, steps)) {
    for heading in Heading.all {
      next = room.beyond(heading)
      if not maze.doorways.has(room.beside(heading)) or found.has(next) { continue }
      found[next] = steps + 1
      waiting.push_back((next, steps + 1))
    }
  }

  found
}

// All of the shortest routes to the center that the cord is long enough for.
pub fn shortest_routes(maze: Maze) -> List<List<Heading>> {
  var search = Search { distances: distances(maze), longest: maze.cord_length }
  var walk = Walk(maze)
  search.explore(edit walk)
  search.routes
}

type Search { distances: Map<Spot, Int>, longest: Int, routes: List<List<Heading>> = [] }

fn Search.explore(edit self, edit walk: Walk) {
  length = walk.length()
  steps_left = @distances.get(walk.room()) else return
  if length + steps_left > @longest { return }
  if walk.has_arrived() {
    if length < @longest { @routes.clear() }
    @longest = length
    @routes.push(walk.route())
    return
  }

  for heading in Heading.all {
    if not walk.go(heading) { continue }
    @explore(edit walk)
    walk.shorten(length)
  }
}

// Keep the first `step` steps of the walk, and then go this way.
pub data Hint { step: Size, heading: Heading }

// Keeps as much of the walk as any shortest route does. It's none if there's nothing left to do.
pub fn hint(walk: Walk) -> Hint? {
  if walk.has_arrived() { return none }

  routes = shortest_routes(walk.maze)
  route = try routes.max_by(route => steps_in_common(walk, route))
  step = steps_in_common(walk, route)
  Hint { step, heading: route[step] }
}

fn steps_in_common(walk: Walk, route: [Heading]) -> Size {
  most = min(walk.length(), route.size)
  for i in 0..most {
    if walk.steps[i].heading != route[i] { return i }
  }

  most
}
