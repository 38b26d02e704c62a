import ./helpers { courtyard, route }

// This tries every walk, and takes no short cuts.
fn every_route(walk: Walk) -> List<List<Heading>> {
  if walk.has_arrived() { return [walk.route()] }

  var routes = List<List<Heading>>()
  for heading in Heading.all {
    var longer = copy walk
    if longer.go(heading) { routes.append(every_route(longer)) }
  }

  routes
}

type Short = Int where 0 <= it <= 9

test "the search finds what trying every walk finds" (cord_length: Short, walled: List<u8>) {
  var maze = courtyard(cord_length: cord_length)
  doorways = maze.doorways.keys()
  for number in walled { maze.doorways.swap_remove(doorways[number % doorways.size]) }

  routes = every_route(Walk(maze))
  shortest = routes.map(it => it.size).min() else 0
  expect shortest_routes(maze) == routes.filter(it => it.size == shortest)
}

test "distances go round walls and through gates" {
  found = distances(courtyard())
  expect found.size == 25
  expect found.get(Spot { x: 5, y: 7 }) == 3 and found.get(Spot { x: 5, y: 3 }) == 3
}

test "a hint goes on from a good walk, and goes back to where a bad one strayed" {
  expect hint(Walk.along(courtyard(), route("wn"))) == Hint { step: 2, heading: :north }
  expect hint(Walk.along(courtyard(), route("wnww"))) == Hint { step: 2, heading: :north }
  expect hint(Walk.along(courtyard(), route("wnne"))) is none
  expect hint(Walk(courtyard(cord_length: 3))) is none
}
