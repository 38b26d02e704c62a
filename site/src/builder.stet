// Makes new mazes. It starts from a random one, and keeps each small change that doesn't make it a
// worse puzzle, until there's one way through and that way needs the cord to hold gates open.
import random { Rng }
import ./grid { Heading, Spot }
import ./jams
import ./maze { Color, Gate, Maze, Motion, Positive }
import ./solver
import ./walk { Walk }

pub data Recipe {
  size: Positive,
  steps_per_bell: Positive,
  // The color of each gate that swings, and of each that wheels.
  swinging: List<Color>,
  wheeling: List<Color> = [],
  // The length of walk to aim for.
  length: Size,
  // How many gates the walk has to hold open from afar.
  holds: Int,
}

// Even one more or one fewer would change some of the numbered mazes.
const changes_per_attempt = 400

// No gate swings into a wall, however many times it moves.
spec fn has_free_gates(maze: Maze) -> Bool {
  every gate in maze.gates {
    every moves: Size { maze.doorways.has(gate.doorway(moves)) }
  }
}

// The same recipe and seed always give the same maze. It's none if this seed leads nowhere.
pub fn attempt(recipe: Recipe, seed: Int) -> Maze? {
  claim if result is some(maze) { has_free_gates(maze) }

  var rng = random.new(seed)
  var best = random_maze(recipe, edit rng)
  var best_score = score(best, recipe)
  for _ in 0..changes_per_attempt {
    changed = change(best, edit rng)
    next = score(changed, recipe)
    if next.faults > best_score.faults { continue }
    best = changed
    best_score = next
    if best_score.faults == 0 { return Maze { ..best, cord_length: best_score.length } }
  }

  none
}

data Score { faults: Int, length: Size = 0 }

// The weights only steer the search. A maze is accepted when it has no fault at all.
fn score(maze: Maze, recipe: Recipe) -> Score {
  distances = solver.distances(maze)
  if distances.size < maze.size * maze.size { return Score { faults: 2000 } }
  routes = solver.shortest_routes(maze)
  route = routes.first() else return Score { faults: 1000 }

  walk = Walk.along(maze, route)
  far_holds =
    estimated_holds(walk).count(it => it.gate.post.distance(it.wedge.post) >= maze.size - 1)
  detour = route.size - (distances.get(maze.entrance) else 0)
  idle_gates =
    maze.gates.count(gate => not Heading.all.any(it => walk.cord.has(gate.post.beside(it))))
  faults = 6 * max(recipe.holds - far_holds, 0)
    + 2 * min(routes.size - 1, 2)
    + max(recipe.length - route.size, 0)
    + max(recipe.length / 3 - detour, 0)
    + 2 * max(idle_gates - maze.gates.size / 4, 0)
    + max(open_squares(maze) - maze.size / 3, 0)
  Score { faults, length: route.size }
}

// The walk seems to have passed `gate` at this step only because `wedge` had jammed their color.
pub data EstimatedHold { gate: Gate, wedge: Gate, step: Int }

// This is inexact: it takes no account of a wheel that would have stuck by itself, and lists a gate
// each time it's passed. It must never change, since the numbered mazes would. For the true count,
// use `jams.held_from_afar`.
pub fn estimated_holds(walk: Walk) -> List<EstimatedHold> {
  var holds = List<EstimatedHold>()
  for i, doorway in walk.cord {
    bells = i / walk.maze.steps_per_bell
    gate = walk.maze.gates.first_where(gate => gate.doorway(bells) == doorway) else continue
    wedge = jams.first_wedge(walk, gate.color) else continue
    if wedge != gate { holds.push(EstimatedHold { gate, wedge, step: i + 1 }) }
  }

  holds
}

// Counts the posts that have neither a wall nor a gate, which make a maze look like a field.
fn open_squares(maze: Maze) -> Int {
  posts(maze.size).count(post => {
    Heading.all.all(it => maze.doorways.has(post.beside(it)))
      and not maze.gates.any(it => it.post == post)
  })
}

fn posts(size: Int) -> List<Spot> {
  side = size - 1
  List.filled_by(side * side, i => Spot { x: 2 + 2 * (i % side), y: 2 + 2 * (i / side) })
}

fn random_maze(recipe: Recipe, edit rng: Rng) -> Maze {
  claim has_free_gates(result)

  entrance = Spot { x: recipe.size, y: 2 * recipe.size - 1 }
  var maze = Maze {
    size: recipe.size,
    entrance,
    doorways: Set(),
    gates: [],
    steps_per_bell: recipe.steps_per_bell,
    cord_length: recipe.length + 2,
  }

  var visited = Set.of([entrance])
  carve(edit maze, entrance, edit visited, edit rng)
  for color in recipe.swinging { hang_gate(edit maze, color, :swings_clockwise, edit rng) }
  for color in recipe.wheeling { hang_gate(edit maze, color, :wheels, edit rng) }
  maze
}

// Opens winding passages from this room to every room that hasn't been visited.
fn carve(edit maze: Maze, room: Spot, edit visited: Set<Spot>, edit rng: Rng) {
  claim maze.gates == old maze.gates

  for heading in rng.sample(Heading.all, 4) {
    next = room.beyond(heading)
    if not maze.contains(next) or visited.has(next) { continue }
    visited.add(next)
    maze.doorways.add(room.beside(heading))
    carve(edit maze, next, edit visited, edit rng)
  }
}

// Gates never hang on neighboring posts, so no two can meet in a doorway.
fn hang_gate(edit maze: Maze, color: Color, like: Motion, edit rng: Rng) {
  claim if has_free_gates(old maze) { has_free_gates(maze) }

  free = posts(maze.size).filter(post => maze.gates.all(it => it.post.distance(post) > 2))
  post = rng.choice(free) else return
  motion: Motion = match like {
    :wheels => :wheels
    else => if rng.chance(0.5) { :swings_clockwise } else { :swings_counterclockwise }
  }

  gate = Gate { post, color, start: Heading.all[rng.below(4)], motion }
  for doorway in gate.doorways() { maze.doorways.add(doorway) }
  prove every moves: Size { maze.doorways.has(gate.doorway(moves)) }
  maze.gates.push(gate)
}

// Moves one gate, or builds or knocks down one wall.
fn change(maze: Maze, edit rng: Rng) -> Maze {
  claim if has_free_gates(maze) { has_free_gates(result) }

  var changed = copy maze
  if rng.chance(0.35) {
    gate = changed.gates.remove(rng.below(changed.gates.size))
    hang_gate(edit changed, gate.color, gate.motion, edit rng)
    return changed
  }

  post = rng.choice(posts(maze.size)) else return changed
  doorway = post.beside(Heading.all[rng.below(4)])
  if not maze.doorways.has(doorway) {
    changed.doorways.add(doorway)
  } else if not maze.gates.any(gate => gate.doorways().has(doorway)) {
    changed.doorways.swap_remove(doorway)
  }

  changed
}
