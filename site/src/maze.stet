// What a maze is made of. Nothing here changes during a walk.
import ./grid { Heading, Spot }

// No plan has more spots than this along a side. The proofs need some limit to rule out overflow.
const widest_plan = 1000

// Gates of one color are linked.
pub type Color = gold | jade | azure | violet

pub type Motion =
  | swings_clockwise  // It turns a quarter at one bell, and comes back at the next.
  | swings_counterclockwise
  | wheels  // It turns a quarter clockwise at every bell.

// A gate hangs on a post, and always shuts one of the four doorways around it.
pub data Gate { post: Spot, color: Color, start: Heading, motion: Motion }
  where 0 < post.x < widest_plan and 0 < post.y < widest_plan

// How many quarter turns clockwise of its start the gate points, once it has moved `moves` times.
pub fn Gate.quarters(self, moves: Int) -> Int {
  match @motion {
    :swings_clockwise => moves % 2
    :swings_counterclockwise => -(moves % 2)
    :wheels => moves
  }
}

// The doorway that the gate shuts, once it has moved `moves` times.
pub fn Gate.doorway(self, moves: Int) -> Spot { @post.beside(@start.turned(@quarters(moves))) }

// Seen from the post, the second doorway is a quarter turn clockwise of the first.
spec fn is_clockwise(post: Spot, first: Spot, second: Spot) -> Bool {
  second.x - post.x == post.y - first.y and second.y - post.y == first.x - post.x
}

// A gate starts where it's drawn, and each move is a quarter turn. A wheel always goes clockwise,
// and a gate that swings goes out its own way and then comes back.
pub proof fn a_move_is_a_quarter_turn(gate: Gate, moves: Size) {
  spec now = gate.doorway(moves)
  spec next = gate.doorway(moves + 1)
  spec goes_clockwise = match gate.motion {
    :wheels => true
    :swings_clockwise => moves % 2 == 0
    :swings_counterclockwise => moves % 2 == 1
  }

  claim gate.doorway(0) == gate.post.beside(gate.start)
  claim if goes_clockwise {
    is_clockwise(gate.post, now, next)
  } else {
    is_clockwise(gate.post, next, now)
  }

  // So a gate that isn't jammed never seems to stay still.
  claim next != now
}

// A gate has been everywhere that it goes within four moves.
pub spec fn Gate.ever_shuts(self, doorway: Spot) -> Bool {
  any moves in 0..4 { @doorway(moves) == doorway }
}

// Every doorway that the gate ever shuts.
pub fn Gate.doorways(self) -> List<Spot> {
  claim every moves: Size { result.has(@doorway(moves)) }
  claim every doorway: Spot { result.has(doorway) == @ever_shuts(doorway) }

  List.filled_by(if @motion == :wheels { 4 } else { 2 }, moves => @doorway(moves))
}

pub type Positive = Int where it >= 1

pub data Maze {
  // The number of rooms along each side.
  size: Positive,
  entrance: Spot,
  // Every doorway that isn't here is walled up.
  doorways: Set<Spot>,
  gates: List<Gate>,
  steps_per_bell: Positive,
  cord_length: Size,
}

pub fn Maze.center(self) -> Spot {
  // It's midway between the outer walls, which are at 0 and at twice the size.
  claim result.x == 2 * @size - result.x and result.y == 2 * @size - result.y

  Spot { x: @size, y: @size }
}

pub fn Maze.contains(self, spot: Spot) -> Bool { 0 < spot.x < 2 * @size and 0 < spot.y < 2 * @size }

pub fn Maze.rings_at(self, step: Int) -> Bool { step > 0 and step % @steps_per_bell == 0 }

// Each step at which the bell rings, as far as the cord goes.
pub fn Maze.bell_steps(self) -> List<Int> {
  List.filled_by(@cord_length / @steps_per_bell, i => (i + 1) * @steps_per_bell)
}

// The colors that have a gate in this maze.
pub fn Maze.colors(self) -> List<Color> {
  claim every color: Color {
    result.has(color) == any gate in @gates { gate.color == color }
  }

  Color.all.filter(color => @gates.any(gate => gate.color == color))
}

test "a swinging gate comes back, and a wheel goes on round" {
  gate = Gate { post: Spot { x: 4, y: 2 }, color: :gold, start: :north, motion: :wheels }
  (north, east) = (Spot { x: 4, y: 1 }, Spot { x: 5, y: 2 })
  (south, west) = (Spot { x: 4, y: 3 }, Spot { x: 3, y: 2 })
  expect List.filled_by(5, n => gate.doorway(n)) == [north, east, south, west, north]

  clockwise = Gate { ..gate, motion: :swings_clockwise }
  expect List.filled_by(4, n => clockwise.doorway(n)) == [north, east, north, east]

  counterclockwise = Gate { ..gate, motion: :swings_counterclockwise }
  expect List.filled_by(4, n => counterclockwise.doorway(n)) == [north, west, north, west]
}
