// The rules again, written from README.md as plainly as they can be, for tests to compare the game
// with. It reads a maze's fields, and calls none of the game's code, so that no slip is in both.
import ./grid { Heading, Spot }
import ./maze { Gate, Maze }

// With `:unlinked`, each gate sticks only by itself, which shows what the links are needed for.
pub type Links = linked | unlinked

pub data Model {
  maze: Maze,
  links: Links,
  route: List<Heading>,
  // Each room that the walk has been in, starting with the entrance.
  rooms: List<Spot>,
  cord: List<Spot>,
  // How many degrees clockwise of north each gate points.
  angles: List<Int>,
  steps_to_bell: Int,
}

table angle_of(heading: Heading) -> Int {
  :north => 0
  :east  => 90
  :south => 180
  :west  => 270
}

pub fn toward(from: Spot, angle: Int) -> Spot {
  match angle.floor_mod(360) {
    0 => Spot { x: from.x, y: from.y - 1 }
    90 => Spot { x: from.x + 1, y: from.y }
    180 => Spot { x: from.x, y: from.y + 1 }
    else => Spot { x: from.x - 1, y: from.y }
  }
}

fn angle_after(gate: Gate, angle: Int) -> Int {
  start = angle_of(gate.start)
  match gate.motion {
    :wheels => angle + 90
    :swings_clockwise => if angle == start { start + 90 } else { start }
    :swings_counterclockwise => if angle == start { start - 90 } else { start }
  }
}

pub fn Model.new(maze: Maze, links: Links = :linked) -> Model {
  Model {
    maze,
    links,
    route: [],
    rooms: [maze.entrance],
    cord: [],
    angles: maze.gates.map(gate => angle_of(gate.start)),
    steps_to_bell: maze.steps_per_bell,
  }
}

pub fn Model.room(self) -> Spot { @rooms[@rooms.size - 1] }

pub fn Model.has_arrived(self) -> Bool { @room() == Spot { x: @maze.size, y: @maze.size } }

// The doorway that the gate with this index shuts.
pub fn Model.shut(self, gate: Int) -> Spot { toward(@maze.gates[gate].post, @angles[gate]) }

pub fn Model.next_angle(self, gate: Int) -> Int { angle_after(@maze.gates[gate], @angles[gate]) }

pub fn Model.next_shut(self, gate: Int) -> Spot {
  toward(@maze.gates[gate].post, @next_angle(gate))
}

pub fn Model.is_stuck(self, gate: Int) -> Bool {
  for i, other in @maze.gates {
    is_tied = i == gate or (@links == :linked and other.color == @maze.gates[gate].color)
    if is_tied and @cord.has(@next_shut(i)) { return true }
  }

  false
}

// It's none if the rules refuse the step.
pub fn Model.after(self, heading: Heading) -> Model? {
  doorway = toward(@room(), angle_of(heading))
  room = toward(doorway, angle_of(heading))
  if @has_arrived() or @cord.size == @maze.cord_length { return none }
  if not @maze.doorways.has(doorway) or @rooms.has(room) { return none }
  for gate in 0..@angles.size {
    if @shut(gate) == doorway { return none }
  }

  var next = copy self
  next.route.push(heading)
  next.rooms.push(room)
  next.cord.push(doorway)
  next.steps_to_bell -= 1
  if next.steps_to_bell == 0 {
    next.steps_to_bell = @maze.steps_per_bell
    next.angles = List.filled_by(@angles.size, gate => {
      if next.is_stuck(gate) { @angles[gate] } else { @next_angle(gate) }
    })
  }

  next
}

// It's none if the rules refuse any of the steps.
pub fn Model.after_all(self, route: [Heading]) -> Model? {
  var model = copy self
  for heading in route { model = try model.after(heading) }
  model
}

// Tries every walk from here, but for those that would run out of cord even as the crow flies.
pub fn Model.ways_through(self) -> List<List<Heading>> {
  if @has_arrived() { return [@route] }

  crow_steps = ((@room().x - @maze.size).abs() + (@room().y - @maze.size).abs()) / 2
  if @cord.size + crow_steps > @maze.cord_length { return [] }
  Heading.all.filter_map(heading => @after(heading)).flat_map(next => next.ways_through())
}
