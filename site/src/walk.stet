// The rules of a walk: where the cord may go, and when the bell rings.
import ./bell { Moves, would_close_on }
import ./grid { Heading, Spot }
import ./maze { Color, Maze }

// One step, and how things stand after it and after any bell that it rang.
pub type Step { pub readonly heading: Heading, pub readonly room: Spot, moves: Moves }

pub type Obstacle = arrived | wall | gate(Color) | own_cord | out_of_cord

// A walk from the entrance. "At step 0" means before the first step.
pub type Walk {
  pub readonly maze: Maze,
  pub readonly steps: List<Step>,
  // The doorway that each step went through.
  pub readonly cord: List<Spot>,
}
  claim @cord.size == @steps.size and @cord.size <= @maze.cord_length
  // Each step goes through a doorway into the next room, and none goes on from the center.
  claim every i, step in @steps {
    from = @room_at(i)
    @cord[i] == from.beside(step.heading)
      and step.room == from.beyond(step.heading)
      and @maze.doorways.has(@cord[i])
      and from != @maze.center()
  }
  // The cord never comes back to a room.
  claim every i, step in @steps {
    every earlier in 0..=i { @room_at(earlier) != step.room }
  }
  // No step goes through a shut gate.
  claim every i, doorway in @cord {
    every gate in @maze.gates { gate.doorway(@moves_at(i, gate.color)) != doorway }
  }
  // Gates move only at a bell. There a color moves on once, unless one of its gates would close
  // on the cord that has been laid by then.
  claim every i, step in @steps {
    every color: Color {
      before = @moves_at(i, color)
      is_bell = (i + 1) % @maze.steps_per_bell == 0
      is_stuck = would_close_on(@cord[..i + 1], @maze.gates, color, before)
      step.moves.of(color) == if is_bell and not is_stuck { before + 1 } else { before }
    }
  }
  // Whatever the rule above says, no gate ever stands on the cord.
  claim every i, step in @steps {
    every gate in @maze.gates {
      not @cord[..i + 1].has(gate.doorway(step.moves.of(gate.color)))
    }
  }

pub fn Walk.new(maze: Maze) -> Walk {
  claim identical(result.maze, maze) and result.steps.is_empty()

  Walk { maze, steps: [], cord: [] }
}

pub fn Walk.length(self) -> Size { @steps.size }

pub fn Walk.cord_left(self) -> Int { @maze.cord_length - @steps.size }

pub fn Walk.room_at(self, step: Int) -> Spot {
  if step == 0 { @maze.entrance } else { @steps[step - 1].room }
}

// The room at the end of the cord.
pub fn Walk.room(self) -> Spot { @room_at(@steps.size) }

pub fn Walk.has_arrived(self) -> Bool { @room() == @maze.center() }

pub fn Walk.route(self) -> List<Heading> {
  claim result.size == @steps.size and every i, step in @steps { result[i] == step.heading }

  @steps.map(step => step.heading)
}

pub fn Walk.moves_at(self, step: Int, color: Color) -> Size { @all_moves_at(step).of(color) }

fn Walk.all_moves_at(self, step: Int) -> Moves {
  if step == 0 { Moves {} } else { @steps[step - 1].moves }
}

pub fn Walk.moves(self, color: Color) -> Size { @moves_at(@steps.size, color) }

// Whether the gates of this color would stay still if the bell rang now.
pub fn Walk.is_jammed(self, color: Color) -> Bool {
  claim result == would_close_on(@cord, @maze.gates, color, @moves_at(@steps.size, color))

  bell.is_jammed(@cord, @maze.gates, color, @moves(color))
}

// The rules allow a step this way after the first `step` steps, whatever came later.
pub spec fn Walk.may_go_from(self, step: Int, heading: Heading) -> Bool {
  room = @room_at(step)
  doorway = room.beside(heading)
  room != @maze.center()
    and step < @maze.cord_length
    and @maze.doorways.has(doorway)
    and (every gate in @maze.gates { gate.doorway(@moves_at(step, gate.color)) != doorway })
    and (every earlier in 0..=step { @room_at(earlier) != room.beyond(heading) })
}

// The rules allow the next step to go this way.
pub spec fn Walk.may_go(self, heading: Heading) -> Bool { @may_go_from(@steps.size, heading) }

// This obstacle really does stop a step this way after the first `step` steps.
pub spec fn Walk.is_in_the_way(self, obstacle: Obstacle, step: Int, heading: Heading) -> Bool {
  room = @room_at(step)
  match obstacle {
    :arrived => room == @maze.center()
    :wall => not @maze.doorways.has(room.beside(heading))
    :gate(color) => any gate in @maze.gates {
      gate.color == color and gate.doorway(@moves_at(step, color)) == room.beside(heading)
    }
    :own_cord => any earlier in 0..=step { @room_at(earlier) == room.beyond(heading) }
    :out_of_cord => step == @maze.cord_length
  }
}

// What stops the next step from going this way, if anything does.
pub fn Walk.obstacle(self, heading: Heading) -> Obstacle? {
  claim (result is none) == @may_go(heading)

  claim if result is some(reason) { @is_in_the_way(reason, @steps.size, heading) }

  if @has_arrived() { return :arrived }

  (doorway, room) = (@room().beside(heading), @room().beyond(heading))
  if not @maze.doorways.has(doorway) { return :wall }
  for gate in @maze.gates {
    if gate.doorway(@moves(gate.color)) == doorway { return :gate(gate.color) }
  }

  if room == @maze.entrance or @steps.any(step => step.room == room) { return :own_cord }
  if @cord_left() == 0 { return :out_of_cord }
  none
}

// Takes one step and rings the bell if it's due, or else returns false.
pub fn Walk.go(edit self, heading: Heading) -> Bool {
  spec length = old @steps.size
  claim result == (old self).may_go(heading)
  claim if not result { identical(self, old self) }
  claim if result { @steps.size == length + 1 and @steps[..length] == old @steps }
  claim if result { @steps[length].heading == heading }
  claim identical(@maze, old @maze)

  if @obstacle(heading) is not none { return false }

  from = @room()
  var moves = @all_moves_at(@steps.size)

  // The step that rings a bell is laid before the gates swing, so it can jam them too.
  @cord.push(from.beside(heading))
  prove every gate in @maze.gates { not @cord.has(gate.doorway(moves.of(gate.color))) }
  if @maze.rings_at(@cord.size) { moves = bell.ring(@cord, @maze.gates, moves) }
  @steps.push(Step { heading, room: from.beyond(heading), moves })
  true
}

// Reels the cord in until it's at most `length` steps long.
pub fn Walk.shorten(edit self, length: Size) {
  claim @steps == (old @steps)[..min(length, old @steps.size)]
  claim identical(@maze, old @maze)

  @steps.truncate(length)
  @cord.truncate(length)
}

// The walk as it was at this step.
pub fn Walk.up_to(self, step: Size) -> Walk {
  claim result.steps == @steps[..min(step, @steps.size)] and identical(result.maze, @maze)

  var earlier = copy self
  earlier.shorten(step)
  earlier
}

// The same walk, in the same maze but for the length of its cord.
pub fn Walk.with_cord(self, cord_length: Size) -> Walk {
  require @steps.size <= cord_length
  claim result.steps == @steps and identical(result.maze, Maze { ..@maze, cord_length })

  Walk { maze: Maze { ..@maze, cord_length }, steps: @steps, cord: @cord }
}

// Follows a route for as long as the rules allow.
pub fn Walk.along(maze: Maze, route: [Heading]) -> Walk {
  claim identical(result.maze, maze) and result.steps.size <= route.size
  claim every i, step in result.steps { step.heading == route[i] }
  claim result.steps.size == route.size or not result.may_go(route[result.steps.size])

  var walk = Walk(maze)
  for at, heading in route {
    invariant identical(walk.maze, maze) and walk.steps.size == at
    invariant every i, step in walk.steps { step.heading == route[i] }

    if not walk.go(heading) { break }
  }

  walk
}

// The other claims take the gates' places from `moves_at`, as the page does. By it, every gate
// starts where it's drawn, and then stands where each step left it.
pub proof fn gates_start_as_drawn(walk: Walk, color: Color) {
  claim walk.moves_at(0, color) == 0
  claim every i, step in walk.steps { walk.moves_at(i + 1, color) == step.moves.of(color) }
  claim walk.moves(color) == walk.moves_at(walk.steps.size, color)
}

// The maze at a step depends only on the way that was taken to it. So shortening the cord brings
// back the maze exactly as it was, whatever has been drawn and reeled in since.
pub proof fn same_way_same_maze(a: Walk, b: Walk, step: Size) {
  require identical(a.maze, b.maze) and step <= a.steps.size and step <= b.steps.size
  require every i in 0..step { a.steps[i].heading == b.steps[i].heading }
  claim a.cord[..step] == b.cord[..step] and a.room_at(step) == b.room_at(step)
  claim every color: Color { a.moves_at(step, color) == b.moves_at(step, color) }
  claim a.steps[..step] == b.steps[..step]

  if step > 0 { same_way_same_maze(a, b, step - 1) }
}

// Only a walk's route is saved. Following it again loses no step, and gives the same cord and the
// same gates all the way.
pub proof fn a_saved_walk_comes_back(walk: Walk) {
  claim if Walk.along(walk.maze, walk.route()) returns again {
    again.steps == walk.steps and again.cord == walk.cord
  }

  if Walk.along(walk.maze, walk.route()) returns again {
    same_way_same_maze(again, walk, again.steps.size)

    // `along` stops early only at a step that's refused, and this one can't be.
    if again.steps.size < walk.steps.size { a_step_can_be_taken_again(walk, again) }
  }
}

// A walk that has gone part of another's way may take that one's next step.
pub proof fn a_step_can_be_taken_again(whole: Walk, part: Walk) {
  require identical(part.maze, whole.maze) and part.steps.size < whole.steps.size
  require part.steps == whole.steps[..part.steps.size]
  claim part.may_go(whole.steps[part.steps.size].heading)
}

// Once a color is jammed, it stays just as it is for the rest of the walk.
pub proof fn a_jam_lasts(walk: Walk, color: Color, from: Size, to: Size) {
  require from <= to <= walk.steps.size
  require would_close_on(walk.cord[..from], walk.maze.gates, color, walk.moves_at(from, color))
  claim walk.moves_at(to, color) == walk.moves_at(from, color)

  if to > from { a_jam_lasts(walk, color, from, to - 1) }
}
