// A maze that a player is making, and the changes that can be made to it.
import unicode
import ./grid { Spot }
import ./maze { Gate, Maze }
import ./mirror { are_mirror_images }

part lemmas/draft

// A draft's cord is this long, so no longer way counts.
pub const longest_way = 40

// This counts Unicode code points, so a title has at most 160 bytes, and a link stays short.
pub const longest_title = 40

pub const sides: List<Side> = [5, 7, 9]

pub type Side = Int where it == 5 or it == 7 or it == 9
pub type Period = Int where 2 <= it <= 6
pub type Title = Text where it.char_count() <= longest_title

// The change needs a doorway that this gate shuts, at first or later.
pub data Clash { gate: Gate, doorway: Spot }

// A wheel always goes clockwise, so no gate is the mirror image of this one.
pub data Unmirrorable { wheel: Gate }

pub type Draft { pub readonly maze: Maze, pub title: Title = "" }
  // No gate ever swings into a wall, or into a doorway that another gate ever shuts.
  claim every gate in @maze.gates {
    every moves: Size { @maze.doorways.has(gate.doorway(moves)) }
  }
  claim every gate in @maze.gates {
    every other in @maze.gates {
      other == gate or (other.post != gate.post and not meet(gate, other))
    }
  }

spec fn meet(gate: Gate, other: Gate) -> Bool {
  any doorway: Spot { gate.ever_shuts(doorway) and other.ever_shuts(doorway) }
}

pub fn Draft.new(size: Side) -> Draft {
  Draft {
    maze: Maze {
      size,
      entrance: Spot { x: size, y: 2 * size - 1 },
      doorways: Set.of(inner_doorways(size)),
      gates: [],
      steps_per_bell: 3,
      cord_length: longest_way,
    },
  }
}

// It's none if the workshop couldn't have made this maze.
pub fn Draft.copy_of(maze: Maze, title: Title) -> Draft? {
  var draft = Draft(try Side.of(maze.size))
  draft.title = title
  draft.set_bell(try Period.of(maze.steps_per_bell))
  draft.move_entrance(maze.entrance.x / 2)
  for doorway in inner_doorways(maze.size) {
    if not maze.doorways.has(doorway) {
      draft.toggle_wall(doorway) catch _ { return none }
    }
  }

  for gate in maze.gates {
    draft.hang(gate) catch _ { return none }
  }

  draft
}

// The places for a wall, row by row from the top left.
pub fn inner_doorways(size: Int) -> List<Spot> { inner_spots(size).filter(it => it.is_doorway()) }

// The places for a gate, in the same order.
pub fn inner_posts(size: Int) -> List<Spot> { inner_spots(size).filter(it => it.is_post()) }

fn inner_spots(size: Int) -> List<Spot> {
  side = 2 * size - 1
  List.filled_by(side * side, i => Spot { x: 1 + i % side, y: 1 + i / side })
}

pub fn Draft.shown_title(self) -> Text {
  if unicode.trim(@title).is_empty() { "Untitled maze" } else { @title }
}

pub fn Draft.gate_on(self, post: Spot) -> Gate? { @maze.gates.first_where(it => it.post == post) }

// Builds a wall in an inner doorway, or removes the one that's there.
pub fn Draft.toggle_wall(edit self, doorway: Spot) {
  require @maze.contains(doorway) and doorway.is_doorway()
  claim fails == any gate in old @maze.gates { gate.ever_shuts(doorway) }
  claim if fails { identical(self, old self) }
  claim if succeeds {
    every spot: Spot {
      @maze.doorways.has(spot) == (old @maze.doorways.has(spot) != (spot == doorway))
    }
  }

  claim @maze.gates == old @maze.gates

  for gate in @maze.gates {
    if gate.doorways().has(doorway) { fail Clash { gate, doorway } }
  }

  if @maze.doorways.has(doorway) {
    @maze.doorways.swap_remove(doorway)
  } else {
    @maze.doorways.add(doorway)
  }
}

// Hangs a gate in place of any that's on its post, and takes down the walls in its doorways.
pub fn Draft.hang(edit self, gate: Gate) {
  require @maze.contains(gate.post) and gate.post.is_post()
  claim fails == any other in old @maze.gates { other.post != gate.post and meet(gate, other) }
  claim if fails { identical(self, old self) }
  claim if succeeds {
    @maze.gates == (old @maze.gates).filter(it => it.post != gate.post) + [gate]
  }

  claim if succeeds {
    every spot: Spot {
      @maze.doorways.has(spot) == (old @maze.doorways.has(spot) or gate.ever_shuts(spot))
    }
  }

  for other in @maze.gates {
    if other.post != gate.post and shared_doorway(gate, other) is some(doorway) {
      fail Clash { gate: other, doorway }
    }
  }

  @remove_gate(gate.post)
  open(edit @maze.doorways, gate)
  @maze.gates.push(gate)
}

fn shared_doorway(gate: Gate, other: Gate) -> Spot? {
  claim (result is not none) == meet(gate, other)
  claim if result is some(doorway) { gate.ever_shuts(doorway) and other.ever_shuts(doorway) }

  other.doorways().first_where(it => gate.doorways().has(it))
}

fn open(edit doorways: Set<Spot>, gate: Gate) {
  claim every spot: Spot {
    doorways.has(spot) == (old doorways.has(spot) or gate.ever_shuts(spot))
  }

  claim every moves: Size { doorways.has(gate.doorway(moves)) }

  for doorway in gate.doorways() { doorways.add(doorway) }
}

pub fn Draft.remove_gate(edit self, post: Spot) { @maze.gates.retain(it => it.post != post) }

// Columns are counted from 0, at the left.
pub fn Draft.move_entrance(edit self, column: Int) {
  require 0 <= column < @maze.size

  @maze.entrance.x = 2 * column + 1
}

pub fn Draft.set_bell(edit self, steps: Period) { @maze.steps_per_bell = steps }

// Flips the draft from left to right.
pub fn Draft.mirror(edit self) {
  claim fails == any gate in old @maze.gates { gate.motion == :wheels }
  claim if fails { identical(self, old self) }
  claim if succeeds { are_mirror_images(old @maze, @maze) and @title == old @title }

  if @maze.gates.first_where(it => it.motion == :wheels) is some(wheel) {
    fail Unmirrorable { wheel }
  }

  image = mirror.image_of(@maze)
  proof an_image_keeps_its_gates_apart(@maze, image)
  @maze = image
}
