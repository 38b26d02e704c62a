import ./grid { Heading, Spot }
import ./levels { Number }
import ./maze { Maze }
import ./model { Model, toward }
import ./plan

// Reads a route such as "nnesw".
pub fn route(letters: Str) -> List<Heading> {
  letters.bytes.map(
    letter => Heading.all.first_where(it => it.name[0] == letter) else panic("no heading")
  )
}

// This has two linked gates that swing and one that wheels, and a bell every three steps.
pub fn courtyard(cord_length: Size = 14) -> Maze {
  plan.read(
    """
      +-+-+-+-+-+
      |         |
      + + + +#J +
      | #       |
      + g.+-+ + +
      |     |   |
      + + +-+ + +
      |       . |
      + + + + g#+
      |    @    |
      +-+-+-+-+-+
      """,
    3,
    cord_length,
  ) catch _ {
    panic("the courtyard is misdrawn")
  }
}

// The way through each chamber, as a separate solver found it.
pub const answers: List<Text> = [
  "wneeenww", "eenwnnws", "eennwnwwwsee", "eennnwsswwswnnee", "wneeeennwnnnwwswses", "nenenwnwwses",
  "wwnneeeeennwnwnwsswse", "wnnesennesennwwnwwsse", "nennneennwwwwswswssseenen",
  "wwneenwwwwnnenwnnneeseseessw", "enwwwnnwnenenesenesesswww", "eeeennnwsswwwwnnnwnnnnesenessssswn",
]

pub type Uncharted = Int where 13 <= it <= 999_999

pub fn built(number: Number) -> Maze {
  for tries in 0..40 {
    if levels.try_level(number, tries) is some(level) { return level.maze }
  }

  panic("maze {number} wasn't built in 40 tries")
}

// No gate swings into a wall, or into another gate's doorway.
pub fn expect_free_gates(maze: Maze) {
  start = Model(maze)
  var doorways = List<Spot>()
  for i, gate in maze.gates {
    angles: List<Int> = if gate.motion == :wheels {
      [0, 90, 180, 270]
    } else {
      [start.angles[i], start.next_angle(i)]
    }

    doorways.append(angles.map(angle => toward(gate.post, angle)))
  }

  expect doorways.all(doorway => maze.doorways.has(doorway))
  expect Set.of(doorways).size == doorways.size
}

// The model judges this, since the builder goes by the solver and by an estimate. There's one way
// through, it takes all of the cord, and a gate would shut it if the gates weren't linked.
pub fn expect_a_puzzle_of_links(maze: Maze) {
  ways = Model(maze).ways_through()
  expect ways.map(way => way.size) == [maze.cord_length]
  expect Model(maze, links: :unlinked).after_all(ways[0]) is none
}
