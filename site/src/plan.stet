// Reads a maze from a drawing of it, with one character for each spot.
//
//     +-+-+-+    + - |     posts and walls
//     | #   |    g j a v   a post with a gate of that color, which swings between # and .
//     + g.+ +    G J A V   a post with a gate that wheels
//     |     |    #         the doorway that a gate shuts at first
//     + +-+ +    .         the other doorway of a gate that swings
//     |  @  |    @         the entrance
//     +-+-+-+
import ./grid { Heading, Spot }
import ./maze { Color, Gate, Maze, Motion, Positive }

pub type BadPlan = not_square | no_entrance | unclear_gate(post: Spot)

pub fn read(drawing: Str, steps_per_bell: Positive, cord_length: Size) -> Maze {
  rows = drawing.lines()
  if rows.size < 3 or rows.any(row => row.size != rows.size) { fail BadPlan.not_square }

  var entrance: Spot? = none, doorways = Set<Spot>(), gates = List<Gate>()
  for y in 1..rows.size - 1 {
    for x in 1..rows.size - 1 {
      spot = Spot { x, y }
      mark = rows[y][x]
      if mark == '@' { entrance = spot }
      if (x + y) % 2 == 1 and mark is ' ' | '#' | '.' { doorways.add(spot) }
      if color_of(mark) is some(color) { gates.push(read_gate(rows, spot, color)) }
    }
  }

  Maze {
    size: rows.size / 2,
    entrance: entrance else fail BadPlan.no_entrance,
    doorways,
    gates,
    steps_per_bell,
    cord_length,
  }
}

table color_of(mark: u8) -> Color? {
  'g' or 'G' => :gold
  'j' or 'J' => :jade
  'a' or 'A' => :azure
  'v' or 'V' => :violet
  else       => none
}

fn read_gate(rows: [Str], post: Spot, color: Color) -> Gate {
  start = side_marked(rows, post, '#')
  if rows[post.y][post.x] is 'A'..='Z' { return Gate { post, color, start, motion: :wheels } }

  other = side_marked(rows, post, '.')
  if other == start.turned(2) { fail BadPlan.unclear_gate(post) }
  motion: Motion = if other == start.turned(1) {
    :swings_clockwise
  } else {
    :swings_counterclockwise
  }

  Gate { post, color, start, motion }
}

fn side_marked(rows: [Str], post: Spot, mark: u8) -> Heading {
  sides = Heading.all.filter(side => rows[post.beside(side).y][post.beside(side).x] == mark)
  [side] = sides else fail BadPlan.unclear_gate(post)
  side
}

// Draws a maze in the form that `read` takes, so that one that was built can be kept.
pub fn write(maze: Maze) -> Text {
  width = 2 * maze.size + 1
  var rows = List.filled_by(width, y => List.filled_by(width, x => bare_mark(maze, Spot { x, y })))
  for gate in maze.gates {
    (shut, next) = (gate.doorway(0), gate.doorway(1))
    letter = gate.color.name[0]
    rows[shut.y][shut.x] = '#'
    if gate.motion == :wheels {
      rows[gate.post.y][gate.post.x] = letter - 'a' + 'A'
    } else {
      rows[gate.post.y][gate.post.x] = letter
      rows[next.y][next.x] = '.'
    }
  }

  rows.map(row => row.utf8_lossy()).join("\n")
}

fn bare_mark(maze: Maze, spot: Spot) -> u8 {
  if spot == maze.entrance { return '@' }
  if maze.doorways.has(spot) { return ' ' }
  match (spot.x % 2, spot.y % 2) {
    (0, 0) => '+'
    (0, _) => '|'
    (_, 0) => '-'
    else => ' '
  }
}
