// Writes a draft as the code in its link, and reads it back. Links have been shared in this form,
// so a new form has to take a new version, and leave this one readable.
//
// The code is these bytes, in URL-safe base64:
//
//     version, size, the entrance's column, steps per bell, the title's size
//     a bit for each inner doorway, row by row, which is set for a wall
//     a byte for each inner post, row by row, which is 0 or stands for a gate
//     the title, in UTF-8
//     a CRC-32 of all of those
import codec
import crc
import ./draft { Draft, Period, Side, Title, inner_doorways, inner_posts }
import ./grid { Heading, Spot }
import ./maze { Color, Gate, Motion }

const version = 1
const header_size = 5

// These are spelled out, so that reordering a type's cases can't change what a link means.
const colors: List<Color> = [:gold, :jade, :azure, :violet]
const starts: List<Heading> = [:north, :east, :south, :west]
const motions: List<Motion> = [:swings_clockwise, :swings_counterclockwise, :wheels]

pub fn address(draft: Draft) -> Href { "?made={write(draft)}" }

// The same for every title of one maze, however it was built, and different for any other maze.
pub fn maze_code(draft: Draft) -> Text {
  var untitled = copy draft
  untitled.title = ""
  write(untitled)
}

pub fn write(draft: Draft) -> Text {
  maze = draft.maze
  var bytes = [version, maze.size, maze.entrance.x / 2, maze.steps_per_bell, draft.title.size].map(
    number => u8(number)
  )
  for doorways in inner_doorways(maze.size).chunks(8) {
    var bits: u8 = 0
    for i, doorway in doorways {
      if not maze.doorways.has(doorway) { bits |= 1 << i }
    }

    bytes.push(bits)
  }

  for post in inner_posts(maze.size) {
    bytes.push(if draft.gate_on(post) is some(gate) { gate_byte(gate) } else { 0 })
  }

  bytes.extend(draft.title)
  bytes.put_be32(crc.crc32(0, bytes))
  codec.base64_url(bytes)
}

// Takes only a code that `write` gives, and so only a draft that the workshop could have made.
pub fn read(code: Str) -> Draft? {
  claim if result is some(draft) { write(draft) == code }

  bytes = try codec.from_base64(code)
  draft = try (unpack(bytes) catch _ { return none })
  if write(draft) == code { draft } else { none }
}

// This leaves the version, the checksum and any stray bits for `read` to compare.
fn unpack(bytes: [u8]) -> Draft? {
  [_, size, column, period, title_size, ..] = bytes else return none
  var draft = Draft(try Side.of(size))
  (doorways, posts) = (inner_doorways(size), inner_posts(size))
  gates_at = header_size + doorways.size.ceil_div(8)
  title_at = gates_at + posts.size
  if column >= size or bytes.size < title_at + title_size { return none }

  draft.move_entrance(column)
  draft.set_bell(try Period.of(period))
  draft.title = try Title.of(try bytes[title_at..title_at + title_size].utf8())
  for i, doorway in doorways {
    if (bytes[header_size + i / 8] >> (i % 8)) & 1 == 1 { draft.toggle_wall(doorway) }
  }

  for i, post in posts {
    if bytes[gates_at + i] != 0 { draft.hang(try gate_of(bytes[gates_at + i], post)) }
  }

  draft
}

fn gate_byte(gate: Gate) -> u8 {
  u8(
    1 + place(colors, gate.color) + 4 * place(starts, gate.start) + 16 * place(motions, gate.motion)
  )
}

fn place<T: Equal>(choices: [T], choice: T) -> Int {
  choices.find(choice) else panic("a link has no form for this")
}

fn gate_of(byte: Int, post: Spot) -> Gate? {
  number = byte - 1
  Gate {
    post,
    color: colors[number % 4],
    start: starts[number / 4 % 4],
    motion: try motions.get(number / 16),
  }
}
