import ./draft_helpers { Change, chamber_copy, changed, copied, odd_code, odd_title, titled }
import ./maze { Maze }

// A separate program wrote these codes, from the comment in link.stet. If this fails, links that
// have been shared are broken, so mend the code and leave these alone.
test "a link keeps its maze from one version to the next" {
  for (code, draft) in [
    (odd_code, titled(changed(chamber_copy(2), [:entrance(3)]), odd_title)),
    (
      "AQcDAwADEGDoFqGlA0MCAAAAIwAgAC4AAAAADQAAAAAAAAAAAAQAAAAAIgAAAB0AAAAjAJNv5R0",
      chamber_copy(11),
    ),
    (
      "AQkEAwYoQkyFWWG7maASxAVKtBxCDggAAQAAGgAAAAAAAAQAAAAAAAAAAAARAAAAAAAAAAAAAAAAFAArAAAGAAAAAAAAAAAAAAAAAAAAACMAAAAABQAAIPCfp7YgzkXGRg",
      titled(chamber_copy(12), " 🧶 "),
    ),
  ] {
    expect read(code) == draft and write(draft) == code
  }
}

test "each kind of gate keeps its byte" {
  post = Spot { x: 2, y: 2 }
  var byte: u8 = 0
  for motion in [Motion.swings_clockwise, :swings_counterclockwise, :wheels] {
    for start in [Heading.north, :east, :south, :west] {
      for color in [Color.gold, :jade, :azure, :violet] {
        byte += 1
        gate = Gate { post, color, start, motion }
        expect gate_byte(gate) == byte and gate_of(byte, post) == gate
      }
    }
  }
}

test "any draft comes back from its link" (size: Side, changes: List<Change>, title: Title) {
  made = titled(changed(Draft(size), changes), title)
  back = read(write(made)) else panic("it was refused")
  expect back.title == title
  expect back.maze
    == Maze { ..made.maze, gates: made.maze.gates.sorted_by(it => (it.post.y, it.post.x)) }
}

test "a maze's code ignores its title and the order of the work, and nothing else" (
  size: Side,
  changes: List<Change>,
  last: Change,
  title: Title,
) {
  before = changed(Draft(size), changes)
  after = titled(changed(before, [last]), title)
  is_same = Maze { ..before.maze, gates: [] } == Maze { ..after.maze, gates: [] }
    and Set.of(before.maze.gates) == Set.of(after.maze.gates)
  expect (maze_code(before) == maze_code(after)) == is_same

  reordered = Maze { ..before.maze, gates: before.maze.gates.reversed() }
  expect maze_code(copied(reordered)) == maze_code(before)
}

// Only the maze's size and the title's bytes decide a link's length.
test "the longest link has 342 characters" {
  expect "/{address(titled(Draft(9), "🧶".repeat(40)))}".size == 342
}

test "a link that's cut short, or has any one character changed, is refused" {
  set_time_limit(2m)
  for at in 0..odd_code.size {
    expect read(odd_code[..at]) is none
    for character in ' '..='~' {
      if character == Char(odd_code[at]) { continue }
      expect read("{odd_code[..at]}{character}{odd_code[at + 1..]}") is none
    }
  }
}

// The code of an empty draft of 5 with some bytes changed, a title, and a checksum that's right.
fn forged(bytes_changed: [(Int, Int)], title: [u8] = "") -> Text {
  var bytes: List<u8> = [1, 5, 2, 3, u8(title.size)]
  bytes.grow_by(5 + 16, 0)
  for (at, byte) in bytes_changed { bytes[at] = u8(byte) }
  bytes.extend(title)
  bytes.put_be32(crc.crc32(0, bytes))
  codec.base64_url(bytes)
}

test "a checksum that's right doesn't let in what the workshop would refuse" {
  expect read(forged([])) == Draft(5)
  expect read(forged([(10, 1)], title: "a".repeat(40))) is not none
  expect read(forged([], title: "a".repeat(41))) is none and read(forged([], title: [0xff])) is none

  // The version, the size, the entrance, the bell, the title's size and a gate are out of range.
  for byte in [(0, 2), (1, 3), (1, 9), (2, 5), (3, 1), (3, 7), (4, 200), (10, 49)] {
    expect read(forged([byte])) is none
  }

  // A wall is in the first gate's doorway, and then two wheels are side by side.
  expect read(forged([(5, 1), (10, 1)])) is none and read(forged([(10, 33), (11, 33)])) is none
}

test "whatever a link holds, reading it doesn't panic" (text: Text, bytes: List<(u8, u8)>) {
  _ = read(text)
  _ = read(forged(bytes.map(((at, byte)) => (at % 26, Int(byte)))))
}
