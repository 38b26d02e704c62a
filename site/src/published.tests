// Numbered mazes as they were first published. Shared links and saved cords depend on them, so if
// a test finds that one differs, mend the builder and leave these alone.
import ./maze { Maze, Positive }
import ./plan

pub data Published { number: Int, steps_per_bell: Positive, answer: Text, drawing: Text }

pub fn Published.maze(self) -> Maze {
  plan.read(@drawing, @steps_per_bell, @answer.size) catch _ { panic("maze {@number} is misdrawn") }
}

// The first four have a recipe each. Maze 14 is built at the third try, 15 at the second, and 24
// at the fourteenth.
pub const published: List<Published> = [
  Published {
    number: 13,
    steps_per_bell: 4,
    answer: "wwwnenenwwnenneesessw",
    drawing: """
      +-+-+-+-+-+-+-+
      |             |
      + +.g + A + + +
      |   # | #   | |
      +-+ +-+-+ + + +
      |   | .   |   |
      +#A +#v-+ +-+ +
      |     |   |   |
      +-+-+ + +-+-+ +
      | #   |     | |
      +.v + +-+-+ + +
      |   | |   | | |
      + +-+-g#+-+ + +
      |     .@|   | |
      +-+-+-+-+-+-+-+
      """,
  },
  Published {
    number: 14,
    steps_per_bell: 2,
    answer: "nnesenenwnenwwnwssesw",
    drawing: """
      +-+-+-+-+-+-+-+
      |   |     |   |
      + + + j#+ +-+ +
      | # | . |     |
      + v.+ + +-+-+ +
      |   | |   |   |
      + + +-+-+ + +-+
      | | | |   |   |
      + +-+ +.j-+#v +
      |       # | . |
      + + +-+ + + +-+
      | |   |   . | |
      + +-+ + +-v#+ +
      |     |@|     |
      +-+-+-+-+-+-+-+
      """,
  },
  Published {
    number: 15,
    steps_per_bell: 4,
    answer: "wwwnwnnneennwnneessseeesww",
    drawing: """
      +-+-+-+-+-+-+-+-+-+
      |                 |
      + + + g.+ +-+-+ g.+
      | | | # |     | # |
      + + +-+ + +-+ +-+ +
      | |   | |   | |   |
      + +-+ + +-+-v.+-+ +
      | | |   .   #     |
      +-+ + +-g#+-+ +-+ +
      |       |     | | |
      + j#+ +-+-+-v.+ + +
      | .   |   | # |   |
      + +-+ + + + +-+-+-+
      |   | |     |     |
      + j.+-+ +-+ + + + +
      | # |     |   |   |
      + + +-+-+ + +-+-+ +
      | |      @|       |
      +-+-+-+-+-+-+-+-+-+
      """,
  },
  Published {
    number: 16,
    steps_per_bell: 3,
    answer: "wwnnnnessesenesennwww",
    drawing: """
      +-+-+-+-+-+-+-+
      |       | |   |
      + +-+-+ + + +-+
      | | | |       |
      + + + +-+ +-+-+
      |     | |   | |
      + + + + +-+-j.+
      |   | |   . # |
      + + + +-+#g-+ +
      | | |   |   . |
      + + +-+ + +#j +
      |   #   # |   |
      + +.g-+.j-+-+ +
      | |    @|     |
      +-+-+-+-+-+-+-+
      """,
  },
  Published {
    number: 24,
    steps_per_bell: 3,
    answer: "enenennnnwwwwwswsesee",
    drawing: """
      +-+-+-+-+-+-+-+
      | |           |
      +#j +-+ + + + +
      | . | | | | . |
      + +-+ +-+-+-g#+
      |   | | |   | |
      +-+ + + + +-+ +
      |       | | | |
      + + +.j-+ + + +
      | | | #   .   |
      + + + +-+-g#+-+
      | | |   #   | |
      + + +-+ j.+ + +
      | |   |@      |
      +-+-+-+-+-+-+-+
      """,
  },
  Published {
    number: 999_999,
    steps_per_bell: 4,
    answer: "wwwwneeneeeennenwnnnwswsessw",
    drawing: """
      +-+-+-+-+-+-+-+-+-+
      |   |   | |       |
      +-+ + + + +.g +-+ +
      |   | |     # |   |
      + +-+-+-+ + +.v + +
      |       |   | # | |
      + +-+-+-+-+.j +-+-+
      |   |   |   # .   |
      +-+ + + +-+ +#g + +
      | | | | |   |     |
      + + + +-+-+#j + + +
      | | | | . | . | | |
      + + + +#v +-+ + + +
      |   |     .   | | |
      + +-+ + +-g#+-+-+-+
      |     |   | | |   |
      + +-+ +-+-+ + + +-+
      |        @        |
      +-+-+-+-+-+-+-+-+-+
      """,
  },
]
