// The twelve chambers, in the order that they teach the game. The first two were drawn by hand,
// and the rest were chosen from mazes that builder.stet made. plan.stet explains the drawings.
import ./maze { Maze, Positive }
import ./plan

pub data Level { title: Text, lesson: Text, maze: Maze }

fn drawn(steps_per_bell: Positive, cord_length: Size, drawing: Str) -> Maze {
  plan.read(drawing, steps_per_bell, cord_length) catch _ { panic("a chamber is misdrawn") }
}

pub const chambers: List<Level> = [
  Level {
    title: "The Bell",
    lesson: "Draw the cord from the ball to the center. The bell rings every third step and swings each gate to its dotted place, so come to a gate at the right time.",
    maze: drawn(3, 8, """
      +-+-+-+-+-+
      |     |   |
      + +-+ + + +
      | |     | |
      + + +-+-j#+
      |   |   . |
      +-+ +-g.+ +
      |     #   |
      + + + +-+ +
      | |  @|   |
      +-+-+-+-+-+
      """),
  },
  Level {
    title: "The Wedge",
    lesson: "A gate can't close on the cord, and gates of one color are linked. Lay the cord across the near gate's dotted line, and the far one sticks too.",
    maze: drawn(4, 8, """
      +-+-+-+-+-+
      |     |   |
      + +-+ + + +
      | | #   | |
      + + g.+ +-+
      |   | |   |
      + +-+-+ +-+
      | |       |
      + + + +#g +
      |   |@  . |
      +-+-+-+-+-+
      """),
  },
  Level {
    title: "Three Sisters",
    lesson: "A jam lasts, whether it holds a door open or shut. Work out how all three gates should stand, and wedge them then.",
    maze: drawn(4, 12, """
      +-+-+-+-+-+
      | | |     |
      + + +-g.+ +
      |     # | |
      + +-g.+ + +
      |   # |   |
      +-+ +-+#g +
      |     | . |
      + +-+ + + +
      | |  @    |
      +-+-+-+-+-+
      """),
  },
  Level {
    title: "Gold and Jade",
    lesson: "Each color sticks by itself. Slide back along the cord to see what every bell did.",
    maze: drawn(3, 16, """
      +-+-+-+-+-+
      |         |
      +-+ +-+-+ +
      | | |     |
      + + +-+ j#+
      |   . | . |
      + +#g-+ + +
      | .   . | |
      +#j +#g + +
      |   |@    |
      +-+-+-+-+-+
      """),
  },
  Level {
    title: "The Long Gallery",
    lesson: "The maze is larger, and the cord has nothing to spare. Try planning backward from the center.",
    maze: drawn(4, 19, """
      +-+-+-+-+-+-+-+
      |             |
      +-+ +-+ j#+ + +
      | | |   . | | |
      + + + +-+ + +-+
      |   #   . | | |
      + +-j.+#g-+ + +
      | |   | |     |
      + +-+ +-+-+ + +
      |           | |
      + + + + +-g.+ +
      | |       #   |
      + +-+ +-+-+ +-+
      |   |  @|     |
      +-+-+-+-+-+-+-+
      """),
  },
  Level {
    title: "The Wheels",
    lesson: "A gate in a ring doesn't swing back. It wheels on clockwise, until it comes round to the cord.",
    maze: drawn(2, 12, """
      +-+-+-+-+-+
      |         |
      + + A#+ A#+
      | |   |   |
      +-+ + + + +
      |   | |   |
      +-+-+-+ + +
      |       | |
      + + + +-+ +
      | | |@|   |
      +-+-+-+-+-+
      """),
  },
  Level {
    title: "The Mill",
    lesson: "Cord that's laid beside a wheel may not stop it until several bells later.",
    maze: drawn(3, 21, """
      +-+-+-+-+-+-+-+
      |             |
      + +-+-+ A +-+ +
      | |   | #   | |
      +-+ +-+ + + +-+
      |   |   | |   |
      +-+ + +-+-+-+ +
      |   |   |   | |
      + +-+-g#+-g#+ +
      |     .   .   |
      + + +-+#A + + +
      |     |   | | |
      + g.+ +-+ +-+ +
      | #    @|     |
      +-+-+-+-+-+-+-+
      """),
  },
  Level {
    title: "Quickstep",
    lesson: "Here the bell rings at every second step.",
    maze: drawn(2, 21, """
      +-+-+-+-+-+-+-+
      | | |         |
      + + +.j +-+ + +
      |     #   | | |
      +-+ + +-+ j.+-+
      |   | | | # . |
      +-+ + j.+-+#g +
      |     # |     |
      + +-+ +-+ + + +
      | |     |     |
      + + + + + + +-+
      | | | |   |   |
      + +.g +-+-+-+ +
      | | #  @|     |
      +-+-+-+-+-+-+-+
      """),
  },
  Level {
    title: "The Slow Bell",
    lesson: "There are three colors to catch, and five long steps between bells.",
    maze: drawn(5, 25, """
      +-+-+-+-+-+-+-+
      |   |         |
      +-+ + + +-+-+ +
      |     | |   # |
      +-+.j + + +-v.+
      |   #   |     |
      +#g-+-+-v.+-+ +
      | .     #     |
      + +-+-+ + +-+ +
      | | |   |   | |
      + +.g +-+.j + +
      |   # |   #   |
      + +-+ + + + + +
      | |   |@| |   |
      +-+-+-+-+-+-+-+
      """),
  },
  Level {
    title: "The Storerooms",
    lesson: "Most of these passages lead nowhere in time. Find the doors that matter first.",
    maze: drawn(4, 28, """
      +-+-+-+-+-+-+-+-+-+
      |           |     |
      + +-+ +-+-+-+ + + +
      | | | #   |   | | |
      + + +.v +.g + +-+ +
      | #   |   # |     |
      +.j +-+-+ + + + +-+
      |     | | | | |   |
      +-+ + + +-+ +-+-+-+
      |   |   |   | |   |
      + + + +-+-+-+ +-+ +
      | |               |
      + +-+ +-+ +-+-+-+ +
      |         |       |
      +#g + +-+#g-+-+-+ +
      | . |     .   | | |
      + +.v +#j +-+ + +-+
      | | #   .@  |     |
      +-+-+-+-+-+-+-+-+-+
      """),
  },
  Level {
    title: "Clockwork",
    lesson: "Four colors, and half of them wheel.",
    maze: drawn(3, 25, """
      +-+-+-+-+-+-+-+
      | | | #       |
      + + + A +#v +-+
      |         . . |
      +#J +-+-+ +#g +
      |   |   | | | |
      + +-+-+ +-+ + +
      |   |   #     |
      +-+ +-+-v.+-+ +
      |   | # | | | |
      + + + J + + +-+
      | |       # | |
      +#g +-+ + A + +
      | .    @      |
      +-+-+-+-+-+-+-+
      """),
  },
  Level {
    title: "The House of Asterion",
    lesson: "This is the last chamber, and it has everything that you've met on the way.",
    maze: drawn(3, 34, """
      +-+-+-+-+-+-+-+-+-+
      |   #   |   |     |
      + +-g.+ + j.+-+ + +
      |   | | # # |   | |
      + +-+ + v.+ +-+-+ +
      |   | |   | # |   |
      + + + +-+-+.g-+-+ +
      | | | |   | |     |
      +-+-+ + +-+ + + + +
      |   | # |   |     |
      +-+ +.v + A +-+ j#+
      |   | | | # |   . |
      + + + + +-+ +-+ + +
      | |       |   | | |
      + +-+ + +-+-+-+ + +
      | #   |         | |
      + A +-+-+-+ g#+ + +
      |       |@  .     |
      +-+-+-+-+-+-+-+-+-+
      """),
  },
]
