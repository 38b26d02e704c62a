test "a drawing gives its walls, gates and entrance" {
  maze = read(
    """
      +-+-+-+
      | #   |
      + g.+-+
      |     |
      +-+ J#+
      |@    |
      +-+-+-+
      """,
    3,
    9,
  )
  expect maze.size == 3 and maze.center() == Spot { x: 3, y: 3 }
  expect maze.entrance == Spot { x: 1, y: 5 }
  expect maze.doorways.size == 10
  expect maze.doorways.has(Spot { x: 1, y: 2 }) and not maze.doorways.has(Spot { x: 1, y: 4 })
  expect maze.gates == [
    Gate { post: Spot { x: 2, y: 2 }, color: :gold, start: :north, motion: :swings_clockwise },
    Gate { post: Spot { x: 4, y: 4 }, color: :jade, start: :east, motion: :wheels },
  ]
}

expect read("+-+\n|@|", 3, 9) fails BadPlan.not_square
expect read("+-+\n| |\n+-+", 3, 9) fails BadPlan.no_entrance
expect read("+-+-+\n|@# |\n+ g +\n|   |\n+-+-+", 3, 9) fails BadPlan.unclear_gate(_)
expect read("+-+-+\n|@# |\n+ g +\n| . |\n+-+-+", 3, 9) fails BadPlan.unclear_gate(_)
