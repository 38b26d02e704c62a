// Drafts for tests, with rooms named as players name them. A1 is at the top left.
import ./chambers { chambers }
import ./draft { Draft, Period, Side, Title, inner_doorways, inner_posts }
import ./grid { Heading, Spot }
import ./maze { Color, Gate, Maze, Motion }

pub fn room(name: Str) -> Spot {
  Spot { x: 2 * Int(name[0] - 'A') + 1, y: 2 * Int(name[1] - '1') + 1 }
}

// The doorway between two rooms, as in "C3-C4".
pub fn between(names: Str) -> Spot {
  (a, b) = (room(names[..2]), room(names[3..]))
  Spot { x: (a.x + b.x) / 2, y: (a.y + b.y) / 2 }
}

pub fn post_of(name: Str) -> Spot { Spot { x: room(name).x + 1, y: room(name).y + 1 } }

// A new draft, with walls such as "C3-C4 C3-B3".
pub fn walled(size: Side, walls: Str) -> Draft {
  var draft = Draft(size)
  for names in walls.words() {
    draft.toggle_wall(between(names)) catch _ { panic("no gates") }
  }

  draft
}

pub fn copied(maze: Maze) -> Draft { Draft.copy_of(maze, "") else panic("it can't be copied") }

pub fn chamber_copy(number: Int) -> Draft { copied(chambers[number - 1].maze) }

// Its only passage winds in from the bottom row, and takes 40 steps from C7.
pub fn spiral() -> Draft {
  var passage = List<Spot>(), at = room("A7")
  for corner in "G7 G1 A1 A6 F6 F2 B2 B5 D5 D4".words() {
    heading = Heading.all.first_where(it => at.offset_to(room(corner), it) > 0) else panic("no way")
    while at != room(corner) {
      passage.push(at.beside(heading))
      at = at.beyond(heading)
    }
  }

  var draft = Draft(7)
  for doorway in inner_doorways(7) {
    if not passage.has(doorway) {
      draft.toggle_wall(doorway) catch _ { panic("no gates") }
    }
  }

  draft.set_bell(2)
  draft.move_entrance(2)
  draft
}

pub const spiral_answer = "eeeennnnnnwwwwwwssssseeeeennnnwwwwssseen"

// Its gate is among the rooms that the passage leaves out, and gives the bells a lane.
pub fn gated_spiral() -> Draft {
  var draft = spiral()
  draft.hang(Gate {
    post: post_of("D3"),
    color: :jade,
    start: :north,
    motion: :swings_clockwise,
  }) catch _ {
    panic("no other gates")
  }

  draft
}

pub const hopeless_walls = "E5-E4 E5-D5 E5-F5 E6-D6 E6-E7"

// The way in needs both of a gate's doorways, and there are countless walks that fail to take it.
pub fn hopeless() -> Draft {
  var draft = walled(9, hopeless_walls)
  draft.hang(Gate {
    post: post_of("E5"),
    color: :gold,
    start: :west,
    motion: :swings_counterclockwise,
  }) catch _ {
    panic("no other gates")
  }

  draft
}

// Each number picks one of the places that the draft has.
pub type Change =
  | wall(u8)
  | hang(post: u8, color: Color, start: Heading, motion: Motion)
  | unhang(u8)
  | entrance(u8)
  | bell(Period)

pub fn apply(edit draft: Draft, change: Change) {
  (doorways, posts) = (inner_doorways(draft.maze.size), inner_posts(draft.maze.size))
  match change {
    :wall(i) => draft.toggle_wall(doorways[i % doorways.size])
    :hang(i, color, start, motion) =>
      draft.hang(Gate { post: posts[i % posts.size], color, start, motion })
    :unhang(i) => draft.remove_gate(posts[i % posts.size])
    :entrance(i) => draft.move_entrance(i % draft.maze.size)
    :bell(steps) => draft.set_bell(steps)
  }
}

// Makes each of the changes that isn't refused.
pub fn changed(start: Draft, changes: [Change]) -> Draft {
  var draft = copy start
  for change in changes {
    apply(edit draft, change) catch _ {}
  }

  draft
}

pub fn mirrored(draft: Draft) -> Draft {
  var image = copy draft
  image.mirror() catch _ { panic("it has a wheel") }
  image
}

// The same draft, with its wheels taken off.
pub fn without_wheels(draft: Draft) -> Draft {
  var rest = copy draft
  for gate in draft.maze.gates {
    if gate.motion == :wheels { rest.remove_gate(gate.post) }
  }

  rest
}

pub const odd_title = `<b>Θησεύς</b> & "co" #1 100%`

// Chamber 2 with its entrance at D5, and that title.
pub const odd_code =
  "AQUDBCIkEpoNIAAAAAAAAQAAAAAAAAAAAB08Yj7OmM63z4POtc-Nz4I8L2I-ICYgImNvIiAjMSAxMDAld80_uw"

pub const odd_answer = "enwnnws"

pub fn titled(draft: Draft, title: Title) -> Draft {
  var named = copy draft
  named.title = title
  named
}
