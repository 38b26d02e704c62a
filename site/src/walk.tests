import ./helpers { courtyard, route }
import ./maze { Gate }

fn walked(letters: Str) -> Walk {
  walk = Walk.along(courtyard(), route(letters))
  expect walk.length() == letters.size
  walk
}

fn shut_doorways(walk: Walk) -> List<Spot> {
  walk.maze.gates.map(gate => gate.doorway(walk.moves(gate.color)))
}

test "the bell falls on every third step exactly" {
  walk = walked("wwnnnne")
  expect List.filled_by(8, step => walk.moves_at(step, :gold)) == [0, 0, 0, 1, 1, 1, 2, 2]
}

test "a gate that would close on the cord sticks, with those linked to it and no others" {
  walk = walked("nee")
  expect walk.is_jammed(:gold) and walk.moves(:gold) == 0
  expect not walk.is_jammed(:jade) and walk.moves(:jade) == 1
}

test "a wheel turns until it comes round to the cord" {
  walk = walked("ennne")
  expect walk.moves(:jade) == 1 and not walk.is_jammed(:jade)
  later = walked("neennwnww")
  expect later.moves_at(6, :jade) == 2 and later.is_jammed(:jade) and later.moves(:jade) == 2
}

test "each obstacle is named" {
  expect walked("").obstacle(:south) == some(:wall)
  expect walked("ee").obstacle(:north) == some(:gate(:gold))
  expect walked("nw").obstacle(:east) == some(:own_cord)
  expect walked("nws").obstacle(:east) == some(:own_cord)
  expect walked("wnne").obstacle(:west) == some(:arrived)
  expect Walk.along(courtyard(cord_length: 2), route("ww")).obstacle(:north) == some(:out_of_cord)
}

// This plays a route from the start, keeping each gate's own heading where the code keeps counts.
fn shut_by_hand(maze: Maze, headings: [Heading]) -> List<Spot> {
  var room = maze.entrance, cord = List<Spot>(), countdown: Int = maze.steps_per_bell
  var facing = maze.gates.map(gate => gate.start)
  for heading in headings {
    cord.push(room.beside(heading))
    room = room.beyond(heading)
    countdown -= 1
    if countdown > 0 { continue }

    countdown = maze.steps_per_bell
    next = List.filled_by(facing.size, i => swung(maze.gates[i], facing[i]))
    var stuck = Set<Color>()
    for i, gate in maze.gates {
      if cord.has(gate.post.beside(next[i])) { stuck.add(gate.color) }
    }

    for i, gate in maze.gates {
      if not stuck.has(gate.color) { facing[i] = next[i] }
    }
  }

  List.filled_by(facing.size, i => maze.gates[i].post.beside(facing[i]))
}

fn swung(gate: Gate, facing: Heading) -> Heading {
  if gate.motion == :wheels { return facing.turned(1) }
  if facing != gate.start { return gate.start }
  facing.turned(if gate.motion == :swings_clockwise { 1 } else { 3 })
}

type Change = go(Heading, Heading, Heading) | reel_in

test "however the cord is drawn and reeled in, the gates match a plain replay" (
  changes: List<Change>,
) {
  var walk = Walk(courtyard())
  for change in changes {
    match change {
      :go(a, b, c) => for heading in [a, b, c] { _ = walk.go(heading) }
      :reel_in => walk.shorten(max(walk.length() - 1, 0))
    }

    expect shut_doorways(walk) == shut_by_hand(walk.maze, walk.route())
  }
}
