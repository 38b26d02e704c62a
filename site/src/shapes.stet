// The geometry of the board. Its SVG uses the plan's own coordinates, so a room is 2 wide.
import math { tau }
import ./grid { Spot }
import ./maze { Gate, Maze }
import ./walk { Walk }

// The frame round the outer wall is this wide.
pub const margin = 1.0

pub fn board_width(maze: Maze) -> F64 { F64(2 * maze.size) + 2.0 * margin }

// The room nearest to a point, which is given as fractions of the board's width and height.
pub fn room_at(maze: Maze, across: F64, down: F64) -> Spot {
  Spot { x: nearest_room(maze, across), y: nearest_room(maze, down) }
}

fn nearest_room(maze: Maze, fraction: F64) -> Int {
  rooms = (fraction * board_width(maze) - margin) / 2.0
  2 * rooms.floor().to_int_clamped(0, maze.size - 1) + 1
}

// Whichever of these spots is nearest to such a point, if it's within reach.
pub fn nearest(maze: Maze, spots: [Spot], reach: F64, across: F64, down: F64) -> Spot? {
  (x, y) = (across * board_width(maze) - margin, down * board_width(maze) - margin)
  var found: Spot? = none, least = reach
  for spot in spots {
    gap = (F64(spot.x) - x).hypot(F64(spot.y) - y)
    if gap < least { (found, least) = (spot, gap) }
  }

  found
}

// The outer wall has a gap below the entrance, through which the cord comes in.
pub fn walls(maze: Maze) -> Text {
  var path = ""
  for y in 0..=2 * maze.size {
    for x in 0..=2 * maze.size {
      spot = Spot { x, y }
      if (x + y) % 2 == 0 or maze.doorways.has(spot) or spot == maze.entrance.beside(:south) {
        continue
      }

      path.add(if y % 2 == 0 { "M{x - 1} {y}h2" } else { "M{x} {y - 1}v2" })
    }
  }

  path
}

// The cord from the peg outside the entrance. It curves through each room, from door to door.
pub fn cord(walk: Walk) -> Text {
  start = walk.maze.entrance
  var path = "M{start.x} {F64(start.y + 1) + margin / 2.0}V{start.y + 1}"
  for i, doorway in walk.cord {
    room = walk.room_at(i)
    path.add("Q{room.x} {room.y} {doorway.x} {doorway.y}")
  }

  "{path}L{walk.room().x} {walk.room().y}"
}

// The middle of the cord's curve through the room that it entered at this step, and has since left.
pub fn on_cord(walk: Walk, step: Int) -> (F64, F64) {
  (way_in, room, way_out) = (walk.cord[step - 1], walk.room_at(step), walk.cord[step])
  (F64(way_in.x + 2 * room.x + way_out.x) / 4.0, F64(way_in.y + 2 * room.y + way_out.y) / 4.0)
}

// One of `parts` equal arcs round the ball, counted clockwise from the top.
pub fn ring_part(index: Int, parts: Int) -> Text {
  (radius, gap) = (0.66, 0.22)
  from = tau * F64(index) / F64(parts) + gap
  to = tau * F64(index + 1) / F64(parts) - gap
  "M{radius * from.sin()} {-radius * from.cos()}A{radius} {radius} 0 0 1 {radius * to.sin()} {-radius * to.cos()}"
}

// How far clockwise of north the gate points. A wheel's angle keeps growing, so that it's always
// seen to turn the short way.
pub fn degrees(gate: Gate, moves: Int) -> Int { 90 * (Int(gate.start) + gate.quarters(moves)) }

// A line from one post to another, which shows that their gates are linked.
pub fn bowed_line(from: Spot, to: Spot) -> Text {
  (dx, dy) = (F64(to.x - from.x), F64(to.y - from.y))
  "M{from.x} {from.y}q{dx / 2.0 + dy / 5.0} {dy / 2.0 - dx / 5.0} {dx} {dy}"
}

expect bowed_line(Spot { x: 2, y: 2 }, Spot { x: 12, y: 2 }) == "M2 2q5 -2 10 0"
