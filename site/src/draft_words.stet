// What the workshop says about a draft.
import ./draft { Clash, Draft, longest_way }
import ./grid { Spot }
import ./jams
import ./judge { Verdict }
import ./maze { Motion }
import ./walk { Walk }

pub fn verdict(given: Verdict) -> Text {
  match given {
    :one_way(way) => "One way through, in {way.length()} steps.{holding(way)}"
    :several_ways(way, _) => "More than one way through, in {way.length()} steps."
    :no_way => "No way through in {longest_way} steps or fewer."
    :too_open => "Too open to judge. Add some walls."
  }
}

fn holding(way: Walk) -> Text {
  held = jams.held_from_afar(way).size
  if held == 0 {
    ""
  } else {
    " The cord holds {held.with_noun("gate", "gates")} open from afar."
  }
}

// Columns are counted from 0, at the left.
pub fn column_name(column: Int) -> Text { "ABCDEFGHI"[column..column + 1] }

pub fn room_name(room: Spot) -> Text { "{column_name(room.x / 2)}{room.y / 2 + 1}" }

// A post is named after the room whose lower right corner it's at.
pub fn post_name(post: Spot) -> Text {
  "the post of {room_name(post.beside(:north).beside(:west))}"
}

pub fn doorway_name(doorway: Spot) -> Text {
  (first, second) = if doorway.x % 2 == 0 {
    (doorway.beside(:west), doorway.beside(:east))
  } else {
    (doorway.beside(:north), doorway.beside(:south))
  }

  "between {room_name(first)} and {room_name(second)}"
}

pub table motion_name(motion: Motion) -> Str {
  :swings_clockwise        => "swings clockwise"
  :swings_counterclockwise => "swings counterclockwise"
  :wheels                  => "wheels"
}

// What's at a spot, for someone who can't see the board.
pub fn place(draft: Draft, spot: Spot) -> Text {
  if spot.is_doorway() {
    return "{if draft.maze.doorways.has(spot) { "Doorway" } else { "Wall" }} {doorway_name(spot)}"
  }

  if draft.gate_on(spot) is some(gate) {
    return "On {post_name(spot)}, the {gate.color.name} gate {motion_name(gate.motion)}"
  }

  if spot.is_post() { return "No gate on {post_name(spot)}" }
  "{if spot == draft.maze.entrance { "Entrance" } else { "Room" }} {room_name(spot)}"
}

pub fn clash(found: Clash) -> Text {
  "the {found.gate.color.name} gate on {post_name(found.gate.post)} needs the doorway {doorway_name(found.doorway)}"
}

expect room_name(Spot { x: 17, y: 1 }) == "I1"
expect post_name(Spot { x: 6, y: 4 }) == "the post of C2"
expect doorway_name(Spot { x: 5, y: 6 }) == "between C3 and C4"
expect doorway_name(Spot { x: 6, y: 5 }) == "between C3 and D3"
