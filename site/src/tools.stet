// Turns clicks and taps on the workshop's board into changes.
import ./draft { inner_doorways, inner_posts }
import ./grid { Spot }
import ./maze { Gate }
import ./shapes
import ./workshop

// On a phone, doorways and posts are closer together than a finger is wide. So a tap goes to the
// nearest place for the tool in hand, if there's one within its reach.
pub table Tool | label: Str | reach: F64 | prompt: Str {
  walls        | "Walls"    | 1.05       | "Pick a doorway to build a wall, or a wall to remove it."
  gates        | "Gates"    | 1.5        | "Pick a post to hang a gate on it, or to change the one that's there."
  entrance     | "Entrance" | 1.8        | "Pick a room in the bottom row."
}

pub var tool = Tool.walls

// The gate that the form describes. It's no part of the draft until it's hung.
var sketch: Gate? = none

// A smaller draft may have taken the place of the one whose post was picked.
pub live planned: Gate? = if @sketch is some(gate) and workshop.current.maze.contains(gate.post) {
  gate
} else {
  none
}

// The gate that's on that post now.
pub live hung: Gate? = if @planned is some(gate) {
  workshop.current.gate_on(gate.post)
} else {
  none
}

// After an Undo, the form shows the gate as it is again.
task follow_hung_gate {
  restart on @hung

  if @hung is some(gate) { @sketch = gate }
}

pub fn places(size: Int) -> List<Spot> {
  match @tool {
    :walls => inner_doorways(size)
    :gates => inner_posts(size)
    :entrance => List.filled_by(size, column => Spot { x: 2 * column + 1, y: 2 * size - 1 })
  }
}

pub fn pick_up(next: Tool) {
  @tool = next
  @sketch = none
  workshop.clear_notice()
}

pub fn plan(gate: Gate) {
  @sketch = gate
  workshop.clear_notice()
}

fn spot_under(event: PointerEvent) -> Spot? {
  maze = workshop.current.maze
  shapes.nearest(
    maze,
    places(maze.size),
    @tool.reach,
    event.x / event.width,
    event.y / event.height,
  )
}

pub fn click(event: PointerEvent) { use_at(spot_under(event) else return) }

fn use_at(spot: Spot) {
  match @tool {
    :walls => workshop.toggle_wall(spot)
    :gates => pick_post(spot)
    :entrance => workshop.move_entrance(spot.x / 2)
  }
}

// An empty post starts with the last gate's choices, since linked gates come in sets.
fn pick_post(post: Spot) {
  last = @sketch else Gate { post, color: :gold, start: :north, motion: :swings_clockwise }
  plan(workshop.current.gate_on(post) else Gate { ..last, post })
  Window.scroll_into_view("gate-form")
}
