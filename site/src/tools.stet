// Turns clicks, taps and keys on the workshop's board into changes.
import widgets/shortcuts { Command }
import ./draft { inner_doorways, inner_posts }
import ./grid { Heading, Spot }
import ./maze { Gate }
import ./shapes
import ./workshop

// On a phone, doorways and posts are closer together than a finger is wide. So a tap goes to the
// nearest place for the tool in hand, if there's one within its reach.
pub table Tool | label: Str | reach: F64 | prompt: Str {
  walls        | "Walls"    | 1.05       | "Pick a doorway to build a wall, or a wall to remove it."
  gates        | "Gates"    | 1.5        | "Pick a post to hang a gate on it, or to change the one that's there."
  entrance     | "Entrance" | 1.8        | "Pick a room in the bottom row."
}

pub var tool = Tool.walls

var aim: Spot? = none

// The keys move this over every room, doorway and post, and the mouse over the tool's places.
pub live cursor = if @aim is some(spot) and workshop.current.maze.contains(spot) {
  spot
} else {
  workshop.current.maze.center()
}

// The gate that the form describes. It's no part of the draft until it's hung.
var sketch: Gate? = none

// A smaller draft may have taken the place of the one whose post was picked.
pub live planned: Gate? = if @sketch is some(gate) and workshop.current.maze.contains(gate.post) {
  gate
} else {
  none
}

// The gate that's on that post now.
pub live hung: Gate? = if @planned is some(gate) {
  workshop.current.gate_on(gate.post)
} else {
  none
}

// After any change, the form shows the gate that's on its post, or closes if there's none. So a
// gate that Undo has taken away doesn't linger as a sketch.
task follow_draft {
  restart on workshop.current.maze

  @sketch = @hung
}

pub fn places(size: Int) -> List<Spot> {
  match @tool {
    :walls => inner_doorways(size)
    :gates => inner_posts(size)
    :entrance => List.filled_by(size, column => Spot { x: 2 * column + 1, y: 2 * size - 1 })
  }
}

pub fn pick_up(next: Tool) {
  @tool = next
  @sketch = none
  workshop.clear_notice()
}

pub fn plan(gate: Gate) {
  @sketch = gate
  workshop.clear_notice()
}

// The form would be left on a post that its gate has gone from, or that another has come to.
pub fn mirror() {
  if workshop.mirror() { @sketch = none }
}

fn spot_under(event: PointerEvent) -> Spot? {
  maze = workshop.current.maze
  shapes.nearest(
    maze,
    places(maze.size),
    @tool.reach,
    event.x / event.width,
    event.y / event.height,
  )
}

pub fn hover(event: PointerEvent) {
  if not event.touch { @aim = spot_under(event) else return }
}

pub fn click(event: PointerEvent) { use_at(spot_under(event) else return) }

pub type Key = go(Heading) | choose | mirror | undo

pub const commands: List<Command<Key>> = [
  Command { id: Key.go(:north), label: "Cursor up", keys: "up" },
  Command { id: Key.go(:south), label: "Cursor down", keys: "down" },
  Command { id: Key.go(:west), label: "Cursor left", keys: "left" },
  Command { id: Key.go(:east), label: "Cursor right", keys: "right" },
  Command { id: Key.choose, label: "Change what's there", keys: "enter" },
  Command { id: Key.mirror, label: "Mirror", keys: "m" },
  Command { id: Key.undo, label: "Undo", keys: "z" },
]

var listener = shortcuts.Listener()

// Only the board hears Enter, which anywhere else belongs to a button or a link.
pub fn press(event: KeyEvent) {
  match @listener.press(event, commands.filter(it => it.id != :choose)) {
    some(:go(heading)) => {
      if workshop.current.maze.contains(@cursor.beside(heading)) { @aim = @cursor.beside(heading) }
      Window.focus("bench")
    }
    some(:mirror) => mirror()
    some(:undo) => workshop.undo()
    some(:choose) | none => {}
  }
}

// A key can't miss, so it takes up whichever tool suits the place.
pub fn press_on_board(event: KeyEvent) {
  if event.key is not ("Enter" | " ") { return }

  event.prevent_default()
  spot = @cursor
  if spot.is_doorway() {
    pick_up(:walls)
  } else if spot.is_post() {
    @tool = :gates
    Window.focus("gate-color")
  } else if spot.y == workshop.current.maze.entrance.y {
    pick_up(:entrance)
  } else {
    return workshop.refuse("The entrance has to be in the bottom row.")
  }

  use_at(spot)
}

fn use_at(spot: Spot) {
  @aim = spot
  match @tool {
    :walls => workshop.toggle_wall(spot)
    :gates => pick_post(spot)
    :entrance => workshop.move_entrance(spot.x / 2)
  }
}

// An empty post starts with the last gate's choices, since linked gates come in sets.
fn pick_post(post: Spot) {
  last = @sketch else Gate { post, color: :gold, start: :north, motion: :swings_clockwise }
  plan(workshop.current.gate_on(post) else Gate { ..last, post })
  Window.scroll_into_view("gate-form")
}
