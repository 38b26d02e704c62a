// Turns clicks and taps on the workshop's board into changes.
import ./draft { inner_doorways }
import ./grid { Spot }
import ./shapes
import ./workshop

fn spot_under(event: PointerEvent) -> Spot? {
  maze = workshop.current.maze
  shapes.nearest(
    maze,
    inner_doorways(maze.size),
    1.05,
    event.x / event.width,
    event.y / event.height,
  )
}

pub fn click(event: PointerEvent) { workshop.toggle_wall(spot_under(event) else return) }
