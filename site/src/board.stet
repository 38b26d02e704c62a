// The maze that's being played, and the picture of a walk that it's made from.
import ./cord { Ball, Cord }
import ./cues
import ./game
import ./gates { Gates, Sweeps }
import ./grid { Heading }
import ./masonry { Center, Floor, Walls }
import ./pointer
import ./shapes { margin }
import ./walk { Walk }

pub view Board() {
  live size = game.level.maze.size

  <Scene
    walk={game.seen}
    whole_cord={if game.play.is_looking_back() { some(shapes.cord(game.play.walk)) } else { none }}
    hint={game.hint}
    rings={cues.rings}
    id="board"
    tabindex="0"
    role="application"
    aria-label="A maze of {@size} by {@size} rooms. Walk with the arrow keys."
    class.dragging={pointer.is_dragging}
    on.pointerdown={pointer.press(event)}
    on.pointermove={pointer.move(event)}
    on.pointerup={pointer.release(event)}
    on.pointercancel={pointer.release(event)}
    on.lostpointercapture={pointer.release(event)}
  />
}

// The maze as it stands at the end of this walk.
pub view Scene(
  walk: Walk,
  whole_cord: Text? = none,
  hint: Heading? = none,
  rings: Int = 0,
  ...svg,
) {
  width = shapes.board_width(walk.maze)

  <svg class="scene" viewBox="{-margin} {-margin} {width} {width}" ...>
    <Floor maze={walk.maze}/>
    <Sweeps walk={walk}/>
    if whole_cord is some(path) { <path class="cord-to-come" d={path}/> }
    <Cord walk={walk}/>
    <Walls maze={walk.maze}/>
    <Center maze={walk.maze} rings={rings} is_reached={walk.has_arrived()}/>
    <Gates walk={walk}/>
    <Ball walk={walk}/>
    if hint is some(heading) {
      room = walk.room()
      <g class="hint" transform="translate({room.x} {room.y}) rotate({90 * Int(heading)})">
        <path d="M0-2.15l.48.55h-.28v.5h-.4v-.5h-.28z"/>
      </g>
    }
  </svg>
}
