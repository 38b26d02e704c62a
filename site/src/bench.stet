// The draft, on a board like the game's.
import ./cord { Ball, Cord }
import ./draft_words
import ./gates { Gates, Sweeps }
import ./grid { Spot }
import ./masonry { Center, Floor, Walls }
import ./maze { Maze }
import ./shapes { margin }
import ./tools
import ./walk { Walk }
import ./workshop

pub view Bench(shows_ways: Bool) {
  live maze = workshop.current.maze
  live start = Walk(@maze)
  width = shapes.board_width(@maze)

  // The board is the control, and this only hears its clicks.
  <div role="presentation" on.click={tools.click(event)}>
    <svg
      id="bench"
      viewBox="{-margin} {-margin} {width} {width}"
      tabindex="0"
      role="application"
      aria-label="A draft of {@maze.size} by {@maze.size} rooms. Move with the arrow keys, and change what's there with Enter."
      on.pointermove={tools.hover(event)}
      on.keydown={tools.press_on_board(event)}
    >
      <Floor maze={@maze}/>
      <Names size={@maze.size}/>
      <Sweeps walk={@start}/>
      <Cord walk={@start}/>
      <Walls maze={@maze}/>
      for spot in tools.places(@maze.size) key (spot.x, spot.y) {
        <circle
          class="place"
          cx={spot.x}
          cy={spot.y}
          r={if tools.tool == :walls { 0.08 } else { 0.18 }}
        />
      }
      <Center maze={@maze} rings={0} is_reached={false}/>
      <Gates walk={@start}/>
      if tools.planned is some(gate) {
        <circle class="picked" cx={gate.post.x} cy={gate.post.y} r=".58"/>
        if tools.hung != gate {
          alone = Walk(Maze { ..@maze, gates: [gate] })
          <g class="sketch"><Sweeps walk={alone}/><Gates walk={alone}/></g>
        }
      }
      if shows_ways { <Ways/> }
      <Ball walk={@start}/>
      <Cursor spot={tools.cursor}/>
    </svg>
  </div>
  <p id="cursor" class="sr-only" aria-live="polite">
    {draft_words.place(workshop.current, tools.cursor)}
  </p>
}

// The columns' letters and the rows' numbers, on the frame.
view Names(size: Int) {
  <path class="margin" d="M-.1-1h{2 * size}.2v1H-.1zM-1-.1h1v{2 * size}.2h-1z"/>
  <g class="names" aria-hidden="true">
    for i in 0..size {
      <text x={2 * i + 1} y="-.56">{draft_words.column_name(i)}</text>
      <text x="-.56" y={2 * i + 1}>{i + 1}</text>
    }
  </g>
}

// Two ways are drawn side by side, and one is dashed, so that both show where they run together.
view Ways() {
  match workshop.verdict {
    some(:one_way(way)) => <path class="way" d={shapes.cord(way)}/>
    some(:several_ways(first, second)) => {
      <path class="way" d={shapes.cord(first)} transform="translate(-.17 -.17)"/>
      <path class="way other" d={shapes.cord(second)} transform="translate(.17 .17)"/>
    }
    else => {}
  }
}

// It takes the shape of the room, the doorway or the post that it's on.
view Cursor(spot: Spot) {
  (across, down) =
    (if spot.x % 2 == 0 { 0.42 } else { 0.82 }, if spot.y % 2 == 0 { 0.42 } else { 0.82 })

  <rect
    class="cursor"
    x={F64(spot.x) - across}
    y={F64(spot.y) - down}
    width={2.0 * across}
    height={2.0 * down}
    rx=".3"
  />
}
