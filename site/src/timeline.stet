// The cord laid out straight: a slider along it, and a lane for each color that shows what the
// bells have done.
import icons { Icon }
import ./game
import ./gates { Emblem }
import ./jams
import ./maze { Color }
import ./walk { Walk }

pub view Gauges(walk: Walk) {
  to_bell = walk.maze.steps_per_bell - walk.length() % walk.maze.steps_per_bell

  <dl class="gauges">
    <div>
      <dt>"Cord left"</dt>
      <dd id="cord-left" class.spent={walk.cord_left() == 0 and not walk.has_arrived()}>
        <b>{walk.cord_left()}</b>" of {walk.maze.cord_length}"
      </dd>
    </div>
    <div>
      <dt>"Next bell in"</dt>
      <dd id="next-bell">
        <b>{to_bell}</b>if to_bell == 1 { " step" } else { " steps" }
      </dd>
    </div>
  </dl>
}

pub view Timeline() {
  live walk = game.play.walk
  live shown = game.play.shown

  <section
    class="timeline"
    aria-label="The walk so far"
    style.--bell-gap="{percent(@walk, @walk.maze.steps_per_bell)}%"
  >
    <span class="name" id="step">"Step {@shown}"</span>
    <div class="track">
      for step in @walk.maze.bell_steps() {
        <Icon
          class="chime"
          class.rung={step <= @shown}
          style.left="{percent(@walk, step)}%"
          name={icons.bell}
        />
      }
      <div class="laid to-come" style.width="{percent(@walk, @walk.length())}%"></div>
      <div class="laid" style.width="{percent(@walk, @shown)}%"></div>
      <div class="reach" style.width="{percent(@walk, @walk.length())}%">
        <input
          type="range"
          aria-label="Step on show"
          min="0"
          max={@walk.length()}
          value={Int(@shown)}
          on.input={game.scrub(value)}
          on.keydown={if event.key.starts_with("Arrow") { event.stop_propagation() }}
          // After a drag, the arrow keys go back to walking.
          on.pointerup={if not event.touch { Window.focus("board") }}
        />
      </div>
    </div>
    for color in @walk.maze.colors() { <Lane walk={@walk} shown={@shown} color={color}/> }
  </section>
}

view Lane(walk: Walk, shown: Int, color: Color) {
  jam = jams.jammed_from(walk, color)

  <span class="name {color.name}">
    <Emblem color={color}/><span class="color">{color.name}</span>
  </span>
  <div class="lane {color.name}" role="img" aria-label={summary(color, jam, shown)}>
    if jam is some(from) {
      <div
        class="jam"
        class.to-come={from > shown}
        style.left="{percent(walk, from)}%"
        style.width="{percent(walk, walk.length() - from)}%"
      ></div>
    }
    for step in walk.maze.bell_steps() if step <= walk.length() {
      has_moved = jams.moved_at(walk, step, color)
      <span
        class="mark"
        class.stuck={not has_moved}
        class.to-come={step > shown}
        style.left="{percent(walk, step)}%"
        data-tip="Step {step}: {if has_moved { "swung" } else { "stuck" }}"
      >
        <Icon name={if has_moved { icons.rotate_cw } else { icons.lock }}/>
      </span>
    }
    <div class="now" style.left="{percent(walk, shown)}%"></div>
  </div>
}

fn summary(color: Color, jam: Int?, shown: Int) -> Text {
  if jam is some(from) and from <= shown { return "{color.name}: jammed since step {from}" }
  "{color.name}: free to swing"
}

fn percent(walk: Walk, steps: Int) -> F64 {
  100.0 * F64(steps) / F64(max(walk.maze.cord_length, 1))
}
