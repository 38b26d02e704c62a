// What the page says about a walk.
import ./grid { Heading }
import ./jams
import ./maze { Color }
import ./solver { Hint }
import ./walk { Obstacle, Walk }

pub fn refusal(obstacle: Obstacle) -> Text {
  match obstacle {
    :arrived => "You're already at the center."
    :wall => "A wall is in the way."
    :gate(color) => "That {color.name} gate is shut."
    :own_cord => "The cord can't cross itself."
    :out_of_cord => "There's no cord left. Reel some in, and try another way."
  }
}

pub table direction(heading: Heading) -> Str {
  :north => "up"
  :east  => "right"
  :south => "down"
  :west  => "left"
}

pub fn advice(hint: Hint, walk: Walk) -> Text {
  way = direction(hint.heading)
  if hint.step == 0 { return "From the entrance, go {way}." }
  if hint.step == walk.length() { return "The cord is right so far. Go {way}." }
  "The cord is right as far as step {hint.step}. From there, go {way}."
}

// What happened at the walk's last step.
pub fn story(walk: Walk) -> Text {
  step = walk.length()
  if step == 0 {
    return "Drag from the ball, tap a room in line with it, or use the arrow keys."
  }

  if walk.has_arrived() { return triumph(walk) }

  var sentences = List<Text>()
  jammed = walk.maze.colors().filter(color => jams.jammed_from(walk, color) == step)
  if walk.maze.rings_at(step) { sentences.push(bell_story(walk)) }
  if not jammed.is_empty() { sentences.push("The cord has jammed {names(jammed)}.") }
  if walk.cord_left() == 0 {
    sentences.push("The cord has run out.")
  } else if Heading.all.all(heading => walk.obstacle(heading) is not none) {
    sentences.push("There's no way on from here.")
  }

  if sentences.is_empty() { outlook(walk) } else { sentences.join(" ") }
}

fn outlook(walk: Walk) -> Text {
  if walk.maze.gates.is_empty() { return "This maze has no gates to wait for." }

  free = walk.maze.colors().filter(color => not walk.is_jammed(color))
  if free.is_empty() { return "Every gate is jammed where it stands." }
  "As the cord lies, the next bell will swing {names(free)}."
}

fn triumph(walk: Walk) -> Text {
  arrival = "You've reached the center in {walk.length().with_noun("step", "steps")}."
  held = jams.held_from_afar(walk).size
  if held == 0 {
    arrival
  } else {
    "{arrival} The cord held {held.with_noun("gate", "gates")} open from afar."
  }
}

fn bell_story(walk: Walk) -> Text {
  if walk.maze.gates.is_empty() { return "The bell rings." }

  moved = walk.maze.colors().filter(color => jams.moved_at(walk, walk.length(), color))
  stuck = walk.maze.colors().filter(color => not moved.has(color))
  if stuck.is_empty() { return "The bell rings, and every gate swings." }
  if moved.is_empty() { return "The bell rings, and every gate sticks." }
  "The bell rings, and every gate swings but {names(stuck)}."
}

pub fn names(colors: [Color]) -> Text {
  last = colors.last() else return ""
  if colors.size == 1 { return last.name }
  "{colors[..colors.size - 1].map(color => color.name).join(", ")} and {last.name}"
}

expect names([:gold]) == "gold"
expect names([:gold, :jade, :violet]) == "gold, jade and violet"
