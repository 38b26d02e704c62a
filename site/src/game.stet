// The maze that's open, and the walk that's being drawn in it.
import ./chambers { Level, chambers }
import ./grid { Heading, Spot }
import ./play { Play }
import ./walk { Walk }
import ./words

pub var level: Level = chambers[0]
pub var play = Play(Walk(chambers[0].maze))

// This is said in place of the story until the next change.
var notice: Text? = none

// The walk up to the step on show. All that the board says about the gates comes from this.
pub live seen = @play.seen()
pub live status = @notice else words.story(@seen)

// Every change to the walk, or to the step on show, ends here.
fn show(take next: Play) {
  @play = next
  @notice = none
}

// Returns false if something is in the way.
pub fn move(heading: Heading) -> ignorable Bool {
  var next = copy @play
  if next.move(heading) is some(obstacle) {
    @notice = words.refusal(obstacle)
    return false
  }

  show(next)
  true
}

pub fn scrub(step: Int) {
  var next = copy @play
  next.scrub(step)
  show(next)
}

// Walks toward a room for as long as each step gets closer, and stops at the center.
pub fn follow(room: Spot) {
  while @play.heading_to(room) is some(heading) {
    if not move(heading) or @seen.has_arrived() { return }
  }
}

pub fn say(notice: Str) { @notice = notice }
