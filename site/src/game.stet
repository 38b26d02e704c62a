// The maze that's open, and the walk that's being drawn in it.
import extra/undo { History }
import ./chambers { Level, chambers }
import ./grid { Heading, Spot }
import ./play { Play }
import ./solver
import ./walk { Walk }
import ./words

pub var level: Level = chambers[0]
pub var play = Play(Walk(chambers[0].maze))

// This is said in place of the story until the next change.
var notice: Text? = none
pub var hint: Heading? = none
var history = History<Play>.new()

// The walk up to the step on show. All that the board says about the gates comes from this.
pub live seen = @play.seen()
pub live status = @notice else words.story(@seen)
pub live can_undo = @history.can_undo()

// Every change to the walk, or to the step on show, ends here.
fn show(take next: Play) {
  @play = next
  @notice = none
  @hint = none
}

// Undo takes back changes to the cord, and not mere scrubbing.
fn change(take next: Play) {
  if next.walk.cord != @play.walk.cord { @history.record(@play) }
  show(next)
}

pub fn undo() {
  var earlier = copy @play
  if @history.undo(edit earlier) { show(earlier) }
}

// Returns false if something is in the way.
pub fn move(heading: Heading) -> ignorable Bool {
  var next = copy @play
  if next.move(heading) is some(obstacle) {
    @notice = words.refusal(obstacle)
    return false
  }

  change(next)
  true
}

pub fn scrub(step: Int) {
  var next = copy @play
  next.scrub(step)
  show(next)
}

pub fn cut(step: Size) {
  var next = copy @play
  next.cut(step)
  change(next)
}

// Shows the last step that's on the way to the center, and points the way on from there.
pub fn give_hint() {
  found = solver.hint(@play.walk) else return
  scrub(found.step)
  @hint = found.heading
  @notice = words.advice(found, @play.walk)
}

// Walks toward a room for as long as each step gets closer, and stops at the center.
pub fn follow(room: Spot) {
  while @play.heading_to(room) is some(heading) {
    if not move(heading) or @seen.has_arrived() { return }
  }
}

pub fn say(notice: Str) { @notice = notice }
