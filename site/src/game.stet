// The maze that's open, and the walk that's being drawn in it.
import router
import extra/undo { History }
import ./address
import ./background
import ./chambers { Level, chambers }
import ./cues
import ./draft { Draft, Title }
import ./grid { Heading, Spot }
import ./levels { Number }
import ./link
import ./made
import ./play { Play }
import ./progress { Source }
import ./shelf
import ./solver
import ./walk { Walk }
import ./words

pub var source: Source = :numbered(1)
pub var level: Level = chambers[0]
pub var play = Play(Walk(chambers[0].maze))

// This is said in place of the story until the next change.
var notice: Text? = none
pub var hint: Heading? = none
var history = History<Play>.new()

// The walk up to the step on show. All that the board says about the gates comes from this.
pub live seen = @play.seen()
pub live status = @notice else words.story(@seen)
pub live can_undo = @history.can_undo()

// The code of the last link that turned out to hold no playable maze.
var refused_code: Text? = none
pub live is_refused = address.place is :made(code) and @refused_code == code

// The maze that's open stays on the board until the one that was asked for has been built.
pub live is_building = match address.place {
  :numbered(wanted) => @source != :numbered(wanted) and not levels.is_chamber(wanted)
  :made(code) => not @is_refused and not (@source is :made(draft) and link.write(draft) == code)
  :workshop | :nowhere => false
}

pub live is_on_show = address.place != :workshop and not @is_refused

// The number of the maze that's on show, if it has one.
pub live number: Number? = if @source is :numbered(it) and @is_on_show { it } else { none }

task follow_address {
  restart on address.place

  match address.place {
    :numbered(wanted) => await build(wanted)
    :made(code) => await follow_link(code)
    :workshop => replay.stop()
    :nowhere => router.replace("?maze={progress.first_unsolved(1)}")
  }
}

fn build(wanted: Number) {
  if not levels.is_chamber(wanted) and @source == :numbered(wanted) { return }

  var tries = 0
  loop {
    // Each try keeps the browser busy for a moment, so let it draw in between.
    if @is_building { await sleep(20ms) }
    if levels.try_level(wanted, tries) is some(level) { return open(:numbered(wanted), level) }
    tries += 1
  }
}

// Anyone can write a link, so its maze is judged again before it's played or saved.
fn follow_link(code: Text) {
  replay.stop()
  draft = link.read(code) else return refuse(code)
  if @source != :made(draft) {
    judged = await background.run(() => made.level_of(draft))
    open(:made(draft), judged else return refuse(code))
  }

  shelf.put_first(draft)
}

fn refuse(code: Str) { @refused_code = code }

fn open(source: Source, level: Level) {
  @source = source
  @level = level
  take_up_saved_cord()
}

live saved_route = progress.visit(@source).route

// A tab that kept its own cord would save it, at its next change, over the other tab's.
task follow_other_tabs {
  restart on @saved_route

  if @saved_route != @play.walk.route() { take_up_saved_cord() }
}

fn take_up_saved_cord() {
  @history.clear()
  cues.reset()

  // This is set first so that showing it makes no sound.
  @play = Play(Walk.along(@level.maze, @saved_route))
  show(@play)
}

// Whatever the player does takes over from a replay.
fn show(take next: Play) {
  replay.stop()
  display(next)
}

// Every change to the walk, or to the step on show, ends here.
fn display(take next: Play) {
  cues.play(@seen, next.seen())
  @play = next
  @notice = none
  @hint = none
}

// Undo takes back changes to the cord, and not mere scrubbing.
fn change(take next: Play) {
  if next.walk.cord != @play.walk.cord {
    @history.record(@play)
    progress.keep_walk(@source, next.walk)
  }

  show(next)
}

pub fn undo() {
  var earlier = copy @play
  if not @history.undo(edit earlier) { return }
  progress.keep_walk(@source, earlier.walk)
  show(earlier)
}

// Returns false if something is in the way.
pub fn move(heading: Heading) -> ignorable Bool {
  var next = copy @play
  if next.move(heading) is some(obstacle) {
    @notice = words.refusal(obstacle)
    return false
  }

  change(next)
  true
}

pub fn scrub(step: Int) {
  var next = copy @play
  next.scrub(step)
  show(next)
}

pub fn cut(step: Size) {
  var next = copy @play
  next.cut(step)
  change(next)
}

pub action replay() {
  restart if running

  for step in 0..=@play.walk.length() {
    var next = copy @play
    next.scrub(step)
    display(next)

    // The gates need a moment to swing.
    await sleep(if step == 0 or @level.maze.rings_at(step) { 700ms } else { 260ms })
  }
}

// Shows the last step that's on the way to the center, and points the way on from there.
pub fn give_hint() {
  found = solver.hint(@play.walk) else return
  progress.keep_hint(@source)
  scrub(found.step)
  @hint = found.heading
  @notice = words.advice(found, @play.walk)
}

// Walks toward a room for as long as each step gets closer, and stops at the center.
pub fn follow(room: Spot) {
  while @play.heading_to(room) is some(heading) {
    if not move(heading) or @seen.has_arrived() { return }
  }
}

// A made maze's own draft still has its title as it was typed.
pub fn as_draft() -> Draft {
  if @source is :made(draft) { return draft }

  title = Title.of(@level.title) else panic("a maze's title is too long")
  Draft.copy_of(@level.maze, title) else panic("a maze can't be copied")
}

pub fn say(notice: Str) { @notice = notice }
