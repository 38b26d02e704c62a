// Turns presses and drags on the board into moves.
import ./address
import ./game
import ./grid { Spot }
import ./shapes
import ./words

// Only a drag that draws reels the cord in, so scrubbing can never shorten it by a slip.
type Purpose =
  | draw
  | scrub    // It began on the cord, away from the ball.
  | retrace  // It began on the ball while looking back, and scrubs until it walks off the cord.

data Drag { pointer: Int, purpose: Purpose, room: Spot }

var drag: Drag? = none

pub live is_dragging = @drag is not none

// The board is replaced with the maze, so the end of a drag on the old one may never be heard.
task drop_with_maze {
  restart on address.place, game.source.key()

  @drag = none
}

fn room_under(event: PointerEvent) -> Spot {
  shapes.room_at(game.level.maze, event.x / event.width, event.y / event.height)
}

pub fn press(event: PointerEvent) {
  if event.button != 0 { return }

  game.replay.stop()
  (room, ball) = (room_under(event), game.seen.room())
  @drag = Drag { pointer: event.id, purpose: :draw, room }
  if room == ball {
    if game.play.is_looking_back() { @drag = Drag { pointer: event.id, purpose: :retrace, room } }
  } else if game.play.step_in(room) is some(step) {
    @drag = Drag { pointer: event.id, purpose: :scrub, room }
    game.scrub(step)
  } else if room.x != ball.x and room.y != ball.y {
    refuse("Start from the ball, or tap a room in line with it.")
  } else if game.play.heading_to(room) is none {
    refuse(words.refusal(:own_cord))
  } else {
    draw_to(room)
  }
}

pub fn move(event: PointerEvent) {
  held = @drag else return
  room = room_under(event)
  if held.pointer != event.id or room == held.room { return }

  @drag = Drag { ..held, room }
  match held.purpose {
    :draw => draw_to(room)
    :scrub => if game.play.step_in(room) is some(step) { game.scrub(step) }
    :retrace => retrace_to(room)
  }
}

pub fn release(event: PointerEvent) {
  if @drag?.pointer == event.id { @drag = none }
}

// The drag ends at the center, so that a hand that wobbles there doesn't undo the win.
fn draw_to(room: Spot) {
  game.follow(room)
  if game.seen.has_arrived() { @drag = none }
}

fn retrace_to(room: Spot) {
  if game.play.step_in(room) is some(step) {
    // A new way has to be able to enter the rooms that the rest of the old one took.
    is_short_cut = step > game.play.shown + 1 and game.seen.room().distance(room) == 2
    if not is_short_cut { return game.scrub(step) }
  }

  cord = game.play.walk.cord
  draw_to(room)
  if game.play.walk.cord != cord and edit @drag is some(held) { held.purpose = :draw }
}

fn refuse(reason: Str) {
  @drag = none
  game.say(reason)
}
