// What's beside the board: the story of the step on show, and the buttons.
import icons { Icon }
import router
import ./game
import ./levels { Number }
import ./workshop

pub view Controls() {
  <p class="story" class.won={game.seen.has_arrived()} role="status">{game.status}</p>
  <div class="buttons tools">
    <button disabled={not game.can_undo} on.click={game.undo()}>
      <Icon name={icons.undo_2}/>"Undo"
    </button>
    <button disabled={not game.play.is_looking_back()} on.click={cut(game.play.shown)}>
      <Icon name={icons.scissors}/>"Cut here"
    </button>
    <button disabled={game.play.walk.length() == 0} on.click={cut(0)}>
      <Icon name={icons.rotate_ccw}/>"Start over"
    </button>
    if game.play.walk.has_arrived() {
      <Onward/>
    } else {
      <button on.click={game.give_hint()}><Icon name={icons.lightbulb}/>"Hint"</button>
    }
  </div>
}

view Onward() {
  <button on.click={game.replay()}><Icon name={icons.play}/>"Replay"</button>
  <button class="copy" on.click={edit_a_copy()}><Icon name={icons.hammer}/>"Edit a copy"</button>
  if game.number is some(number) and Number.of(number + 1) is some(next) {
    <a class="button primary" href="?maze={next}">
      "Next maze"<Icon name={icons.arrow_right}/>
    </a>
  }
}

fn edit_a_copy() {
  workshop.start_from(game.as_draft())
  router.push("?workshop")
}

// A cut disables the button that made it, which would leave the focus with nowhere to be.
fn cut(step: Size) {
  game.cut(step)
  Window.focus("board")
}
