// What's beside the board: the story of the step on show, and the buttons.
import icons { Icon }
import ./game

pub view Controls() {
  <p class="story" role="status">{game.status}</p>
  <div class="tools">
    <button disabled={not game.can_undo} on.click={game.undo()}>
      <Icon name={icons.undo_2}/>"Undo"
    </button>
    <button disabled={not game.play.is_looking_back()} on.click={game.cut(game.play.shown)}>
      <Icon name={icons.scissors}/>"Cut here"
    </button>
    <button disabled={game.play.walk.length() == 0} on.click={game.cut(0)}>
      <Icon name={icons.rotate_ccw}/>"Start over"
    </button>
    <button disabled={game.play.walk.has_arrived()} on.click={game.give_hint()}>
      <Icon name={icons.lightbulb}/>"Hint"
    </button>
  </div>
}
