// The workshop's board, and all that's beside it.
import icons { Icon }
import ./bench { Bench }
import ./draft { sides }
import ./draft_words
import ./workshop

pub view Workshop() {
  var shows_ways = false

  <title>"Workshop · The Cord Jams the Gates"</title>
  <main class="workshop">
    <div class="table"><Bench shows_ways={@shows_ways}/></div>
    <aside>
      <hgroup>
        <h2>{workshop.current.shown_title()}</h2>
        <p class="verdict" class.good={workshop.verdict is some(:one_way(_))} role="status">
          if workshop.verdict is some(given) { {draft_words.verdict(given)} } else { "Judging…" }
        </p>
      </hgroup>
      <div class="buttons">
        <button disabled={not workshop.can_undo} on.click={workshop.undo()}>
          <Icon name={icons.undo_2}/>"Undo"
        </button>
      </div>
      <p class="prompt" class.refused={workshop.notice is not none} role="status">
        {workshop.notice else "Pick a doorway to build a wall, or a wall to remove it."}
      </p>
      <div class="buttons">
        <button aria-pressed={@shows_ways} on.click={@shows_ways = not @shows_ways}>
          <Icon name={icons.route}/>"Show the way"
        </button>
      </div>
      <div class="buttons" role="group" aria-label="New">
        for side in sides {
          <button on.click={workshop.start_new(side)}>"New {side} × {side}"</button>
        }
      </div>
    </aside>
  </main>
}
