// The rules, with a picture of each.
import widgets/dialog
import widgets/shortcuts
import ./board { Scene }
import ./chambers { chambers }
import ./grid { Heading }
import ./keyboard
import ./walk { Walk }

pub view Help(on.close) {
  <dialog.Dialog class="help" aria-label="How to play" on.close={on.close()}>
    <header>
      <h2>"How to play"</h2>
      <button class="primary" on.click={on.close()}>"Play"</button>
    </header>
    <p>
      "Walk from the entrance to the center before the cord runs out. You can't enter a room twice."
    </p>
    <div class="pictures">
      <Picture route={[:north, :east]}>
        <b>"Gates wait for the bell. "</b>
        "It rings every few steps. The ring round the ball counts them down."
      </Picture>
      <Picture route={[:north, :east, :north, :north]}>
        <b>"Then they all swing, "</b>
        "each to its dotted line. Here the way to the center has just shut."
      </Picture>
      <Picture route={[:east, :east, :north, :west]}>
        <b>"Unless the cord is in the way. "</b>
        "Then that gate sticks, and so does every gate of its color."
      </Picture>
    </div>
    <p>
      "Drag the ball backward to reel the cord in. To look back without losing any, drag along the cord or move the slider. If you walk off from there, the rest is dropped."
    </p>
    <shortcuts.Sheet class="keys" commands={keyboard.commands}/>
  </dialog.Dialog>
}

// The pictures are real walks in the second chamber, so they can't disagree with the rules.
view Picture(route: [Heading], children: view()) {
  <figure>
    <Scene walk={Walk.along(chambers[1].maze, route)} aria-hidden="true"/>
    <figcaption>children()</figcaption>
  </figure>
}
