// The rules, with a picture of each.
import widgets/dialog
import widgets/shortcuts
import ./board { Scene }
import ./chambers { chambers }
import ./draft { longest_way }
import ./grid { Heading }
import ./keyboard
import ./tools
import ./walk { Walk }

pub view Help(on.close) {
  <dialog.Dialog class="help" aria-label="How to play" on.close={on.close()}>
    <header>
      <h2>"How to play"</h2>
      <button class="primary" on.click={on.close()}>"Play"</button>
    </header>
    <p>
      "Walk from the entrance to the center before the cord runs out. You can't enter a room twice."
    </p>
    <div class="pictures">
      <Picture route={[:north, :east]}>
        <b>"Gates wait for the bell. "</b>
        "It rings every few steps. The ring round the ball counts them down."
      </Picture>
      <Picture route={[:north, :east, :north, :north]}>
        <b>"Then they all swing, "</b>
        "each to its dotted line. Here the way to the center has just shut."
      </Picture>
      <Picture route={[:east, :east, :north, :west]}>
        <b>"Unless the cord is in the way. "</b>
        "Then that gate sticks, and so does every gate of its color."
      </Picture>
    </div>
    <p>
      "Drag the ball backward to reel the cord in. To look back without losing any, drag along the cord or move the slider. If you walk off from there, the rest is dropped."
    </p>
    <shortcuts.Sheet class="keys" commands={keyboard.commands}/>
    <h3>"The workshop"</h3>
    <p>
      <b>"Make your own maze. "</b>
      "Open Workshop, and start a new draft, or win any maze and edit a copy. Choose Walls, Gates or Entrance, and then pick a place on the board. A gate needs its doorways to itself, so it takes down their walls. You can also set the bell and give a title. Undo takes back each change, until you reload."
    </p>
    <p>
      <b>"Leave just one shortest way. "</b>
      "After each change, the workshop counts the shortest ways of up to {longest_way} steps. Show the way draws one, or two if there are several, and isn't a hint."
    </p>
    <p>
      <b>"Then play it, or copy its link. "</b>
      "The cord is exactly as long as that way, and the link holds the whole maze. Each made maze that you open goes on the workshop's shelf, with its medal."
    </p>
    <p>
      <b>"Turn it the other way round. "</b>
      "Mirror flips the draft from left to right, into a maze that feels new and is just as hard. A wheel always goes clockwise, so a draft that has one can't be mirrored."
    </p>
    <shortcuts.Sheet class="keys" commands={tools.commands}/>
  </dialog.Dialog>
}

// The pictures are real walks in the second chamber, so they can't disagree with the rules.
view Picture(route: [Heading], children: view()) {
  <figure>
    <Scene walk={Walk.along(chambers[1].maze, route)} aria-hidden="true"/>
    <figcaption>children()</figcaption>
  </figure>
}
