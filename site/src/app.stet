import icons { Icon }
import ./board { Board }
import ./cues
import ./game
import ./keyboard
import ./masonry { Paints }
import ./panel { Controls }
import ./picker { Picker }
import ./speaker { Speaker, WebSpeaker }
import ./timeline { Gauges, Timeline }

with Speaker = WebSpeaker {}

view Page() {
  <title>"{game.level.title} · The Cord Jams the Gates"</title>
  <div class="page dark" on.keydown={keyboard.press(event)}>
    <Paints/>
    <header class="top">
      <h1>"The Cord Jams the Gates"</h1>
      <Picker/>
      <div class="settings">
        <button
          class="ghost icon"
          aria-label="Sound"
          title="Sound"
          aria-pressed={cues.has_sound}
          on.click={cues.toggle_sound()}
        >
          <Icon name={if cues.has_sound { icons.volume_2 } else { icons.volume_x }}/>
        </button>
      </div>
    </header>
    <main inert={game.is_building}>
      <div class="table"><Board key={game.number}/></div>
      <aside>
        <h2>{game.level.title}</h2>
        <p class="lesson">{game.level.lesson}</p>
        <Gauges walk={game.seen}/>
        <Timeline/>
        <Controls/>
      </aside>
    </main>
    if game.is_building { <p class="building" role="status">"Building the maze…"</p> }
  </div>
}
