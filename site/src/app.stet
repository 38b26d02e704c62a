import icons { Icon }
import worker
import widgets/toasts
import widgets/tooltips
import ./address
import ./background
import ./board { Board }
import ./copier { Copier, WebCopier }
import ./cues
import ./game
import ./help { Help }
import ./keyboard
import ./masonry { Paints }
import ./panel { Controls }
import ./picker { Picker }
import ./progress
import ./speaker { Speaker, WebSpeaker }
import ./timeline { Gauges, Timeline }
import ./tools
import ./workshop
import ./workshop_screen { Workshop }

with Speaker = WebSpeaker {}, Copier = WebCopier {}

claim never uses Speaker.play except [cues.play]

// Code that used a worker directly could wait for ever for its script.
claim never uses worker.Workers except [background.run]

// A tab that the browser has frozen doesn't hear of what other tabs save.
task catch_up {
  loop {
    await Window.wait_for(["visibilitychange"])
    progress.read_again()
    workshop.read_again()
  }
}

view Page() {
  var shows_help = false

  <div
    class="page dark"
    on.keydown={if address.place == :workshop { tools.press(event) } else { keyboard.press(event) }}
  >
    <Paints/>
    <header class="top">
      <h1>"The Cord Jams the Gates"</h1>
      <Picker/>
      <div class="settings">
        <a
          class="button ghost"
          href="?workshop"
          aria-current={if address.place == :workshop { "page" }}
        >
          <Icon name={icons.hammer}/>"Workshop"
        </a>
        <button
          class="ghost icon"
          aria-label="Sound"
          data-tip="Sound"
          aria-pressed={cues.has_sound}
          on.click={cues.toggle_sound()}
        >
          <Icon name={if cues.has_sound { icons.volume_2 } else { icons.volume_x }}/>
        </button>
        <button
          class="ghost icon"
          aria-label="How to play"
          data-tip="How to play"
          on.click={@shows_help = true}
        >
          <Icon name={icons.circle_question_mark}/>
        </button>
      </div>
    </header>
    if address.place == :workshop {
      <Workshop/>
    } else if game.is_refused {
      <Refusal/>
    } else {
      <Playing/>
    }
    <tooltips.Tooltips/>
    <toasts.ToastList/>
    if @shows_help { <Help on.close={@shows_help = false}/> }
  </div>
}

view Playing() {
  <title>"{game.level.title} · The Cord Jams the Gates"</title>
  <main inert={game.is_building}>
    <div class="table"><Board key={game.source.key()}/></div>
    <aside>
      <hgroup>
        <h2>{game.level.title}</h2>
        <p class="lesson">{game.level.lesson}</p>
      </hgroup>
      <Gauges walk={game.seen}/>
      <Timeline/>
      <Controls/>
    </aside>
  </main>
  if game.is_building { <p class="building" role="status">"Building the maze…"</p> }
}

view Refusal() {
  <title>"No playable maze · The Cord Jams the Gates"</title>
  <main class="refusal">
    <h2>"This link doesn't hold a playable maze"</h2>
    <p>"It may have been cut short or changed on its way to you."</p>
    <a class="button primary" href="?maze={progress.first_unsolved_chamber()}">
      "Play the chambers"
    </a>
  </main>
}
