import ./board { Board }
import ./game
import ./grid { Heading }
import ./timeline { Gauges, Timeline }

table heading_for(key: Str) -> Heading? {
  "ArrowUp"    => :north
  "ArrowRight" => :east
  "ArrowDown"  => :south
  "ArrowLeft"  => :west
  else         => none
}

fn press(event: KeyEvent) {
  if event.ctrl or event.meta or event.alt { return }
  heading = heading_for(event.key) else return
  event.prevent_default()
  game.move(heading)
}

view Page() {
  <div class="page dark" on.keydown={press(event)}>
    <header class="top">
      <h1>"The Cord Jams the Gates"</h1>
    </header>
    <main>
      <div class="table"><Board/></div>
      <aside>
        <h2>{game.level.title}</h2>
        <p class="lesson">{game.level.lesson}</p>
        <Gauges walk={game.seen}/>
        <Timeline/>
        <p class="story" role="status">{game.status}</p>
      </aside>
    </main>
  </div>
}
