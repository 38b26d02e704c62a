import ./board { Board }
import ./game
import ./keyboard
import ./panel { Controls }
import ./picker { Picker }
import ./timeline { Gauges, Timeline }

view Page() {
  <title>"{game.level.title} · The Cord Jams the Gates"</title>
  <div class="page dark" on.keydown={keyboard.press(event)}>
    <header class="top">
      <h1>"The Cord Jams the Gates"</h1>
      <Picker/>
    </header>
    <main>
      <div class="table"><Board key={game.place.id()}/></div>
      <aside>
        <h2>{game.level.title}</h2>
        <p class="lesson">{game.level.lesson}</p>
        <Gauges walk={game.seen}/>
        <Timeline/>
        <Controls/>
      </aside>
    </main>
  </div>
}
