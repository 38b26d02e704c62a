import ./board { Board }
import ./game
import ./keyboard
import ./panel { Controls }
import ./timeline { Gauges, Timeline }

view Page() {
  <div class="page dark" on.keydown={keyboard.press(event)}>
    <header class="top">
      <h1>"The Cord Jams the Gates"</h1>
    </header>
    <main>
      <div class="table"><Board/></div>
      <aside>
        <h2>{game.level.title}</h2>
        <p class="lesson">{game.level.lesson}</p>
        <Gauges walk={game.seen}/>
        <Timeline/>
        <Controls/>
      </aside>
    </main>
  </div>
}
