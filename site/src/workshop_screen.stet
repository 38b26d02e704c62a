// The workshop's board, and all that's beside it.
import icons { Icon }
import ./bench { Bench }
import ./draft { Period, sides }
import ./draft_words
import ./gate_form { GateForm }
import ./tools { Tool }
import ./workshop

pub view Workshop() {
  var shows_ways = false

  <title>"Workshop · The Cord Jams the Gates"</title>
  <main class="workshop">
    <div class="table"><Bench shows_ways={@shows_ways}/></div>
    <aside>
      <hgroup>
        <h2>{workshop.current.shown_title()}</h2>
        <p class="verdict" class.good={workshop.verdict is some(:one_way(_))} role="status">
          if workshop.verdict is some(given) { {draft_words.verdict(given)} } else { "Judging…" }
        </p>
      </hgroup>
      <div class="buttons">
        for tool in Tool.all {
          <button aria-pressed={tools.tool == tool} on.click={tools.pick_up(tool)}>
            {tool.label}
          </button>
        }
        <button disabled={not workshop.can_undo} on.click={workshop.undo()}>
          <Icon name={icons.undo_2}/>"Undo"
        </button>
      </div>
      <p class="prompt" class.refused={workshop.notice is not none} role="status">
        {workshop.notice else tools.tool.prompt}
      </p>
      if tools.planned is some(gate) { <GateForm gate={gate}/> }
      <div class="buttons">
        <button aria-pressed={@shows_ways} on.click={@shows_ways = not @shows_ways}>
          <Icon name={icons.route}/>"Show the way"
        </button>
      </div>
      <Fields/>
      <div class="buttons" role="group" aria-label="New">
        for side in sides {
          <button on.click={workshop.start_new(side)}>"New {side} × {side}"</button>
        }
      </div>
    </aside>
  </main>
}

view Fields() {
  <div class="fields">
    <label>
      "Title"
      <input
        placeholder="Untitled maze"
        autocomplete="off"
        value={Text(workshop.current.title)}
        on.input={workshop.type_title(value)}
        on.blur={workshop.stop_typing()}
      />
    </label>
    <label>
      "Bell"
      <select
        value={Int(workshop.current.maze.steps_per_bell)}
        on.change={workshop.set_bell(Period.of(value) else return)}
      >
        for steps in 2..=6 { <option value="{steps}">"every {steps} steps"</option> }
      </select>
    </label>
  </div>
}
