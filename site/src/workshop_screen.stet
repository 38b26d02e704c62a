// The workshop's board, and all that's beside it.
import browser
import icons { Icon }
import router
import widgets/toasts
import ./bench { Bench }
import ./copier { Copier }
import ./draft { Draft, Period, longest_title, sides }
import ./draft_words
import ./gate_form { GateForm }
import ./link
import ./picker { Shelf }
import ./tools { Tool }
import ./workshop

pub view Workshop() {
  var shows_ways = false
  live is_playable = workshop.verdict is some(:one_way(_))

  <title>"Workshop · The Cord Jams the Gates"</title>
  <main class="workshop">
    <div class="table"><Bench shows_ways={@shows_ways}/></div>
    <aside>
      <hgroup>
        <h2>{workshop.current.shown_title()}</h2>
        <p class="verdict" class.good={@is_playable} role="status">
          if workshop.verdict is some(given) { {draft_words.verdict(given)} } else { "Judging…" }
        </p>
      </hgroup>
      <div class="buttons">
        for tool in Tool.all {
          <button aria-pressed={tools.tool == tool} on.click={tools.pick_up(tool)}>
            {tool.label}
          </button>
        }
        <button on.click={tools.mirror()}><Icon name={icons.flip_vertical_2}/>"Mirror"</button>
        <button disabled={not workshop.can_undo} on.click={workshop.undo()}>
          <Icon name={icons.undo_2}/>"Undo"
        </button>
      </div>
      <p id="prompt" class="prompt" class.refused={workshop.notice is not none} role="status">
        {workshop.notice else tools.tool.prompt}
      </p>
      if tools.planned is some(gate) { <GateForm gate={gate}/> }
      <div class="buttons">
        <button aria-pressed={@shows_ways} on.click={@shows_ways = not @shows_ways}>
          <Icon name={icons.route}/>"Show the way"
        </button>
        <button disabled={not @is_playable} on.click={copy_link()}>
          <Icon name={icons.link}/>"Copy link"
        </button>
        <button
          class="primary"
          disabled={not @is_playable}
          on.click={router.push(link.address(workshop.current))}
        >
          <Icon name={icons.play}/>"Play"
        </button>
      </div>
      <UncopiedLink/>
      <Fields/>
      <div class="buttons" role="group" aria-label="New">
        for side in sides {
          <button on.click={workshop.start_new(side)}>"New {side} × {side}"</button>
        }
      </div>
      <Shelf/>
    </aside>
  </main>
}

data Uncopied { draft: Draft, url: Text }

var uncopied: Uncopied? = none

action copy_link() {
  restart if running

  draft = workshop.current
  url = "{window.origin}{window.location.pathname}{link.address(draft)}"
  if (await Copier.write(url)) is :copied {
    @uncopied = none
    toasts.show("The link has been copied.", kind: :success)
  } else {
    @uncopied = Uncopied { draft, url }
    Window.focus("link")
  }
}

// An earlier draft's link is never shown as this one's.
view UncopiedLink() {
  if @uncopied is some(last) and last.draft == workshop.current {
    <label>
      "This browser wouldn't copy the link, so here it is"
      <textarea id="link" readonly value={last.url}></textarea>
    </label>
  }
}

view Fields() {
  <div class="fields">
    <label>
      "Title"
      <input
        aria-label="Title"
        placeholder="Untitled maze"
        autocomplete="off"
        value={Text(workshop.current.title)}
        on.input={workshop.type_title(value)}
        on.blur={workshop.stop_typing()}
      />
      <small>"Up to {longest_title} characters"</small>
    </label>
    <label>
      "Bell"
      <select
        value={Int(workshop.current.maze.steps_per_bell)}
        on.change={workshop.set_bell(Period.of(value) else return)}
      >
        for steps in 2..=6 { <option value="{steps}">"every {steps} steps"</option> }
      </select>
    </label>
  </div>
}
