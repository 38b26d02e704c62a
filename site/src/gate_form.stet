// The choices for a gate. They make one change together, so no wall falls to a half-made choice.
import ./draft_words
import ./grid { Heading }
import ./maze { Color, Gate, Motion }
import ./tools
import ./words
import ./workshop

pub view GateForm(gate: Gate) {
  <form id="gate-form" aria-labelledby="gate-post" on.submit={hang(gate)}>
    <h3 id="gate-post">"The gate on {draft_words.post_name(gate.post)}"</h3>
    <label>
      "Color"
      <select
        id="gate-color"
        value={gate.color}
        on.change={tools.plan(Gate { ..gate, color: value })}
      >
        for color in Color.all { <option value={color.name}>{color.name}</option> }
      </select>
    </label>
    <label>
      "Shuts first"
      <select value={gate.start} on.change={tools.plan(Gate { ..gate, start: value })}>
        for start in Heading.all {
          <option value={start.name}>
            "{words.direction(start)}, {draft_words.doorway_name(gate.post.beside(start))}"
          </option>
        }
      </select>
    </label>
    <label>
      "Motion"
      <select value={gate.motion} on.change={tools.plan(Gate { ..gate, motion: value })}>
        for motion in Motion.all {
          <option value={motion.name}>{draft_words.motion_name(motion)}</option>
        }
      </select>
    </label>
    <div class="choices">
      <button class="primary" disabled={tools.hung == gate}>
        if tools.hung is none { "Hang gate" } else { "Change gate" }
      </button>
      <button type="button" disabled={tools.hung is none} on.click={remove(gate)}>
        "Remove gate"
      </button>
    </div>
  </form>
}

// Each of these disables or removes the button that did it, which would leave the focus with
// nowhere to be.
fn hang(gate: Gate) {
  if workshop.hang(gate) { Window.focus("bench") }
}

fn remove(gate: Gate) {
  workshop.remove_gate(gate.post)
  Window.focus("bench")
}
