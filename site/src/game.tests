// Plays drawn mixes of moves on the page and on the model, and compares the screen after each one.
import random { Rng }
import test_tabs { BrowserTab, css, open_tab }
import ./helpers { answers, route }
import ./maze { Color, Gate, Maze }
import ./model { Model }
import ./page_helpers { Silence, drag, drawn_cord, keys }
import ./speaker { Speaker }

with test_tabs, Speaker = Silence {}

data Drawing { route: List<Heading> = [], shown: Int = 0 }

// What the page should hold, going by "How to play" in README.md.
data Session {
  maze: Maze,
  answer: List<Heading>,
  now: Drawing = Drawing {},
  undone_to: List<Drawing> = [],
}

// The maze at a step is always played afresh from the entrance, so it can't remember a later one.
fn Session.at(self, step: Int) -> Model {
  Model(@maze).after_all(@now.route[..step]) else panic("the model's route is illegal")
}

fn Session.seen(self) -> Model { @at(@now.shown) }

fn Session.whole(self) -> Model { @at(@now.route.size) }

fn Session.scrub(edit self, step: Int) { @now.shown = step.clamp(0, @now.route.size) }

fn Session.redraw(edit self, take headings: List<Heading>) {
  if headings != @now.route { @undone_to.push(@now) }
  @now = Drawing { shown: headings.size, route: headings }
}

fn Session.cut(edit self, step: Int) { @redraw(copy @now.route[..step]) }

fn Session.undo(edit self) {
  if @undone_to.pop() is some(earlier) { @now = earlier }
}

fn Session.move(edit self, heading: Heading) {
  (shown, length) = (@now.shown, @now.route.size)
  if shown > 0 and heading == opposite(@now.route[shown - 1]) {
    if shown == length { @cut(shown - 1) } else { @scrub(shown - 1) }
  } else if shown < length and heading == @now.route[shown] {
    @scrub(shown + 1)
  } else if @seen().after(heading) is some(next) {
    @redraw(next.route)
  }
}

table opposite(heading: Heading) -> Heading {
  :north => :south
  :east  => :west
  :south => :north
  :west  => :east
}

// How many steps of the cord are on the way to the center.
fn Session.right_steps(self) -> Int {
  var steps = 0
  while steps < @now.route.size and @now.route[steps] == @answer[steps] { steps += 1 }
  steps
}

fn expect_screen(tab: BrowserTab, session: Session) {
  expect_gates(tab, session.seen())
  expect_cord(tab, session.seen(), session.whole())
  expect_gauges(tab, session.seen())
  expect_timeline(tab, session)
  expect_straining(tab, session)

  has_won = session.whole().has_arrived()
  expect tab.texts(css(".tools > *")).join(", ")
    == "Undo, Cut here, Start over, {if has_won { "Replay, Edit a copy, Next maze" } else { "Hint" }}"
  expect tab.is_disabled("Undo") == session.undone_to.is_empty()
  expect tab.is_disabled("Cut here") == (session.now.shown == session.now.route.size)
}

// The gates' leaves and the ball are placed by styles, which only Chromium can read back.
fn expect_styles(tab: BrowserTab, seen: Model) {
  expect tab.attribute(css(".ball"), "style") == "translate: {seen.room().x}px {seen.room().y}px;"
  for i, gate in seen.maze.gates {
    expect tab.attribute(css(".gate{selector(gate)} .leaf"), "style")
      == "rotate: {seen.angles[i]}deg;"
  }
}

fn selector(gate: Gate) -> Text {
  ".{gate.color.name}[transform='translate({gate.post.x} {gate.post.y})']"
}

fn expect_gates(tab: BrowserTab, seen: Model) {
  for i, gate in seen.maze.gates {
    place = selector(gate)
    expect tab.count(css(".sweep{place} > g[transform^='rotate({seen.angles[i]})']")) == 1
    expect tab.attribute(css(".sweep{place} .next"), "transform") == "rotate({seen.next_angle(i)})"
    expect tab.count(css(".gate.jammed{place} .lock, .sweep.jammed{place}"))
      == if seen.is_stuck(i) { 2 } else { 0 }
  }

  gates = List.filled_by(seen.angles.size, i => i)
  expect tab.count(css(".gate")) == gates.size
  expect tab.count(css(".lock")) == gates.count(i => seen.is_stuck(i))

  // Each jammed color has one knot, on the earliest piece of cord that's in its way.
  var knots = 0
  for color in Color.all {
    wedged = gates.filter(i => seen.maze.gates[i].color == color).map(i => seen.next_shut(i))
    knot = seen.cord.first_where(doorway => wedged.has(doorway)) else continue
    expect tab.attribute(css(".wedge.{color.name} > g"), "transform")
      == "translate({knot.x} {knot.y})"
    knots += 1
  }

  expect tab.count(css(".knot")) == knots
}

// A gate shakes just when the step on show rang a bell that left it where it was.
fn expect_straining(tab: BrowserTab, session: Session) {
  step = session.now.shown
  (before, after) = (session.at(max(step - 1, 0)), session.seen())
  has_rung = step > 0 and before.steps_to_bell == 1
  for i, gate in session.maze.gates {
    expect tab.count(css(".gate.straining{selector(gate)}"))
      == if has_rung and after.angles[i] == before.angles[i] { 1 } else { 0 }
  }
}

fn cord_path(model: Model) -> Text {
  start = model.rooms[0]
  var path = "M{start.x} {start.y + 1}.5V{start.y + 1}"
  for i, doorway in model.cord {
    path.add("Q{model.rooms[i].x} {model.rooms[i].y} {doorway.x} {doorway.y}")
  }

  "{path}L{model.room().x} {model.room().y}"
}

fn expect_cord(tab: BrowserTab, seen: Model, whole: Model) {
  expect drawn_cord(tab) == cord_path(seen)
  if seen.cord == whole.cord {
    expect tab.count(css(".cord-to-come")) == 0
  } else {
    expect tab.attribute(css(".cord-to-come"), "d") == cord_path(whole)
  }
}

fn expect_gauges(tab: BrowserTab, seen: Model) {
  (step, length) = (seen.cord.size, seen.maze.cord_length)
  expect tab.texts(css("#cord-left, #next-bell, #step"))
    == ["{length - step} of {length}", seen.steps_to_bell.with_noun("step", "steps"), "Step {step}"]
  expect tab.count(css(".count.lit")) == seen.steps_to_bell
}

fn expect_timeline(tab: BrowserTab, session: Session) {
  (shown, period) = (session.now.shown, session.maze.steps_per_bell)
  models = List.filled_by(session.now.route.size + 1, step => session.at(step))
  expect tab.value("Step on show") == "{shown}"
  expect tab.attribute("Step on show", "max") == "{session.now.route.size}"
  expect tab.count(css(".chime")) == session.maze.cord_length / period
  expect tab.count(css(".chime.rung")) == shown / period

  for color in Color.all {
    gate = session.maze.gates.find_where(it => it.color == color) else continue
    lane = ".lane.{color.name}"
    summary = match models[..shown + 1].find_where(model => model.is_stuck(gate)) {
      some(step) => "jammed since step {step}"
      none => "free to swing"
    }

    expect tab.attribute(css(lane), "aria-label") == "{color.name}: {summary}"

    var marks = List<Text>()
    for step in period..models.size by period {
      is_stuck = models[step].angles[gate] == models[step - 1].angles[gate]
      kind = if is_stuck { ".stuck" } else { ":not(.stuck)" }
      time = if step > shown { ".to-come" } else { ":not(.to-come)" }
      tip = "Step {step}: {if is_stuck { "stuck" } else { "swung" }}"
      marks.push("{lane} .mark{kind}{time}[data-tip='{tip}']")
    }

    expect tab.count(css("{lane} .mark")) == marks.size
    if not marks.is_empty() { expect tab.count(css(marks.join(", "))) == marks.size }
  }
}

type Action =
  | arrow(Heading)
  // Most arrows meet a wall, so this takes a few steps that are open, picked by the number.
  | wander(u8)
  | look_earlier
  | look_later
  | slide(u8)
  | cut
  | start_over
  | undo
  | click_cut
  | click_undo
  | hint
  | reload

fn arrow(tab: BrowserTab, edit session: Session, heading: Heading) {
  keys(tab, heading.name[..1])
  session.move(heading)
}

fn act(tab: BrowserTab, edit session: Session, action: Action) {
  places = session.now.route.size + 1
  match action {
    :arrow(heading) => arrow(tab, edit session, heading)
    :wander(number) => for i in 0..4 {
      open = Heading.all.filter(heading => session.seen().after(heading) is not none)
      if open.is_empty() { break }
      arrow(tab, edit session, open[(Int(number) >> (2 * i)) % open.size])
    }
    :look_earlier => {
      tab.press(",")
      session.scrub(session.now.shown - 1)
    }
    :look_later => {
      tab.press(".")
      session.scrub(session.now.shown + 1)
    }
    :slide(number) => {
      tab.type("Step on show", "{number % places}")
      tab.focus(css("#board"))
      session.scrub(number % places)
    }
    :cut => {
      tab.press("x")
      session.cut(session.now.shown)
    }
    :start_over => {
      tab.press("r")
      session.cut(0)
    }
    :undo => {
      tab.press("z")
      session.undo()
    }
    :click_cut => {
      if tab.is_enabled("Cut here") { tab.click("Cut here") }
      session.cut(session.now.shown)
    }
    :click_undo => {
      if tab.is_enabled("Undo") { tab.click("Undo") }
      session.undo()
    }
    :hint => {
      tab.press("h")
      if session.whole().has_arrived() { return }
      session.scrub(session.right_steps())
      ball = session.seen().room()
      angle = 90 * Int(session.answer[session.now.shown])
      expect tab.attribute(css(".hint"), "transform")
        == "translate({ball.x} {ball.y}) rotate({angle})"
    }
    :reload => {
      tab.reload()
      session.undone_to.clear()
      session.scrub(session.now.route.size)
    }
  }
}

// Lays part of the answer, so that even a short mix has bells and jams to work on.
fn start(number: Int, head_start: Int) -> (BrowserTab, Session) {
  tab = open_tab("/?maze={number}")
  answer = route(answers[number - 1])
  var session = Session { maze: chambers[number - 1].maze, answer }
  for heading in answer[..head_start] { arrow(tab, edit session, heading) }
  expect_screen(tab, session)
  (tab, session)
}

fn play_mix(number: Int, head_start: Int, actions: [Action]) {
  (tab, started) = start(number, head_start)
  var session = started
  for action in actions {
    act(tab, edit session, action)
    expect_screen(tab, session)
  }
}

type Chamber = Int where 1 <= it <= 12
type Actions = List<Action> where it.size <= 20

test "after any mix of steps, scrubs, cuts and Undos, the screen shows what the rules say" (
  number: Chamber,
  head_start: u8,
  actions: Actions,
) {
  set_time_limit(5m)
  play_mix(number, head_start % (answers[number - 1].size + 1), actions)
}

type Turns = List<(Bool, Action)> where it.size <= 10

test "two tabs on one maze share its cord, and neither can Undo the other's work" (turns: Turns) {
  set_time_limit(5m)
  (first, second) = (start(2, 0), start(2, 0))
  tabs = [first.0, second.0]
  var sessions = [first.1, second.1]
  for (is_first, action) in turns {
    (active, idle) = if is_first { (0, 1) } else { (1, 0) }
    act(tabs[active], edit sessions[active], action)

    drawn = copy sessions[active].now.route
    if drawn != sessions[idle].now.route {
      sessions[idle].redraw(drawn)
      sessions[idle].undone_to.clear()
    }

    for i, tab in tabs { expect_screen(tab, sessions[i]) }
  }
}

// Few drawn mixes happen to win, or to undo several cuts in a row.
test "a win can be looked back on, left, reeled in and brought back" {
  set_time_limit(120s)
  play_mix(11, answers[10].size, [
    :arrow(:north), :slide(9), :wander(1), :slide(4), :cut, :start_over, :undo, :undo, :hint,
    :undo, :undo, :undo, :undo, :slide(25), :arrow(:east), :arrow(:west), :slide(12), :reload,
    :undo,
  ])
}

test "at any step of a won maze, the buttons do what their keys do, and leave the medal" {
  set_time_limit(120s)
  (tab, started) = start(2, answers[1].size)
  var session = started
  if each(false, true) { act(tab, edit session, :reload) }
  act(tab, edit session, :slide(u8(each(0..=8))))
  for action in [each(Action.click_cut, Action.click_undo), :click_undo] {
    act(tab, edit session, action)
    expect_screen(tab, session)
    expect tab.texts(css(".unaided")) == ["2"]
  }
}

fn act_at_random(tab: BrowserTab, edit session: Session, edit rng: Rng) {
  match rng.below(8) {
    0..=2 => {
      (ball, heading) = (session.seen().room(), Heading.all[rng.below(4)])
      next = ball.beyond(heading)
      drag(tab, [(ball.x, ball.y), (next.x, next.y)])
      session.move(heading)
    }
    3 | 4 => {
      step = rng.below(session.now.route.size + 1)
      room = session.at(step).room()
      drag(tab, [(room.x, room.y)])
      session.scrub(step)
    }
    5 => act(tab, edit session, :wander(u8(rng.below(256))))
    6 => act(tab, edit session, :cut)
    else => act(tab, edit session, :undo)
  }
}

// Chromium is slow, so this has one long mix for each of a few chambers.
test "with drags and taps in the mix, the gates and the ball stand where the rules say" {
  set_time_limit(5m)
  chamber = each(2, 7, 11, 12)
  (tab, started) = start(chamber, answers[chamber - 1].size - 1)
  var session = started, rng = random.new(chamber)
  for _ in 0..40 {
    act_at_random(tab, edit session, edit rng)
    expect_screen(tab, session)
    expect_styles(tab, session.seen())
  }
}
