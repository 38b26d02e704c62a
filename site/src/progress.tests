import test_tabs { BrowserTab, css, open_tab }
import ./helpers { answers, route }
import ./page_helpers {
  Silence, drawn_cord, keys, open_maze, open_with_saved, shown_title, status, wait_for_maze,
}
import ./published { published }
import ./speaker { Speaker }

with test_tabs, Speaker = Silence {}

const save_key = "cord-and-gates"

// The step on show, the chambers that have a medal, and those whose medal is gold.
fn standing(tab: BrowserTab) -> (Text, List<Text>, List<Text>) {
  (tab.texts(css("#step")).join(""), tab.texts(css(".solved")), tab.texts(css(".unaided")))
}

test "each chamber keeps its own cord, through Back and a reload" {
  tab = open_tab("/")
  keys(tab, "wn")
  first = drawn_cord(tab)
  tab.click("2. The Wedge")
  expect shown_title(tab) == "The Wedge" and tab.address() == "/?maze=2"
  expect tab.texts(css("#step")) == ["Step 0"] and tab.is_disabled("Undo")

  keys(tab, "e")
  tab.back()
  expect shown_title(tab) == "The Bell" and drawn_cord(tab) == first
  tab.forward()
  tab.reload()
  expect shown_title(tab) == "The Wedge" and tab.texts(css("#step")) == ["Step 1"]
}

test "a numbered maze's cord comes back after a reload" {
  set_time_limit(120s)
  tab = open_maze(14)
  expect shown_title(tab) == "Uncharted Maze 14"
  keys(tab, published[1].answer[..9])

  // Undo's history isn't saved, so its button is all that differs.
  before = (drawn_cord(tab), tab.screen().replace("[Undo]", "[Undo, disabled]"))
  tab.reload()
  wait_for_maze(tab)
  expect shown_title(tab) == "Uncharted Maze 14"
  expect (drawn_cord(tab), tab.screen()) == before and tab.texts(css("#step")) == ["Step 9"]
}

test "a saved route is only followed as far as the rules allow" {
  tab = open_with_saved(save_key, `{"visits":{"1":{"route":["north","east","east"]}}}`)
  expect tab.texts(css("#step")) == ["Step 1"]
}

test "the game goes on when nothing can be saved" {
  tab = open_tab("/")
  tab.set_storage_full(true)
  keys(tab, answers[0])
  expect status(tab).starts_with("You've reached the center")
}

test "a damaged entry costs no other maze its cord or its medal" {
  entry = each(
    `{"route":["sideways"]}`,
    "7",
    "null",
    `{"is_solved":"yes"}`,
    `{"route":[],"route":[]}`,
    "[".repeat(20_000) + "]".repeat(20_000),
  )
  others = `"1":{"is_solved":true},"2":{"route":["east","east"]}`
  tab = open_with_saved(
    save_key,
    `{"visits":{` + others + `,"3":` + entry + "}}",
    address: "/?maze=2",
  )
  expect standing(tab) == ("Step 2", ["1"], ["1"])
  keys(tab, "n")
  tab.reload()
  expect standing(tab) == ("Step 3", ["1"], ["1"])

  tab.click("3. Three Sisters")
  expect standing(tab) == ("Step 0", ["1"], ["1"])
  keys(tab, "e")
  tab.reload()
  expect standing(tab) == ("Step 1", ["1"], ["1"])
}

test "a save that can't be read at all is set aside, and the game starts afresh" {
  save = each(`{"visits":`, `{"visits":[]}`, "7")
  tab = open_with_saved(save_key, save, address: "/?maze=2")
  expect standing(tab) == ("Step 0", [], [])
  keys(tab, "e")
  tab.reload()
  expect standing(tab) == ("Step 1", [], [])
  expect tab.stored(:local, "cord-and-gates.unread") == save
}

type Damage =
  | replaced_by(Stray)
  | in_route(Stray)
  | in_medal(Stray)
  | in_hint(Stray)
  | repeated_field

// Each of these is JSON, but none is an entry, a heading or a Bool.
type Stray = number(Int) | word(Text) | huge_number | half_an_emoji | nested(u8)

fn Stray.written(self) -> Text {
  match self {
    :number(number) => "{number}"
    :word(word) => json.quote("{word}?")
    :huge_number => "1e9999"
    :half_an_emoji => `"\ud83d"`
    :nested(depth) => "[".repeat(Int(depth) + 1) + "]".repeat(Int(depth) + 1)
  }
}

// What was played in a chamber, and what has happened to its entry since.
data Entry { steps: u8, is_solved: Bool, had_hint: Bool, damage: Damage? }

// This stops two steps short of the center, so that one more wins no medal.
fn Entry.laid(self, answer: Str) -> Int { @steps % (answer.size - 1) }

fn Entry.written(self, answer: Str) -> Text {
  var headings = route(answer[..@laid(answer)]).map(heading => json.quote(heading.name))
  var medal = "{@is_solved}", hint = "{@had_hint}"
  match @damage {
    none => {}
    some(:replaced_by(stray)) => return stray.written()
    some(:in_route(stray)) => headings.push(stray.written())
    some(:in_medal(stray)) => medal = stray.written()
    some(:in_hint(stray)) => hint = stray.written()
    some(:repeated_field) => hint.add(`,"route":[]`)
  }

  `{"route":[` + headings.join(",") + `],"is_solved":` + medal + `,"had_hint":` + hint + "}"
}

type Entries = List<Entry> where 1 <= it.size <= 4

test "whichever entries are damaged, the rest outlast a move, in this tab and in another" (
  entries: Entries,
  pick: u8,
) {
  set_time_limit(5m)
  var written = List<Text>(), steps = List<Int>(), medals = List<Text>(), golds = List<Text>()
  var hinted = List<Text>()
  for i, entry in entries {
    (name, is_whole) = ("{i + 1}", entry.damage is none)
    written.push("{json.quote(name)}:{entry.written(answers[i])}")
    steps.push(if is_whole { entry.laid(answers[i]) } else { 0 })
    if is_whole and entry.is_solved { medals.push(name) }
    if is_whole and entry.is_solved and not entry.had_hint { golds.push(name) }
    if is_whole and entry.had_hint { hinted.push(name) }
  }

  played = pick % entries.size
  tab = open_with_saved(
    save_key,
    `{"visits":{` + written.join(",") + "}}",
    address: "/?maze={played + 1}",
  )
  other = open_tab("/?maze={played + 1}")
  expect standing(tab) == ("Step {steps[played]}", medals, golds)

  keys(tab, answers[played][steps[played]..steps[played] + 1])
  steps[played] += 1
  expect standing(other) == ("Step {steps[played]}", medals, golds)

  save = json.parse(tab.stored(:local, save_key) else "")
  for i, step in steps {
    name = "{i + 1}"
    tab.visit("/?maze={name}")
    expect standing(tab) == ("Step {step}", medals, golds)

    // Nothing shows an unsolved maze's hint.
    expect (save.at("visits").at(name).at("had_hint").as_bool() == true) == hinted.has(name)
  }
}

test "an entry whose number is damaged, or is another's, spoils none that can be read" {
  entry = each(`"x":{}`, `"\ud83d":7`, `"2":7`, `"3":{},"3":{}`)
  others = `"1":{"is_solved":true},"2":{"route":["east","east"]}`
  tab = open_with_saved(save_key, `{"visits":{` + others + "," + entry + "}}", address: "/?maze=2")
  expect standing(tab) == ("Step 2", ["1"], ["1"])
}

test "damage that comes while the page is open doesn't hide a medal that came with it" {
  tab = open_tab("/?maze=2")
  keys(tab, "ee")
  damaged = `{"visits":{"3":7,"1":{"is_solved":true},"2":{"route":["east","east"]}}}`
  tab.store(:local, save_key, damaged, is_heard: each(true, false))
  expect tab.texts(css("#step")) == ["Step 2"] and tab.is_enabled("Undo")
  keys(tab, "n")
  tab.reload()
  expect standing(tab) == ("Step 3", ["1"], ["1"])
}
