import json
import random
import test_tabs { BrowserTab, css, open_blank_tab, open_tab, wait }
import ./draft { Title }
import ./draft_helpers { chamber_copy, changed, odd_answer, odd_code, odd_title, titled, walled }
import ./helpers { answers }
import ./page_helpers {
  Silence, all_saved, follow, keys, open_link, open_with_saved, shown_title, verdict, wait_for_maze,
}
import ./shelf_entry { key_prefix }
import ./speaker { Speaker }

with test_tabs, Speaker = Silence {}

// The titles on the shelf, those that have a medal, and those whose medal is gold.
fn on_shelf(tab: BrowserTab) -> (List<Text>, List<Text>, List<Text>) {
  tab.click("Workshop")
  (tab.texts(css(".shelf bdi")), tab.texts(css(".solved + bdi")), tab.texts(css(".unaided + bdi")))
}

fn open_titled(tab: BrowserTab, draft: Draft, title: Title) {
  follow(tab, link.write(titled(draft, title)))
}

test "the shelf lists a maze once, with its latest title and its medal" {
  tab = open_tab("/")
  expect on_shelf(tab) == ([], [], [])
    and tab.is_visible("Each made maze that you open is kept here.")
  follow(tab, odd_code)
  expect on_shelf(tab) == ([odd_title], [], [])
  tab.click(odd_title)
  keys(tab, odd_answer)
  expect on_shelf(tab) == ([odd_title], [odd_title], [odd_title])

  open_titled(tab, changed(chamber_copy(2), [:entrance(3)]), "Again")
  expect on_shelf(tab) == (["Again"], ["Again"], ["Again"]) and tab.is_visible("Again, solved")
}

test "the last one opened comes first, and choosing one plays it" {
  tab = open_blank_tab()
  for number, title in ["One", "Two", ""] { open_titled(tab, chamber_copy(number + 1), title) }
  expect on_shelf(tab).0 == ["Untitled maze", "Two", "One"]
  tab.click("One")
  wait_for_maze(tab)
  expect shown_title(tab) == "One" and on_shelf(tab).0 == ["One", "Untitled maze", "Two"]

  // A move in a tab that was already open changes neither the order nor the title.
  other = open_link(titled(chamber_copy(2), "Deux"))
  open_titled(tab, chamber_copy(2), "Zwei")
  open_titled(tab, chamber_copy(3), "Drei")
  keys(other, "e")
  expect on_shelf(tab).0 == ["Drei", "Zwei", "One"]
}

// Each tab starts from the same save and hears nothing of the others, as if it were in a browser of
// its own. Then all that they wrote lands in `home`'s storage.
fn open_at_once(home: BrowserTab, numbers: [Int]) {
  before = all_saved(home)
  for i, number in numbers {
    tab = open_blank_tab(browser: "apart {i}")
    for (key, text) in before { tab.store(:local, key, text) }
    open_numbered(tab, number)
    for (key, text) in all_saved(tab) {
      if not before.has((key, text)) { home.store(:local, key, text) }
    }
  }
}

fn open_numbered(tab: BrowserTab, number: Int) {
  open_titled(tab, chamber_copy(number), Title.of("{number}") else panic("it's short"))
}

test "mazes that are opened at once are each listed once, ahead of the older ones" {
  set_time_limit(2m)
  var rng = random.new(each(0..30))
  older = List.filled_by(rng.below(3), _ => 1 + rng.below(5))
  together = List.filled_by(2 + rng.below(3), _ => 1 + rng.below(5))

  home = open_tab("/")
  var rest = List<Text>()
  for number in older {
    open_numbered(home, number)
    if home.is_visible("Hint") { keys(home, answers[number - 1]) }
    rest.retain(it => it != "{number}")
    if not together.has(number) { rest.insert(0, "{number}") }
  }

  open_at_once(home, together)
  (titles, _, gold) = on_shelf(home)
  newest = [1, 2, 3, 4, 5].filter(it => together.has(it)).map(it => "{it}")
  expect titles.size == newest.size + rest.size
  expect titles[..newest.size].sorted() == newest and titles[newest.size..] == rest
  expect gold.sorted() == [1, 2, 3, 4, 5].filter(it => older.has(it)).map(it => "{it}")

  open_numbered(home, 6)
  expect on_shelf(home).0 == ["6"] + titles
}

test "a hint costs the gold, and Show the way doesn't" {
  tab = open_link(titled(chamber_copy(1), "Hinted"))
  tab.click("Hint")
  keys(tab, answers[0])
  tab.click("Workshop")
  tab.click("Show the way")
  _ = verdict(tab)
  expect tab.count(css(".way")) == 1
  tab.click("Play")
  wait_for_maze(tab)
  keys(tab, "nn")
  tab.click("Start over")
  tab.click("Hint")
  expect on_shelf(tab)
    == (["Untitled maze", "Hinted"], ["Untitled maze", "Hinted"], ["Untitled maze"])
}

test "damage to one entry costs no other, nor the draft or a chamber" {
  tab = open_tab("/?maze=1")
  keys(tab, answers[0])
  for number, title in ["Won", "Damaged", "Begun"] {
    open_titled(tab, chamber_copy(number + 1), title)
    keys(tab, if number == 0 { answers[0] } else { "e" })
  }

  tab.click("Workshop")
  tab.type("Title", "Mine")
  maze = link.maze_code(chamber_copy(2))
  (part, damaged) = each(
    (`"Damaged"`, `"Damaged`),
    (`"Damaged"`, "7"),
    (`"Damaged"`, json.quote("x".repeat(41))),
    (`"Damaged"`, "[".repeat(20_000)),
    (maze, maze[1..]),
  )
  for (key, text) in all_saved(tab) {
    tab.store(:local, key, (text else "").replace(part, damaged))
  }

  tab.reload()
  expect on_shelf(tab) == (["Begun", "Won"], ["Won"], ["Won"])
  expect tab.value("Title") == "Mine" and tab.texts(css("nav .unaided")) == ["1"]

  tab.click("Begun")
  wait_for_maze(tab)
  expect tab.texts(css("#step")) == ["Step 1"]
  open_titled(tab, chamber_copy(2), "Mended")
  expect tab.texts(css("#step")) == ["Step 0"]
  expect on_shelf(tab) == (["Mended", "Begun", "Won"], ["Won"], ["Won"])
}

// As it was saved when the whole shelf had one key.
const earlier_key = "cord-and-gates.shelf"

const earlier_shelf = [
  `{"maze":"AQUCBAAkEpoNIAAAAAAAAQAAAAAAAAAAAB3rX-Ug","title":"Gold","visit":{"route":["east","east","north","west","north","north","west","south"],"is_solved":true,"had_hint":false}}`,
  `{"maze":"AQUCAwAkkkkBVAAAAAAAAAAGAAAZAAAAAABvFL0P","title":"Hinted","visit":{"route":["west","north","east","east","east","north","west","west"],"is_solved":true,"had_hint":true}}`,
  `{"maze":"AQUCBABDUFAhEQAAGQAAGQAAAAAAHQAAAABs54px","title":"Begun","visit":{"route":["east"],"is_solved":false,"had_hint":false}}`,
].join("\n\n")

test "an earlier version's shelf keeps its titles, order, medals and cords" {
  tab = open_with_saved(earlier_key, earlier_shelf)
  expect on_shelf(tab) == (["Gold", "Hinted", "Begun"], ["Gold", "Hinted"], ["Gold"])
  tab.click("Begun")
  wait_for_maze(tab)
  expect tab.texts(css("#step")) == ["Step 1"]

  open_titled(tab, chamber_copy(4), "New")
  open_titled(tab, chamber_copy(1), "Again")
  tab.click("Start over")
  tab.reload()
  wait_for_maze(tab)
  expect tab.texts(css("#step")) == ["Step 0"]
  expect on_shelf(tab) == (["Again", "New", "Begun", "Gold"], ["Again", "Gold"], ["Gold"])
}

test "a tab that still runs an earlier version can change the order of its shelf" {
  tab = open_with_saved(earlier_key, earlier_shelf)
  expect on_shelf(tab).0 == ["Gold", "Hinted", "Begun"]
  tab.store(:local, earlier_key, earlier_shelf.lines().reversed().join("\n"))
  expect tab.texts(css(".shelf bdi")) == ["Begun", "Hinted", "Gold"]
}

test "damage to one entry of an earlier version's shelf costs no other" {
  (part, damaged) = each((`"Hinted"`, `"Hinted`), (`"Hinted"`, "[".repeat(20_000)), ("AQUCAw", "x"))
  tab = open_with_saved(earlier_key, earlier_shelf.replace(part, damaged))
  open_titled(tab, chamber_copy(4), "New")
  expect on_shelf(tab) == (["New", "Gold", "Begun"], ["Gold"], ["Gold"])
}

test "an earlier version's entry counts just while the maze has no readable one of its own" {
  maze = link.maze_code(Draft(5))
  text = json.encode(Entry { maze, title: "Old", visit: Visit { route: [:north], had_hint: true } })
  tab = open_with_saved(earlier_key, text)
  open_titled(tab, Draft(5), "New")
  expect tab.texts(css("#step")) == ["Step 1"]
  keys(tab, "n")
  expect on_shelf(tab) == (["New"], ["New"], [])

  tab.store(:local, key_prefix + maze, "\{")
  tab.reload()
  expect on_shelf(tab) == (["Old"], [], [])
  tab.click("Old")
  wait_for_maze(tab)
  expect tab.texts(css("#step")) == ["Step 1"]
  expect tab.stored(:local, earlier_key) == text
}

test "a whole entry is listed only if it's under its own maze's key" {
  (side, titles) = each((5, ["Five"]), (7, List<Text>()))
  entry = Entry { maze: link.maze_code(Draft(5)), title: "Five" }
  tab = open_with_saved(key_prefix + link.maze_code(walled(side, "")), json.encode(entry))
  expect on_shelf(tab).0 == titles
}

test "an entry with the last turn that there is doesn't stop another from being saved" {
  tab = open_blank_tab()
  entry = Entry { maze: link.maze_code(chamber_copy(1)), title: "Last", turn: Size.max_items() }
  tab.store(:local, key_prefix + entry.maze, json.encode(entry))
  open_titled(tab, chamber_copy(2), "New")
  expect on_shelf(tab).0.sorted() == ["Last", "New"]
}

fn is_warned(tab: BrowserTab) -> Bool {
  wait(1s)
  tab.has_text(css(".toasts"), "Your changes couldn't be saved on this device.")
}

test "while storage is full the page warns and plays on, and the next save keeps it all" {
  tab = open_tab("/?workshop")
  tab.set_storage_full(true)
  for side in [5, 7] {
    tab.click("Workshop")
    tab.click("New {side} × {side}")
    tab.type("Title", "{side}")
    _ = verdict(tab)
    tab.click("Play")
    wait_for_maze(tab)
    keys(tab, "nn")
    tab.hide()
    tab.show()
    expect tab.texts(css("#step")) == ["Step 2"] and is_warned(tab)
  }

  tab.set_storage_full(false)
  keys(tab, "n")
  expect not is_warned(tab)
  expect on_shelf(open_tab("/")) == (["7", "5"], ["7", "5"], ["7", "5"])
}

test "Try again saves a step once there's room" {
  tab = open_link(chamber_copy(2))
  tab.set_storage_full(true)
  keys(tab, "e")
  tab.click("Try again")
  expect is_warned(tab)
  tab.set_storage_full(false)
  tab.click("Try again")
  expect not is_warned(tab) and open_link(chamber_copy(2)).texts(css("#step")) == ["Step 1"]
}

test "a tab that hasn't heard of a win doesn't spoil its gold" {
  (tab, other) = (open_link(titled(chamber_copy(2), "Two")), open_blank_tab(browser: "apart"))
  open_titled(other, chamber_copy(2), "Two")
  keys(other, answers[1])
  for (key, text) in all_saved(other) { tab.store(:local, key, text, is_heard: false) }
  tab.click("Hint")
  expect on_shelf(tab) == (["Two"], ["Two"], ["Two"])
}

test "a tab that slept through another's work catches up on the draft and the shelf" {
  (tab, other) = (open_tab("/?workshop"), open_tab("/?workshop", browser: "apart"))
  other.type("Title", "Mine")
  open_titled(other, chamber_copy(2), "Two")
  tab.hide()
  for (key, text) in all_saved(other) { tab.store(:local, key, text, is_heard: false) }
  expect tab.count(css(".shelf bdi")) == 0 and shown_title(tab) == "Untitled maze"
  tab.show()
  expect tab.texts(css(".shelf bdi")) == ["Two"] and shown_title(tab) == "Mine"
}

test "a step that couldn't be saved doesn't cost the medal that another tab then wins" {
  tab = open_link(titled(chamber_copy(2), "Two"))
  tab.set_storage_full(true)
  keys(tab, "e")
  tab.set_storage_full(false)
  keys(open_link(titled(chamber_copy(2), "Two")), answers[1])
  tab.click("Start over")
  expect on_shelf(open_tab("/")) == (["Two"], ["Two"], ["Two"])
}
