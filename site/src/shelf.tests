import random
import test_tabs { BrowserTab, css, open_blank_tab, open_tab }
import ./draft_helpers { chamber_copy, changed, odd_answer, odd_code, odd_title, titled, walled }
import ./helpers { answers }
import ./page_helpers {
  Silence, all_saved, follow, keys, open_link, shown_title, verdict, wait_for_maze,
}
import ./speaker { Speaker }

with test_tabs, Speaker = Silence {}

// The titles on the shelf, those that have a medal, and those whose medal is gold.
fn on_shelf(tab: BrowserTab) -> (List<Text>, List<Text>, List<Text>) {
  tab.click("Workshop")
  (tab.texts(css(".shelf bdi")), tab.texts(css(".solved + bdi")), tab.texts(css(".unaided + bdi")))
}

fn open_titled(tab: BrowserTab, draft: Draft, title: Title) {
  follow(tab, link.write(titled(draft, title)))
}

test "the shelf lists a maze once, with its latest title and its medal" {
  tab = open_tab("/")
  expect on_shelf(tab) == ([], [], [])
    and tab.is_visible("Each made maze that you open is kept here.")
  follow(tab, odd_code)
  expect on_shelf(tab) == ([odd_title], [], [])
  tab.click(odd_title)
  keys(tab, odd_answer)
  expect on_shelf(tab) == ([odd_title], [odd_title], [odd_title])

  open_titled(tab, changed(chamber_copy(2), [:entrance(3)]), "Again")
  expect on_shelf(tab) == (["Again"], ["Again"], ["Again"]) and tab.is_visible("Again, solved")
}

test "the last one opened comes first, and choosing one plays it" {
  tab = open_blank_tab()
  for number, title in ["One", "Two", ""] { open_titled(tab, chamber_copy(number + 1), title) }
  expect on_shelf(tab).0 == ["Untitled maze", "Two", "One"]
  tab.click("One")
  wait_for_maze(tab)
  expect shown_title(tab) == "One" and on_shelf(tab).0 == ["One", "Untitled maze", "Two"]

  // A move in a tab that was already open changes neither the order nor the title.
  other = open_link(titled(chamber_copy(2), "Deux"))
  open_titled(tab, chamber_copy(2), "Zwei")
  open_titled(tab, chamber_copy(3), "Drei")
  keys(other, "e")
  expect on_shelf(tab).0 == ["Drei", "Zwei", "One"]
}

// Each tab starts from the same save and hears nothing of the others, as if it were in a browser of
// its own. Then all that they wrote lands in `home`'s storage.
fn open_at_once(home: BrowserTab, numbers: [Int]) {
  before = all_saved(home)
  for i, number in numbers {
    tab = open_blank_tab(browser: "apart {i}")
    for (key, text) in before { tab.store(:local, key, text) }
    open_numbered(tab, number)
    for (key, text) in all_saved(tab) {
      if not before.has((key, text)) { home.store(:local, key, text) }
    }
  }
}

fn open_numbered(tab: BrowserTab, number: Int) {
  open_titled(tab, chamber_copy(number), Title.of("{number}") else panic("it's short"))
}

test "mazes that are opened at once are each listed once, ahead of the older ones" {
  set_time_limit(2m)
  var rng = random.new(each(0..30))
  older = List.filled_by(rng.below(3), _ => 1 + rng.below(5))
  together = List.filled_by(2 + rng.below(3), _ => 1 + rng.below(5))

  home = open_tab("/")
  var rest = List<Text>()
  for number in older {
    open_numbered(home, number)
    if home.is_visible("Hint") { keys(home, answers[number - 1]) }
    rest.retain(it => it != "{number}")
    if not together.has(number) { rest.insert(0, "{number}") }
  }

  open_at_once(home, together)
  (titles, _, gold) = on_shelf(home)
  newest = [1, 2, 3, 4, 5].filter(it => together.has(it)).map(it => "{it}")
  expect titles.size == newest.size + rest.size
  expect titles[..newest.size].sorted() == newest and titles[newest.size..] == rest
  expect gold.sorted() == [1, 2, 3, 4, 5].filter(it => older.has(it)).map(it => "{it}")

  open_numbered(home, 6)
  expect on_shelf(home).0 == ["6"] + titles
}

test "a hint costs the gold, and Show the way doesn't" {
  tab = open_link(titled(chamber_copy(1), "Hinted"))
  tab.click("Hint")
  keys(tab, answers[0])
  tab.click("Workshop")
  tab.click("Show the way")
  _ = verdict(tab)
  expect tab.count(css(".way")) == 1
  tab.click("Play")
  wait_for_maze(tab)
  keys(tab, "nn")
  tab.click("Start over")
  tab.click("Hint")
  expect on_shelf(tab)
    == (["Untitled maze", "Hinted"], ["Untitled maze", "Hinted"], ["Untitled maze"])
}

test "damage to one entry costs no other, nor the draft or a chamber" {
  tab = open_tab("/?maze=1")
  keys(tab, answers[0])
  for number, title in ["Won", "Damaged", "Begun"] {
    open_titled(tab, chamber_copy(number + 1), title)
    keys(tab, if number == 0 { answers[0] } else { "e" })
  }

  tab.click("Workshop")
  tab.type("Title", "Mine")
  maze = link.maze_code(chamber_copy(2))
  (part, damaged) = each(
    (`"Damaged"`, `"Damaged`),
    (`"Damaged"`, "7"),
    (`"Damaged"`, json.quote("x".repeat(41))),
    (`"Damaged"`, "[".repeat(20_000)),
    (maze, maze[1..]),
  )
  text = tab.stored(:local, "cord-and-gates.shelf") else ""
  tab.store(:local, "cord-and-gates.shelf", text.replace(part, damaged))
  tab.reload()
  expect on_shelf(tab) == (["Begun", "Won"], ["Won"], ["Won"])
  expect tab.value("Title") == "Mine" and tab.texts(css("nav .unaided")) == ["1"]

  tab.click("Begun")
  wait_for_maze(tab)
  expect tab.texts(css("#step")) == ["Step 1"]
  open_titled(tab, chamber_copy(2), "Mended")
  expect tab.texts(css("#step")) == ["Step 0"]
  expect on_shelf(tab) == (["Mended", "Begun", "Won"], ["Won"], ["Won"])
}

test "whichever one character of the shelf is damaged, at most one entry is lost" {
  entries = ["A1-A2", "A1-B1", "B1-B2"].map(wall => Entry {
    maze: link.maze_code(walled(5, wall)),
    title: "a \"b\"\n",
    visit: Visit { route: [:north], had_hint: true },
  })

  text = write_shelf(Shelf { entries })
  expect read_shelf(text + "\n" + text)?.entries == entries
  for at in 0..text.size {
    for stray in ["", "x", "\"", "\n", "\{"] {
      kept = read_shelf(text[..at] + stray + text[at + 1..])?.entries else []
      expect entries.count(it => kept.has(it)) >= 2
    }
  }
}
