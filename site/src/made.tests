// Opens made mazes by their links.
import test_tabs { BrowserTab, css, open_blank_tab, open_tab, wait }
import ./draft_helpers {
  chamber_copy, changed, hopeless, odd_answer, odd_code, odd_title, spiral, titled, walled,
}
import ./helpers { answers }
import ./link
import ./page_helpers {
  Silence, all_saved, follow, follow_hints, keys, open_link, shown_title, status, wait_for_maze,
}
import ./speaker { Speaker }

with test_tabs, Speaker = Silence {}

const refusal = "This link doesn't hold a playable maze"

fn gauges(tab: BrowserTab) -> List<Text> { tab.texts(css("#cord-left, #step")) }

test "a link opens its maze under its very title, and another title shares its cord" {
  tab = open_blank_tab()
  follow(tab, odd_code)
  expect shown_title(tab) == odd_title and tab.title() == "{odd_title} · The Cord Jams the Gates"
  expect gauges(tab) == ["7 of 7", "Step 0"] and tab.count(css("[aria-current]")) == 0

  keys(tab, odd_answer)
  expect status(tab) == "You've reached the center in 7 steps. The cord held 1 gate open from afar."
  expect tab.is_visible("Replay") and not tab.is_visible("Next maze")

  follow(tab, link.write(titled(changed(chamber_copy(2), [:entrance(3)]), "Again")))
  expect shown_title(tab) == "Again" and gauges(tab) == ["0 of 7", "Step 7"]
  tab.click("2. The Wedge")
  expect gauges(tab) == ["8 of 8", "Step 0"] and tab.count(css(".solved")) == 0
}

test "an exact copy of a chamber shares nothing with it, either way" {
  tab = open_tab("/?maze=2")
  keys(tab, "ee")
  chambers_save = tab.stored(:local, "cord-and-gates")
  follow(tab, link.write(chamber_copy(2)))
  expect gauges(tab) == ["8 of 8", "Step 0"]
  tab.click("Hint")
  keys(tab, answers[1])
  expect tab.count(css(".solved")) == 0 and tab.stored(:local, "cord-and-gates") == chambers_save

  tab.click("2. The Wedge")
  expect gauges(tab) == ["6 of 8", "Step 2"]
  tab.back()
  wait_for_maze(tab)
  expect gauges(tab) == ["0 of 8", "Step 8"]
}

test "a wall that's nowhere near the way still makes another maze, which starts afresh" {
  tab = open_link(Draft(5))
  keys(tab, "n")
  follow(tab, link.write(walled(5, "A1-A2")))
  expect gauges(tab) == ["2 of 2", "Step 0"]
  follow(tab, link.write(Draft(5)))
  expect gauges(tab) == ["1 of 2", "Step 1"]
}

test "a blank title shows as Untitled maze" {
  expect shown_title(open_link(titled(Draft(5), each("", "  ", "\u{3000}")))) == "Untitled maze"
}

test "a made maze can be won by its hints, and scrubbed" {
  set_time_limit(2m)
  tab = open_link(spiral())
  follow_hints(tab, 40)
  expect status(tab) == "You've reached the center in 40 steps."
  tab.type("Step on show", "9")
  expect gauges(tab) == ["31 of 40", "Step 9"]
}

test "two tabs on one made maze share its cord, and each keeps its own title" {
  draft = chamber_copy(2)
  (one, two) = (open_link(titled(draft, "One")), open_link(titled(draft, "Two")))
  keys(one, "ee")
  keys(two, "n")
  expect gauges(one) == ["5 of 8", "Step 3"] and gauges(two) == gauges(one)
  expect shown_title(one) == "One" and shown_title(two) == "Two"
}

test "a link that's damaged, or hasn't just one way, is refused and saves nothing" {
  set_time_limit(2m)
  tab = open_tab("/?maze=1")
  keys(tab, "w")
  follow(tab, odd_code)
  keys(tab, "e")
  saved = all_saved(tab)

  var codes = [1, 5, 10, odd_code.size].map(cut => Text(odd_code[..odd_code.size - cut]))
  for stray in ["!", "%", "&", "#", "+", "é"] { codes.push(odd_code[..9] + stray + odd_code[10..]) }
  for draft in [walled(5, "C3-C4"), changed(spiral(), [:entrance(1)]), hopeless()] {
    codes.push(link.write(draft))
  }

  for code in codes {
    follow(tab, code)
    expect shown_title(tab) == refusal and tab.count(css("#board")) == 0
    keys(tab, "n")
    tab.press("h")
    expect all_saved(tab) == saved
  }

  tab.click("Play the chambers")
  expect shown_title(tab) == "The Bell" and gauges(tab) == ["7 of 8", "Step 1"]
  tab.back()
  expect shown_title(tab) == refusal
}

test "a link that's left while it's being judged opens nothing, and saves nothing" {
  tab = open_tab("/?made={odd_code}")
  expect tab.is_visible("Building the maze…")
  keys(tab, "w")
  tab.click("3. Three Sisters")
  wait(5s)
  expect shown_title(tab) == "Three Sisters" and all_saved(tab) == []
}
