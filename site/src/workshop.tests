import test_tabs { BrowserTab, css, open_blank_tab, open_tab }
import ./draft_helpers { chamber_copy, hopeless, walled }
import ./helpers { route }
import ./page_helpers {
  Silence, all_saved, click_on, drawn_walls, keys, open_workshop, shown_title, toggle_walls,
  verdict,
}
import ./shapes
import ./speaker { Speaker }
import ./walk { Walk }

with test_tabs, Speaker = Silence {}

fn expect_ways(tab: BrowserTab, draft: Draft, routes: [Str]) {
  expect tab.count(css(".way")) == routes.size
  for i, letters in routes {
    expect tab.attribute(css(if i == 0 { ".way:not(.other)" } else { ".way.other" }), "d")
      == shapes.cord(Walk.along(draft.maze, route(letters)))
  }
}

test "each wall changes the verdict, Undo takes one back, and the draft outlasts a reload" {
  set_time_limit(2m)
  tab = open_tab("/?maze=3")
  tab.click("Workshop")
  expect verdict(tab) == "One way through, in 2 steps." and tab.is_disabled("Undo")
  expect shown_title(tab) == "Untitled maze"
  expect_ways(tab, Draft(5), [])
  tab.click("Show the way")
  expect_ways(tab, Draft(5), ["nn"])

  toggle_walls(tab, "C3-C4")
  expect verdict(tab) == "More than one way through, in 4 steps."
  expect_ways(tab, Draft(5), ["nenw", "nwne"])
  toggle_walls(tab, "C3-B3 C3-D3")
  expect verdict(tab) == "More than one way through, in 6 steps."
  toggle_walls(tab, "C3-C2")
  expect verdict(tab) == "No way through in 40 steps or fewer."
  expect_ways(tab, Draft(5), [])

  tab.click("Undo")
  expect verdict(tab) == "More than one way through, in 6 steps."
  tab.reload()
  expect verdict(tab) == "More than one way through, in 6 steps." and tab.is_disabled("Undo")
  expect drawn_walls(tab) == shapes.walls(walled(5, "C3-C4 C3-B3 C3-D3").maze)

  // A second click removes a wall, and one on the outer wall does nothing.
  toggle_walls(tab, "C3-B3 C3-D3")
  click_on(tab, Spot { x: 0, y: 3 })
  expect drawn_walls(tab) == shapes.walls(walled(5, "C3-C4").maze)
}

test "New starts an empty draft of each size, and Undo brings each draft back" {
  tab = open_workshop(chamber_copy(2))
  held = "One way through, in 8 steps. The cord holds 1 gate open from afar."
  expect verdict(tab) == held
  for side in [9, 7, 5] {
    tab.click("New {side} × {side}")
    expect verdict(tab) == "One way through, in {side / 2} steps." and tab.count(css(".gate")) == 0
  }

  // Undo outlasts a visit to a maze.
  tab.click("1. The Bell")
  tab.click("Workshop")
  for expected in ["One way through, in 3 steps.", "One way through, in 4 steps.", held] {
    tab.click("Undo")
    expect verdict(tab) == expected
  }

  expect tab.is_disabled("Undo")
}

test "until its own verdict comes, a draft shows neither the last one nor its way" {
  tab = open_workshop(chamber_copy(2))
  tab.click("Show the way")
  expect verdict(tab).starts_with("One way through, in 8") and tab.count(css(".way")) == 1
  tab.click("New 7 × 7")
  expect tab.texts(css(".verdict")) == ["Judging…"] and tab.count(css(".way")) == 0
}

test "a draft that's too open says so" {
  expect verdict(open_workshop(hopeless())) == "Too open to judge. Add some walls."
}

test "the game's keys do nothing in the workshop" {
  tab = open_tab("/?maze=1")
  keys(tab, "wn")
  tab.click("Workshop")
  before = all_saved(tab)
  keys(tab, "e")
  for key in ["h", "r", "z"] { tab.press(key) }
  expect all_saved(tab) == before and tab.texts(css("[aria-current]")) == ["Workshop"]
}

test "a damaged draft starts afresh, and costs no maze its cord" {
  tab = open_blank_tab()
  tab.store(:local, "cord-and-gates", `{"visits":{"1":{"route":["west"]}}}`)
  tab.store(:local, "cord-and-gates.draft", each("", "\{", `"AQUC"`, "7"))
  tab.visit("/?workshop")
  expect verdict(tab) == "One way through, in 2 steps."
  tab.click("New 7 × 7")
  tab.reload()
  expect verdict(tab) == "One way through, in 3 steps."
  tab.click("1. The Bell")
  expect tab.texts(css("#step")) == ["Step 1"]
}

test "two tabs share the draft, and neither can Undo the other's work" {
  (one, two) = (open_tab("/?workshop"), open_tab("/?workshop"))
  one.click("New 7 × 7")
  expect verdict(two) == "One way through, in 3 steps." and two.is_disabled("Undo")
  two.click("New 9 × 9")
  expect verdict(one) == "One way through, in 4 steps." and one.is_disabled("Undo")
  two.click("Undo")
  expect verdict(one) == "One way through, in 3 steps."
}

test "the workshop goes on when nothing can be saved" {
  tab = open_tab("/?workshop")
  tab.set_storage_full(true)
  tab.click("New 7 × 7")
  tab.click("New 9 × 9")
  tab.hide()
  tab.show()
  expect verdict(tab) == "One way through, in 4 steps."
  tab.click("Undo")
  expect verdict(tab) == "One way through, in 3 steps."
}
