import test_tabs { BrowserTab, css, open_tab, wait }
import ./helpers { answers }
import ./keyboard
import ./page_helpers { Silence, drag, drawn_cord, keys, open_maze, status }
import ./speaker { Speaker }

with test_tabs, Speaker = Silence {}

test "cutting brings back the maze exactly as it was at that step" {
  tab = open_tab("/")
  keys(tab, "wne")
  before = (drawn_cord(tab), tab.screen(), tab.count(css(".gate.jammed")))
  expect tab.is_disabled("Cut here")

  keys(tab, "eenw")
  for _ in 0..4 { tab.press(",") }
  tab.click("Cut here")
  expect (drawn_cord(tab), tab.screen(), tab.count(css(".gate.jammed"))) == before
  expect tab.count(css(".cord-to-come")) == 0
}

test "Undo brings back a cord that was lost, and passes over scrubbing" {
  tab = open_tab("/")
  expect tab.is_disabled("Undo") and tab.is_disabled("Start over")
  keys(tab, "wnee")
  whole = drawn_cord(tab)
  tab.click("Start over")
  tab.press("r")
  expect drawn_cord(tab) == "M5 10.5V10L5 9"
  tab.click("Undo")
  expect drawn_cord(tab) == whole

  tab.press(",")
  tab.press(".")
  tab.press("z")
  expect tab.texts(css("#step")) == ["Step 3"] and tab.count(css(".cord-to-come")) == 0
}

test "a hint goes back to where the walk strayed, and cuts nothing" {
  tab = open_tab("/")
  keys(tab, "wnnn")
  tab.click("Hint")
  expect status(tab) == "The cord is right as far as step 2. From there, go right."
  expect tab.attribute(css(".hint"), "transform") == "translate(3 7) rotate(90)"
  expect tab.count(css(".cord-to-come")) == 1

  keys(tab, "e")
  expect tab.count(css(".hint")) == 0
  tab.press("h")
  expect status(tab) == "The cord is right so far. Go right."
}

test "the slider keeps the arrow keys while it has the focus" {
  tab = open_tab("/")
  keys(tab, "wne")
  tab.press_in("Step on show", "left")
  expect tab.texts(css("#step")) == ["Step 2"] and tab.count(css(".cord-to-come")) == 1
}

test "every chamber can be won, and each leads to the next" {
  set_time_limit(120s)
  tab = open_tab("/")
  for i, answer in answers {
    expect tab.address() == "/?maze={i + 1}" and not tab.is_visible("Next maze")
    keys(tab, answer)
    expect status(tab).starts_with("You've reached the center in {answer.size} steps.")
    tab.click("Next maze")
  }

  expect tab.count(css(".unaided")) == 12 and tab.address() == "/?maze=13"
}

test "chamber 12 calls itself the last chamber, since more mazes follow it" {
  expect open_tab("/?maze=12").texts(css(".lesson"))
    == ["This is the last chamber, and it has everything that you've met on the way."]
}

fn tools(tab: BrowserTab) -> List<Text> { tab.texts(css(".tools > *")) }

test "a win keeps Undo, which takes back the last step and leaves the medal" {
  tab = open_tab("/?maze=2")
  keys(tab, "eenwnnws")
  expect tools(tab) == ["Undo", "Cut here", "Start over", "Replay", "Edit a copy", "Next maze"]
  expect tab.is_enabled("Undo") and tab.is_disabled("Cut here")
  expect tab.texts(css(".primary")) == ["Next maze"]

  tab.click("Undo")
  expect tab.attribute("Step on show", "max") == "7"
  expect tools(tab) == ["Undo", "Cut here", "Start over", "Hint"]
  expect tab.texts(css(".unaided")) == ["2"]
}

test "a win keeps Cut here, and Undo brings the win back" {
  tab = open_tab("/?maze=2")
  keys(tab, "eenwnnws")
  tab.type("Step on show", "5")
  tab.click("Cut here")
  expect tab.attribute("Step on show", "max") == "5" and tab.texts(css("#cord-left")) == ["3 of 8"]
  expect tab.texts(css(".unaided")) == ["2"] and not tab.is_visible("Next maze")

  tab.click("Undo")
  expect tab.attribute("Step on show", "max") == "8" and tab.texts(css("#step")) == ["Step 5"]
  expect tab.texts(css(".unaided")) == ["2"] and tab.is_visible("Next maze")
}

test "the replay walks the cord again, and says what it held open" {
  tab = open_tab("/?maze=2")
  keys(tab, answers[1])
  tab.click("Replay")
  expect tab.texts(css("#step")) == ["Step 0"]
  wait(1s)
  expect tab.texts(css("#step")) == ["Step 2"]
  wait(5s)
  expect status(tab) == "You've reached the center in 8 steps. The cord held 1 gate open from afar."
}

test "a replay stops when the player scrubs, or opens another maze" {
  tab = open_tab("/?maze=2")
  keys(tab, "ee")
  tab.click("1. The Bell")
  keys(tab, answers[0])
  tab.click("Replay")
  tab.type("Step on show", "5")
  wait(5s)
  expect tab.texts(css("#step")) == ["Step 5"]

  tab.click("Replay")
  tab.click("Next maze")
  wait(800ms)
  expect tab.texts(css("#step")) == ["Step 2"]
}

test "a ball that's caught during a replay stays in the hand" {
  tab = open_tab("/")
  keys(tab, answers[0])
  tab.click("Replay")
  tab.point_at(css("#board"), 5.0, 9.0)
  tab.pointer_down()
  wait(1s)

  // From the entrance, this only bumps into a wall.
  tab.point_at(css("#board"), 7.0, 9.0)
  expect tab.value("Step on show") == "0" and tab.attribute("Step on show", "max") == "8"
}

fn replaying() -> BrowserTab {
  tab = open_tab("/")
  keys(tab, answers[0])
  tab.reload()
  tab.click("Replay")
  tab
}

fn expect_stillness(tab: BrowserTab) {
  screen = tab.screen()
  wait(2s)
  expect tab.screen() == screen
}

test "every key of the game stops a replay, even one that can do nothing there" {
  tab = replaying()
  tab.press(keyboard.commands[each(0..keyboard.commands.size)].keys)
  expect_stillness(tab)
}

test "a press in any room stops a replay" {
  set_time_limit(120s)
  tab = replaying()
  for x in 1..=9 by 2 {
    for y in 1..=9 by 2 {
      drag(tab, [(x, y)])
      expect_stillness(tab)
      while not tab.is_visible("Replay") { tab.press("z") }
      tab.click("Replay")
    }
  }
}

test "a cut by key keeps the steps before it, and an Undo outlasts a reload" {
  tab = open_tab("/")
  keys(tab, "wnee")
  tab.press(",")
  tab.press("x")
  expect tab.texts(css("#step")) == ["Step 3"] and tab.is_disabled("Cut here")
  tab.press("z")
  tab.reload()
  expect tab.texts(css("#step")) == ["Step 4"]
}

test "a look at the workshop ends a chamber's Undo, but no other maze's" {
  set_time_limit(120s)
  (number, steps, after_undo) = each((2, "eenw", "Step 0"), (13, "wwwn", "Step 4"))
  tab = open_maze(number)
  keys(tab, steps)
  expect tab.texts(css("#step")) == ["Step 4"]
  tab.press("r")
  tab.click("Workshop")
  tab.back()
  tab.press("z")
  expect tab.texts(css("#step")) == [after_undo]
}

test "the story follows a walk through chamber 3" {
  tab = open_tab("/?maze=3")
  for (steps, story) in [
    ("eenn", "The bell rings, and every gate swings."),
    ("wnw", "The cord has jammed gold."),
    ("w", "The bell rings, and every gate sticks."),
    ("wsee", "You've reached the center in 12 steps. The cord held 1 gate open from afar."),
  ] {
    keys(tab, steps)
    expect status(tab) == story
  }
}
