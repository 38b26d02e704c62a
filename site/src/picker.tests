import test_tabs { css, open_tab, wait }
import ./helpers { answers }
import ./page_helpers {
  Silence, drawn_cord, follow_hints, keys, open_maze, open_with_saved, shown_title, status,
  wait_for_maze,
}
import ./published { published }
import ./shapes
import ./speaker { Speaker }

with test_tabs, Speaker = Silence {}

test "each chamber keeps its own cord, through Back and a reload" {
  tab = open_tab("/")
  keys(tab, "wn")
  first = drawn_cord(tab)
  tab.click("2. The Wedge")
  expect shown_title(tab) == "The Wedge" and tab.address() == "/?maze=2"
  expect tab.texts(css("#step")) == ["Step 0"] and tab.is_disabled("Undo")

  keys(tab, "e")
  tab.back()
  expect shown_title(tab) == "The Bell" and drawn_cord(tab) == first
  tab.forward()
  tab.reload()
  expect shown_title(tab) == "The Wedge" and tab.texts(css("#step")) == ["Step 1"]
}

test "a chamber stays solved, and the page opens at the first that isn't" {
  tab = open_tab("/")
  keys(tab, answers[0])
  tab.click("Start over")
  tab.click("Hint")
  tab.click("2. The Wedge")
  tab.click("Hint")
  keys(tab, answers[1])
  expect tab.texts(css(".solved")) == ["1", "2"] and tab.texts(css(".unaided")) == ["1"]
  expect tab.is_visible("2. The Wedge, solved with hints")

  tab.visit("/")
  expect shown_title(tab) == "Three Sisters"
}

test "an address that names no maze opens the first" {
  tab = open_tab("/?maze=0")
  expect shown_title(tab) == "The Bell" and tab.address() == "/?maze=1"
}

test "an address that names no maze opens the first that's unsolved" {
  tab = open_tab("/")
  keys(tab, answers[0])
  tab.visit(each("/?maze=1000000", "/?maze=two"))
  expect shown_title(tab) == "The Wedge" and tab.address() == "/?maze=2"
}

test "in an address, a made maze outranks the workshop, and that outranks a number" {
  tab = open_tab("/")
  keys(tab, answers[0])
  tab.visit("/?maze=3&workshop")
  expect tab.count(css("#bench")) == 1
  tab.visit("/?maze=3&workshop&made=x")
  wait_for_maze(tab)
  expect shown_title(tab) == "This link doesn't hold a playable maze"
  tab.click("Play the chambers")
  expect shown_title(tab) == "The Wedge" and tab.address() == "/?maze=2"
}

test "two tabs don't lose each other's progress" {
  (one, two) = (open_tab("/?maze=1"), open_tab("/?maze=2"))
  keys(one, "wnee")
  keys(two, answers[1])
  keys(one, "enww")
  expect one.texts(css(".solved")) == ["1", "2"] and shown_title(two) == "The Wedge"
}

test "of two tabs on one maze, the cord that changed last is kept, and so is a win" {
  (one, two) = (open_tab("/?maze=1"), open_tab("/?maze=1"))
  keys(one, answers[0])
  two.press("r")
  keys(two, "wn")
  last = drawn_cord(two)

  // Looking back changes no cord, so it saves none.
  one.press(",")
  one.reload()
  expect drawn_cord(one) == last and one.texts(css(".unaided")) == ["1"]
}

test "a step in a tab that was left open doesn't wipe the cord that was drawn in another" {
  (forgotten, tab) = (open_tab("/?maze=1"), open_tab("/?maze=1"))
  keys(tab, "wneeen")
  tab.close()
  keys(forgotten, "w")
  forgotten.reload()
  expect forgotten.texts(css("#step")) == ["Step 7"]
}

test "a tab that slept through another's changes catches up when it's shown" {
  tab = open_tab("/?maze=1")
  tab.hide()
  tab.store(:local, "cord-and-gates", `{"visits":{"1":{"route":["west"]}}}`, is_heard: false)
  tab.show()
  expect tab.texts(css("#step")) == ["Step 1"]
}

test "a change to another maze leaves this tab's cord and its Undo alone, even if it isn't saved" {
  tab = open_tab("/?maze=1")
  keys(tab, "w")
  tab.set_storage_full(each(false, true))
  keys(tab, "ne")
  tab.hide()
  tab.show()
  expect tab.texts(css("#step")) == ["Step 3"]
  tab.set_storage_full(false)
  keys(open_tab("/?maze=2"), "e")
  expect tab.texts(css("#step")) == ["Step 3"] and tab.is_enabled("Undo")
}

test "a hint still counts after a reload, and in another tab" {
  (one, two) = (open_tab("/?maze=1"), open_tab("/?maze=1"))
  one.click("Hint")
  one.reload()
  keys(two, answers[0])
  expect one.texts(css(".solved")) == ["1"] and one.count(css(".unaided")) == 0
}

test "a hint doesn't spoil a gold medal that another tab has only just won" {
  tab = open_tab("/?maze=1")
  tab.store(:local, "cord-and-gates", `{"visits":{"1":{"is_solved":true}}}`, is_heard: false)
  tab.click("Hint")
  tab.reload()
  expect tab.texts(css(".unaided")) == ["1"]
}

test "a numbered maze's cord comes back after a reload" {
  set_time_limit(120s)
  tab = open_maze(14)
  expect shown_title(tab) == "Uncharted Maze 14"
  keys(tab, published[1].answer[..9])

  // Undo's history isn't saved, so its button is all that differs.
  before = (drawn_cord(tab), tab.screen().replace("[Undo]", "[Undo, disabled]"))
  tab.reload()
  wait_for_maze(tab)
  expect shown_title(tab) == "Uncharted Maze 14"
  expect (drawn_cord(tab), tab.screen()) == before and tab.texts(css("#step")) == ["Step 9"]
}

test "a saved route is only followed as far as the rules allow" {
  tab = open_with_saved("cord-and-gates", `{"visits":{"1":{"route":["north","east","east"]}}}`)
  expect tab.texts(css("#step")) == ["Step 1"]
}

test "the game goes on when nothing can be saved" {
  tab = open_tab("/")
  tab.set_storage_full(true)
  keys(tab, answers[0])
  expect status(tab).starts_with("You've reached the center")
}

test "an uncharted maze is built, can be won by its hints, and leads to another" {
  set_time_limit(120s)
  tab = open_tab("/")
  tab.click("Uncharted mazes")
  wait_for_maze(tab)
  expect shown_title(tab) == "Uncharted Maze 13"
  follow_hints(tab, published[0].answer.size)
  expect status(tab).ends_with("open from afar.")
  tab.click("Start over")
  keys(tab, published[0].answer)
  expect tab.is_visible("Next maze")
  expect tab.attribute("Uncharted mazes", "href") == "?maze=14"
}

test "nothing is played while a maze is being built, and leaving stops the building" {
  tab = open_tab("/?maze=2")
  tab.click("Uncharted mazes")
  expect tab.is_visible("Building the maze…")
  keys(tab, "e")
  tab.back()
  wait(10s)
  expect shown_title(tab) == "The Wedge" and tab.texts(css("#step")) == ["Step 0"]
  expect not tab.is_visible("Building the maze…")
}

// The page counts the tries itself, and runs the builder as JavaScript, which other tests don't.
test "a link opens the maze that was first published under its number" {
  set_time_limit(120s)
  pinned = published[each(0..published.size)]
  tab = open_maze(pinned.number)
  expect shown_title(tab) == "Uncharted Maze {pinned.number}"
  expect tab.attribute(css(".wall"), "d") == shapes.walls(pinned.maze())
  keys(tab, pinned.answer)
  expect status(tab).starts_with("You've reached the center in {pinned.answer.size} steps.")
}

test "a numbered maze that's won leads on to the next, unless it's the last" {
  set_time_limit(120s)
  (number, answer, held, last_button) = each(
    (1000, "eeennnnnwswwnnwwsssee", "2 gates", "Next maze"),
    (999_999, "wwwwneeneeeennenwnnnwswsessw", "1 gate", "Edit a copy"),
  )
  tab = open_maze(number)
  expect shown_title(tab) == "Uncharted Maze {number}"
  expect tab.texts(css("#cord-left")) == ["{answer.size} of {answer.size}"]
  keys(tab, answer)
  expect status(tab)
    == "You've reached the center in {answer.size} steps. The cord held {held} open from afar."
  expect tab.is_visible("Replay") and tab.texts(css(".tools > :last-child")) == [last_button]
}
