// Opens the mazes that are built from their numbers.
import test_tabs { css, open_tab, wait }
import ./page_helpers { Silence, follow_hints, keys, open_maze, shown_title, status, wait_for_maze }
import ./published { published }
import ./shapes
import ./speaker { Speaker }

with test_tabs, Speaker = Silence {}

test "an uncharted maze is built, can be won by its hints, and leads to another" {
  set_time_limit(120s)
  tab = open_tab("/")
  tab.click("Uncharted mazes")
  wait_for_maze(tab)
  expect shown_title(tab) == "Uncharted Maze 13"
  follow_hints(tab, published[0].answer.size)
  expect status(tab).ends_with("open from afar.")
  tab.click("Start over")
  keys(tab, published[0].answer)
  expect tab.is_visible("Next maze")
  expect tab.attribute("Uncharted mazes", "href") == "?maze=14"
}

test "nothing is played while a maze is being built, and leaving stops the building" {
  tab = open_tab("/?maze=2")
  tab.click("Uncharted mazes")
  expect tab.is_visible("Building the maze…")
  keys(tab, "e")
  tab.back()
  wait(10s)
  expect shown_title(tab) == "The Wedge" and tab.texts(css("#step")) == ["Step 0"]
  expect not tab.is_visible("Building the maze…")
}

// The page counts the tries itself, and runs the builder as JavaScript, which other tests don't.
test "a link opens the maze that was first published under its number" {
  set_time_limit(120s)
  pinned = published[each(0..published.size)]
  tab = open_maze(pinned.number)
  expect shown_title(tab) == "Uncharted Maze {pinned.number}"
  expect tab.attribute(css(".wall"), "d") == shapes.walls(pinned.maze())
  keys(tab, pinned.answer)
  expect status(tab).starts_with("You've reached the center in {pinned.answer.size} steps.")
}

test "a numbered maze that's won leads on to the next, unless it's the last" {
  set_time_limit(120s)
  (number, answer, held, last_button) = each(
    (1000, "eeennnnnwswwnnwwsssee", "2 gates", "Next maze"),
    (999_999, "wwwwneeneeeennenwnnnwswsessw", "1 gate", "Edit a copy"),
  )
  tab = open_maze(number)
  expect shown_title(tab) == "Uncharted Maze {number}"
  expect tab.texts(css("#cord-left")) == ["{answer.size} of {answer.size}"]
  keys(tab, answer)
  expect status(tab)
    == "You've reached the center in {answer.size} steps. The cord held {held} open from afar."
  expect tab.is_visible("Replay") and tab.texts(css(".tools > :last-child")) == [last_button]
}
