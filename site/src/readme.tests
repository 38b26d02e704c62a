// Follows the examples in README.md.
import test_tabs { open_blank_tab, open_tab }
import ./draft_helpers { room }
import ./page_helpers { Silence, click_on, follow, keys, shown_title, status, verdict }
import ./speaker { Speaker }

with test_tabs, Speaker = Silence {}

const side_door = "AQUDBAkkEpoNIAAAAAAAAQAAAAAAAAAAAB1TaWRlIGRvb3KAJ2W0"

test "chamber 2 is won, copied, changed and shared as the README shows" {
  set_time_limit(2m)
  tab = open_tab("/?maze=2")
  keys(tab, "ee")
  expect status(tab) == "The cord has jammed gold."
  keys(tab, "nw")
  expect status(tab) == "The bell rings, and every gate sticks."
  keys(tab, "nnws")
  expect status(tab) == "You've reached the center in 8 steps. The cord held 1 gate open from afar."

  tab.click("Edit a copy")
  tab.click("Entrance")
  click_on(tab, room("D5"))
  expect verdict(tab) == "One way through, in 7 steps. The cord holds 1 gate open from afar."
  tab.type("Title", "Side door")
  tab.click("Copy link")
  expect (tab.copied() else "").ends_with("/?made={side_door}")

  friend = open_blank_tab(browser: "friend")
  follow(friend, side_door)
  keys(friend, "enwnnws")
  expect shown_title(friend) == "Side door"
  expect status(friend).starts_with("You've reached the center in 7 steps.")
}
