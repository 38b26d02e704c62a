// Takes mazes into the workshop, and out of it again.
import test_tabs { BrowserTab, css, open_tab }
import ./draft_helpers {
  chamber_copy, changed, hopeless, odd_answer, odd_code, odd_title, room, spiral, titled, walled,
}
import ./helpers { answers }
import ./page_helpers {
  Silence, click_on, drawn_walls, keys, open_link, open_workshop, shown_title, status, verdict,
  wait_for_maze,
}
import ./published { published }
import ./speaker { Speaker }

with test_tabs, Speaker = Silence {}

fn can_share(tab: BrowserTab) -> List<Bool> {
  [tab.is_enabled("Play"), tab.is_enabled("Copy link")]
}

test "only a verdict of one way enables Play and Copy link" {
  set_time_limit(2m)
  (draft, is_one_way) = each(
    (spiral(), true),
    (walled(5, "C3-C4"), false),
    (changed(spiral(), [:entrance(1)]), false),
    (hopeless(), false),
  )
  tab = open_workshop(draft)
  _ = verdict(tab)
  expect can_share(tab) == [is_one_way, is_one_way]
  tab.click("New 5 × 5")
  expect can_share(tab) == [false, false]
  _ = verdict(tab)
  expect can_share(tab) == [true, true]
}

test "a won chamber can be copied, changed and shared with a browser that has no save" {
  set_time_limit(2m)
  tab = open_tab("/?maze=2")
  keys(tab, answers[1][..7])
  expect not tab.is_visible("Edit a copy")
  keys(tab, "s")
  tab.click("Edit a copy")
  expect verdict(tab) == "One way through, in 8 steps. The cord holds 1 gate open from afar."
  expect tab.value("Title") == "The Wedge"

  tab.click("Entrance")
  click_on(tab, room("D5"))
  tab.type("Title", odd_title)
  _ = verdict(tab)
  tab.click("Copy link")
  url = tab.copied() else ""
  expect url.starts_with("http") and url.ends_with("/?made={odd_code}")
  expect tab.is_visible("The link has been copied.")

  friend =
    open_tab(url.cut_text("//").1?.cut('/').1.map(rest => "/{rest}") else "", browser: "friend")
  wait_for_maze(friend)
  expect shown_title(friend) == odd_title and friend.texts(css("#cord-left")) == ["7 of 7"]
  keys(friend, odd_answer)
  expect status(friend).ends_with("held 1 gate open from afar.")
}

test "Edit a copy replaces the draft, and Undo brings it back" {
  set_time_limit(2m)
  tab = open_workshop(titled(Draft(7), "Mine"))
  tab.click("Uncharted mazes")
  wait_for_maze(tab)
  walls = drawn_walls(tab)
  keys(tab, published[0].answer)
  tab.click("Edit a copy")
  expect verdict(tab).starts_with("One way through, in 21 steps.") and drawn_walls(tab) == walls
  expect tab.value("Title") == "Uncharted Maze 13"
  tab.click("Undo")
  expect verdict(tab) == "One way through, in 3 steps." and tab.value("Title") == "Mine"
}

test "opening a link leaves the draft alone, and a copy of its maze keeps a blank title blank" {
  tab = open_workshop(titled(Draft(7), "Mine"))
  other = open_link(chamber_copy(2))
  keys(other, answers[1])
  expect verdict(tab) == "One way through, in 3 steps." and tab.value("Title") == "Mine"
  other.click("Edit a copy")
  expect verdict(other).starts_with("One way through, in 8 steps.") and other.value("Title") == ""
}

test "Play opens the draft on a cord as long as its way, and Back returns to the workshop" {
  tab = open_workshop(titled(spiral(), "Snail"))
  _ = verdict(tab)
  tab.click("Play")
  wait_for_maze(tab)
  expect shown_title(tab) == "Snail" and tab.texts(css("#cord-left")) == ["40 of 40"]
  keys(tab, "ee")
  tab.back()
  tab.type("Title", "Shell")
  tab.click("Play")
  wait_for_maze(tab)
  expect shown_title(tab) == "Shell" and tab.texts(css("#cord-left")) == ["38 of 40"]
}

data NoClipboard {}

NoClipboard is Copier {
  fn write(self, _text: Str) -> Copier.write { :refused }
}

test "if copying fails, the link is shown until the draft changes" with Copier = NoClipboard {} {
  tab = open_workshop(titled(changed(chamber_copy(2), [:entrance(3)]), odd_title))
  _ = verdict(tab)
  tab.click("Copy link")
  expect tab.value(css("#link")).ends_with("/?made={odd_code}") and tab.is_focused(css("#link"))
  expect not tab.is_visible("The link has been copied.")
  tab.type("Title", "Another")
  expect tab.count(css("#link")) == 0
}
