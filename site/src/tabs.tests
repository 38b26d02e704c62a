// Plays the chambers in several tabs, which share one save.
import test_tabs { css, open_tab }
import ./helpers { answers }
import ./page_helpers { Silence, drawn_cord, keys, shown_title }
import ./speaker { Speaker }

with test_tabs, Speaker = Silence {}

test "two tabs don't lose each other's progress" {
  (one, two) = (open_tab("/?maze=1"), open_tab("/?maze=2"))
  keys(one, "wnee")
  keys(two, answers[1])
  keys(one, "enww")
  expect one.texts(css(".solved")) == ["1", "2"] and shown_title(two) == "The Wedge"
}

test "of two tabs on one maze, the cord that changed last is kept, and so is a win" {
  (one, two) = (open_tab("/?maze=1"), open_tab("/?maze=1"))
  keys(one, answers[0])
  two.press("r")
  keys(two, "wn")
  last = drawn_cord(two)

  // Looking back changes no cord, so it saves none.
  one.press(",")
  one.reload()
  expect drawn_cord(one) == last and one.texts(css(".unaided")) == ["1"]
}

test "a step in a tab that was left open doesn't wipe the cord that was drawn in another" {
  (forgotten, tab) = (open_tab("/?maze=1"), open_tab("/?maze=1"))
  keys(tab, "wneeen")
  tab.close()
  keys(forgotten, "w")
  forgotten.reload()
  expect forgotten.texts(css("#step")) == ["Step 7"]
}

test "a tab that slept through another's changes catches up when it's shown" {
  tab = open_tab("/?maze=1")
  tab.hide()
  tab.store(:local, "cord-and-gates", `{"visits":{"1":{"route":["west"]}}}`, is_heard: false)
  tab.show()
  expect tab.texts(css("#step")) == ["Step 1"]
}

test "a change to another maze leaves this tab's cord and its Undo alone, even if it isn't saved" {
  tab = open_tab("/?maze=1")
  keys(tab, "w")
  tab.set_storage_full(each(false, true))
  keys(tab, "ne")
  tab.hide()
  tab.show()
  expect tab.texts(css("#step")) == ["Step 3"]
  tab.set_storage_full(false)
  keys(open_tab("/?maze=2"), "e")
  expect tab.texts(css("#step")) == ["Step 3"] and tab.is_enabled("Undo")
}

test "a hint still counts after a reload, and in another tab" {
  (one, two) = (open_tab("/?maze=1"), open_tab("/?maze=1"))
  one.click("Hint")
  one.reload()
  keys(two, answers[0])
  expect one.texts(css(".solved")) == ["1"] and one.count(css(".unaided")) == 0
}

test "a hint doesn't spoil a gold medal that another tab has only just won" {
  tab = open_tab("/?maze=1")
  tab.store(:local, "cord-and-gates", `{"visits":{"1":{"is_solved":true}}}`, is_heard: false)
  tab.click("Hint")
  tab.reload()
  expect tab.texts(css(".unaided")) == ["1"]
}
