import test_tabs { css, open_tab }
import ./draft_helpers { walled }
import ./page_helpers { Silence, keys, open_workshop }

with test_tabs, Speaker = Silence {}

test "the arrow keys lay the cord, and the third step swings the gates" {
  tab = open_tab("/")
  keys(tab, "wn")
  expect tab.attribute(css(".cord"), "d") == "M5 10.5V10Q5 9 4 9Q3 9 3 8L3 7"
  expect tab.attribute(css(".gate.gold .leaf"), "style") == "rotate: 180deg;"
  keys(tab, "e")
  expect tab.attribute(css(".gate.gold .leaf"), "style") == "rotate: 90deg;"
}

test "wedging one gate locks the one that's linked to it, and ties them with a line" {
  tab = open_tab("/?maze=2")
  keys(tab, "e")
  expect tab.count(css(".lock")) == 0 and tab.count(css(".link")) == 0
  keys(tab, "e")
  expect tab.count(css(".lock")) == 2
  expect tab.attribute(css(".wedge > g"), "transform") == "translate(8 9)"
  expect tab.attribute(css(".link"), "d") == "M8 8q-2.8 -1.2 -4 -4"
}

test "the help's pictures show what they say, and keys don't play behind it" {
  tab = open_tab("/")
  tab.click("How to play")
  expect tab.count(css("figure .cord")) == 3
  expect tab.count(css("figure .lock")) == 2 and tab.count(css("figure:last-child .lock")) == 2
  keys(tab, "w")
  tab.click("Play")
  expect tab.texts(css("#step")) == ["Step 0"]
  keys(tab, "w")
  expect tab.texts(css("#step")) == ["Step 1"]
}

test "the help explains the workshop and its keys, which don't edit behind it" {
  tab = open_tab("/?workshop")
  tab.click("New 7 × 7")
  tab.click("How to play")
  for words in ["The workshop", "edit a copy", "Show the way", "shelf", "Change what's there"] {
    expect tab.has_text(css("dialog"), words)
  }

  tab.press("z")
  tab.press("escape")
  expect tab.is_enabled("Undo")
}

test "the help explains Mirror and its key, which does nothing behind it or in a maze" {
  tab = open_workshop(walled(5, "A1-A2"))
  tab.click("How to play")
  expect tab.has_text(css("dialog"), "Mirror flips the draft from left to right")
  expect tab.texts(css(".keys dt, .keys dd")).join(" ").contains("Mirror M ")
  tab.press("m")
  tab.press("escape")
  tab.click("1. The Bell")
  tab.press("m")
  tab.click("Workshop")
  expect tab.is_disabled("Undo")
  tab.press("m")
  expect tab.is_enabled("Undo")
}

test "the page fits a phone" {
  tab = open_tab("/?maze=12")
  tab.resize(340, 700)
  keys(tab, "eeee")
  expect not tab.overflows_horizontally(css("html"))
}

test "no run of clicks and keys breaks the page" {
  set_time_limit(120s)
  open_tab(each("/?maze=4", "/?workshop")).run_random_steps(60)
}
