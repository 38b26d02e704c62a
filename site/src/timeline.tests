import test_tabs { BrowserTab, css, open_tab }
import ./page_helpers { Silence, keys }
import ./speaker { Speaker }

with test_tabs, Speaker = Silence {}

fn gauges(tab: BrowserTab) -> List<Text> { tab.texts(css("#step, #cord-left, #next-bell")) }

fn lane(tab: BrowserTab, color: Str) -> Text? { tab.attribute(css(".lane.{color}"), "aria-label") }

test "the gauges count the cord and the steps to the bell" {
  tab = open_tab("/")
  expect gauges(tab) == ["8 of 8", "3 steps", "Step 0"]
  keys(tab, "wn")
  expect gauges(tab) == ["6 of 8", "1 step", "Step 2"]
  expect tab.count(css(".count.lit")) == 1
  keys(tab, "e")
  expect gauges(tab) == ["5 of 8", "3 steps", "Step 3"]
  expect tab.count(css(".count.lit")) == 3
  expect tab.count(css(".chime")) == 2 and tab.count(css(".chime.rung")) == 1
}

test "the lanes show which color swung and which stuck at each bell" {
  tab = open_tab("/")
  keys(tab, "wneeenw")
  expect tab.count(css(".lane.gold .mark")) == 2
  expect tab.attribute(css(".lane.gold .stuck"), "data-tip") == "Step 6: stuck"
  expect tab.count(css(".lane.jade .mark")) == 2 and tab.count(css(".lane.jade .stuck")) == 0
  expect lane(tab, "gold") == "gold: jammed since step 4"
  expect lane(tab, "jade") == "jade: jammed since step 7"
  expect tab.count(css(".bead")) == 2
}

test "the slider shows the maze as it was at each step, and keeps the walk" {
  tab = open_tab("/")
  keys(tab, "wneeenw")
  for (step, jade, jams) in [
    (2, 90, 0), (3, 180, 0), (5, 180, 1), (0, 90, 0), (6, 90, 1), (7, 90, 2),
  ] {
    tab.type("Step on show", "{step}")
    expect tab.attribute(css(".gate.jade .leaf"), "style") == "rotate: {jade}deg;"
    expect tab.count(css(".gate.jammed")) == jams and tab.count(css(".knot")) == jams
    expect gauges(tab)[0] == "{8 - step} of 8"
  }

  tab.type("Step on show", "3")
  expect lane(tab, "gold") == "gold: free to swing"
}

test "the slider follows the cord as it grows" {
  tab = open_tab("/")
  keys(tab, "wne")
  expect tab.value("Step on show") == "3"
}
