import test_tabs { css, open_tab }
import ./page_helpers { Silence, keys }
import ./speaker { Speaker }

with test_tabs, Speaker = Silence {}

test "the walls are drawn where the plan has them, with a gap at the entrance" {
  tab = open_tab("/")
  walls = (tab.attribute(css(".wall"), "d") else "").split('M').list()

  // The first chamber has 19 pieces of outer wall, and 12 inside.
  expect walls.size - 1 == 31
  expect ["6 8v2", "6 8h2", "4 4v2", "2 10h2"].all(piece => walls.has(piece))
  expect not ["4 8v2", "4 10h2", "6 6v2", "6 4v2"].any(piece => walls.has(piece))
}

test "the dotted line and the arrow show where a gate goes next" {
  tab = open_tab("/")
  expect tab.attribute(css(".sweep.gold"), "transform") == "translate(6 6)"
  expect tab.attribute(css(".sweep.gold .next"), "transform") == "rotate(90)"
  expect tab.attribute(css(".sweep.gold > g"), "transform") == "rotate(180) scale(-1 1)"
  keys(tab, "wne")
  expect tab.attribute(css(".sweep.gold .next"), "transform") == "rotate(180)"
  expect tab.attribute(css(".sweep.gold > g"), "transform") == "rotate(90) scale(1 1)"
}

test "the ball, the beads and the timeline's marks are where the walk puts them" {
  tab = open_tab("/?maze=2")
  keys(tab, "eenwnn")
  tab.press(",")
  expect tab.attribute(css(".ball"), "style") == "translate: 7px 5px;"
  expect tab.attribute(css(".bead"), "transform") == "translate(7.25 6.75)"
  expect tab.attribute(css(".mark"), "style") == "left: 50%;"
  expect tab.attribute(css(".jam"), "style") == "left: 25%; width: 50%;"
  expect tab.attribute(css(".laid:not(.to-come)"), "style") == "width: 62.5%;"
}

test "a wheel that turns at a bell doesn't shake, though the cord will stop it at the next" {
  tab = open_tab("/?maze=11")
  keys(tab, "enwwwn")
  expect tab.attribute(css(".lane.azure .mark:not(.stuck)[data-tip^='Step 6']"), "data-tip")
    == "Step 6: swung"
  expect tab.count(css(".gate.azure.jammed")) == 2
  expect tab.count(css(".gate.azure.straining")) == 0
  expect tab.count(css(".gate.jade.straining")) == 2
}
