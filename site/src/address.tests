import test_tabs { css, open_tab }
import ./helpers { answers }
import ./page_helpers { Silence, keys, shown_title, wait_for_maze }
import ./speaker { Speaker }

with test_tabs, Speaker = Silence {}

test "an address that names no maze opens the first" {
  tab = open_tab("/?maze=0")
  expect shown_title(tab) == "The Bell" and tab.address() == "/?maze=1"
}

test "an address that names no maze opens the first that's unsolved" {
  tab = open_tab("/")
  keys(tab, answers[0])
  tab.visit(each("/?maze=1000000", "/?maze=two"))
  expect shown_title(tab) == "The Wedge" and tab.address() == "/?maze=2"
}

test "in an address, a made maze outranks the workshop, and that outranks a number" {
  tab = open_tab("/")
  keys(tab, answers[0])
  tab.visit("/?maze=3&workshop")
  expect tab.count(css("#bench")) == 1
  tab.visit("/?maze=3&workshop&made=x")
  wait_for_maze(tab)
  expect shown_title(tab) == "This link doesn't hold a playable maze"
  tab.click("Play the chambers")
  expect shown_title(tab) == "The Wedge" and tab.address() == "/?maze=2"
}
