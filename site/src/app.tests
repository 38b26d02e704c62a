import test_tabs { css, open_tab }
import ./page_helpers { Silence, keys }

with test_tabs, Speaker = Silence {}

test "the arrow keys lay the cord, and the third step swings the gates" {
  tab = open_tab("/")
  keys(tab, "wn")
  expect tab.attribute(css(".cord"), "d") == "M5 10.5V10Q5 9 4 9Q3 9 3 8L3 7"
  expect tab.attribute(css(".gate.gold .leaf"), "style") == "rotate: 180deg;"
  keys(tab, "e")
  expect tab.attribute(css(".gate.gold .leaf"), "style") == "rotate: 90deg;"
}
