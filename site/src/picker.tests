import test_tabs { css, open_tab }
import ./helpers { answers }
import ./page_helpers { Silence, keys, shown_title }
import ./speaker { Speaker }

with test_tabs, Speaker = Silence {}

test "a chamber stays solved, and the page opens at the first that isn't" {
  tab = open_tab("/")
  keys(tab, answers[0])
  tab.click("Start over")
  tab.click("Hint")
  tab.click("2. The Wedge")
  tab.click("Hint")
  keys(tab, answers[1])
  expect tab.texts(css(".solved")) == ["1", "2"] and tab.texts(css(".unaided")) == ["1"]
  expect tab.is_visible("2. The Wedge, solved with hints")

  tab.visit("/")
  expect shown_title(tab) == "Three Sisters"
}
