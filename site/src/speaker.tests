import test_tabs { open_tab }
import ./helpers { answers }
import ./page_helpers { keys, status }

test "the browser's own speaker plays every sound without a fault" with test_tabs {
  tab = open_tab("/")
  keys(tab, answers[0])
  expect status(tab) == "You've reached the center in 8 steps."
  expect tab.browser_messages().is_empty()
}
