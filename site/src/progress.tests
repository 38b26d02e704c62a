import test_tabs { BrowserTab, css, open_blank_tab }
import ./page_helpers { Silence, keys }
import ./speaker { Speaker }

with test_tabs, Speaker = Silence {}

fn open_with(save: Str, number: Int) -> BrowserTab {
  tab = open_blank_tab()
  tab.store(:local, "cord-and-gates", save)
  tab.visit("/?maze={number}")
  tab
}

// The step on show, the chambers that have a medal, and those whose medal is gold.
fn standing(tab: BrowserTab) -> (Text, List<Text>, List<Text>) {
  (tab.texts(css("#step")).join(""), tab.texts(css(".solved")), tab.texts(css(".unaided")))
}

test "a damaged entry costs no other maze its cord or its medal" {
  entry = each(`{"route":["sideways"]}`, "7", "null", `{"is_solved":"yes"}`)
  others = `"1":{"is_solved":true},"2":{"route":["east","east"]}`
  tab = open_with(`{"visits":{` + others + `,"3":` + entry + "}}", 2)
  expect standing(tab) == ("Step 2", ["1"], ["1"])
  keys(tab, "n")
  tab.reload()
  expect standing(tab) == ("Step 3", ["1"], ["1"])

  tab.click("3. Three Sisters")
  expect standing(tab) == ("Step 0", ["1"], ["1"])
  keys(tab, "e")
  tab.reload()
  expect standing(tab) == ("Step 1", ["1"], ["1"])
}

test "a save that can't be read at all is set aside, and the game starts afresh" {
  save = each(`{"visits":`, `{"visits":[]}`, "7")
  tab = open_with(save, 2)
  expect standing(tab) == ("Step 0", [], [])
  keys(tab, "e")
  tab.reload()
  expect standing(tab) == ("Step 1", [], [])
  expect tab.stored(:local, "cord-and-gates.unread") == save
}
