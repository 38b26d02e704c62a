import test_tabs { css, open_tab }
import ./page_helpers { Silence, keys }

with test_tabs, Speaker = Silence {}

test "the board ripples when the bell rings, and not when a saved walk is loaded" {
  tab = open_tab("/")
  keys(tab, "wn")
  expect tab.count(css(".ripple")) == 0
  keys(tab, "e")
  expect tab.count(css(".ripple")) == 1
  tab.reload()
  expect tab.count(css(".ripple")) == 0
}

fn heard() -> List<Sound> { Speaker.play.calls.map(call => call.args.sound) }

test "each step, bell and jam is heard, and reeling in isn't" {
  tab = open_tab("/")
  keys(tab, "wneew")
  expect heard() == [:footstep, :footstep, :bell, :footstep, :jam]
}

test "the sound stays off once it's turned off" {
  tab = open_tab("/")
  tab.click("Sound")
  tab.reload()
  keys(tab, "wne")
  expect tab.attribute("Sound", "aria-pressed") == "false" and heard().is_empty()
}

test "a step that's taken before the browser allows sound isn't heard later" {
  tab = open_tab("/")
  Speaker.is_allowed.answer_next(false)
  keys(tab, "w")
  expect heard().is_empty()
  keys(tab, "ne")
  expect heard() == [:footstep, :bell]
}
