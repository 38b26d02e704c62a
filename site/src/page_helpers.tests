import json
import test_tabs { BrowserTab, becomes_true, css, open_blank_tab, open_tab }
import ./draft { Draft }
import ./draft_helpers { between, post_of }
import ./grid { Spot }
import ./helpers { route }
import ./link
import ./speaker { Sound, Speaker }

// Presses the arrow keys for a route.
pub fn keys(tab: BrowserTab, letters: Str) {
  for heading in route(letters) { tab.press(["up", "right", "down", "left"][Int(heading)]) }
}

// Presses at the first spot, and lets go at the last.
pub fn drag(tab: BrowserTab, spots: [(Int, Int)]) {
  for i, (x, y) in spots {
    tab.point_at(css("#board"), F64(x), F64(y))
    if i == 0 { tab.pointer_down() }
  }

  tab.pointer_up()
}

pub fn status(tab: BrowserTab) -> Text { tab.texts(css(".story")).join("") }

// Asks for a hint before each step, and goes the way that it says.
pub fn follow_hints(tab: BrowserTab, steps: Int) {
  for _ in 0..steps {
    tab.click("Hint")
    tab.press(status(tab).cut_last(' ').1?.strip_suffix(".") else "")
  }
}

pub fn drawn_cord(tab: BrowserTab) -> Text { tab.attribute(css(".cord"), "d") else "" }

pub fn shown_title(tab: BrowserTab) -> Text { tab.texts(css("h2")).join("") }

pub fn wait_for_maze(tab: BrowserTab) {
  expect becomes_true(3s, () => tab.count(css(".building")) == 0)
}

pub fn open_maze(number: Int) -> BrowserTab {
  tab = open_tab("/?maze={number}")
  wait_for_maze(tab)
  tab
}

pub fn follow(tab: BrowserTab, code: Str) {
  tab.visit("/?made={code}")
  wait_for_maze(tab)
}

pub fn open_link(draft: Draft) -> BrowserTab {
  tab = open_tab("/?made={link.write(draft)}")
  wait_for_maze(tab)
  tab
}

// Waits for the workshop's verdict, which may take three seconds.
pub fn verdict(tab: BrowserTab) -> Text {
  expect becomes_true(3s, () => tab.texts(css(".verdict")) != ["Judging…"])
  tab.texts(css(".verdict")).join("")
}

// Clicks a spot on the workshop's board.
pub fn click_on(tab: BrowserTab, spot: Spot) {
  tab.point_at(css("#bench"), F64(spot.x), F64(spot.y))
  tab.pointer_down()
  tab.pointer_up()
}

pub fn toggle_walls(tab: BrowserTab, walls: Str) {
  for names in walls.words() { click_on(tab, between(names)) }
}

// Picks a post, and fills in the form for its gate.
pub fn plan_gate(tab: BrowserTab, room: Str, color: Str, doorway: Str, motion: Str) {
  tab.click("Gates")
  click_on(tab, post_of(room))
  tab.type("Color", color)
  tab.type("Shuts first", doorway)
  tab.type("Motion", motion)
}

pub fn gate_choices(tab: BrowserTab) -> List<Text> {
  ["Color", "Shuts first", "Motion"].map(it => tab.value(it))
}

pub fn prompt(tab: BrowserTab) -> Text { tab.texts(css(".prompt")).join("") }

pub fn drawn_walls(tab: BrowserTab) -> Text { tab.attribute(css(".wall"), "d") else "" }

// Opens the page in a browser that has this text saved already.
pub fn open_with_saved(key: Str, text: Str, address: Str = "/") -> BrowserTab {
  tab = open_blank_tab()
  tab.store(:local, key, text)
  tab.visit(address)
  tab
}

pub fn open_workshop(draft: Draft) -> BrowserTab {
  open_with_saved("cord-and-gates.draft", json.quote(link.write(draft)), address: "/?workshop")
}

pub fn all_saved(tab: BrowserTab) -> List<(Text, Text?)> {
  tab.stored_keys(:local).map(key => (key, tab.stored(:local, key)))
}

pub data Silence {}

pub Silence is Speaker {
  fn is_allowed(self) -> Bool { true }
  fn play(self, _sound: Sound) {}
}
