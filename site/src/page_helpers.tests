import test_tabs { BrowserTab, css }
import ./helpers { route }
import ./speaker { Sound, Speaker }

// Presses the arrow keys for a route.
pub fn keys(tab: BrowserTab, letters: Str) {
  for heading in route(letters) { tab.press(["up", "right", "down", "left"][Int(heading)]) }
}

// Presses at the first spot, and lets go at the last.
pub fn drag(tab: BrowserTab, spots: [(Int, Int)]) {
  for i, (x, y) in spots {
    tab.point_at(css("#board"), F64(x), F64(y))
    if i == 0 { tab.pointer_down() }
  }

  tab.pointer_up()
}

pub fn status(tab: BrowserTab) -> Text { tab.texts(css(".story")).join("") }

pub fn drawn_cord(tab: BrowserTab) -> Text { tab.attribute(css(".cord"), "d") else "" }

pub data Silence {}

pub Silence is Speaker {
  fn is_allowed(self) -> Bool { true }
  fn play(self, _sound: Sound) {}
}
