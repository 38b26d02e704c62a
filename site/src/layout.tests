// Measures the page in Chromium, in windows of many sizes.
import test_tabs { BoundingBox, BrowserTab, becomes_true, css, open_tab }
import ./page_helpers { Silence, drag, drawn_cord }
import ./speaker { Speaker }

with test_tabs, Speaker = Silence {}

fn open_maze(number: Int) -> BrowserTab {
  tab = open_tab("/?maze={number}")
  expect becomes_true(10s, () => not tab.is_visible("Building the maze…"))
  tab
}

fn is_in_window(box: BoundingBox, width: Int, height: Int) -> Bool {
  0.0 <= box.x <= F64(width) - box.width and 0.0 <= box.y <= F64(height) - box.height
}

fn expect_first_screen(tab: BrowserTab, width: Int, height: Int) {
  boxes = tab.bounding_boxes(css("#board, .gauges dt, .gauges dd, input[type=range]"))
  expect boxes.size == 6 and boxes.all(box => is_in_window(box, width, height))
}

test "a phone held sideways shows the board, the gauges and the slider with no scrolling" {
  set_time_limit(120s)
  tab = open_maze(each(1, 12, 15))
  for (width, height, least) in [
    (568, 320, 224.0), (667, 375, 262.0), (700, 340, 238.0), (800, 390, 273.0), (932, 430, 301.0),
  ] {
    tab.resize(width, height)
    expect_first_screen(tab, width, height)
    expect tab.bounding_box(css("#board")).height >= least
  }
}

test "sideways, the board stays in view of Undo, and turning the phone keeps the walk" {
  set_time_limit(120s)
  tab = open_maze(12)
  tab.resize(667, 375)
  drag(tab, [(9, 17), (17, 17), (17, 11)])
  expect tab.texts(css("#cord-left, #step")) == ["27 of 34", "Step 7"]
  cord = drawn_cord(tab)

  tab.hover("Undo")
  expect is_in_window(tab.bounding_box("Undo"), 667, 375)
  expect is_in_window(tab.bounding_box(css("#board")), 667, 375)

  for step in [7, 4] {
    tab.type("Step on show", "{step}")
    screen = tab.screen()
    for (width, height) in [(375, 667), (667, 375)] {
      tab.resize(width, height)
      expect tab.texts(css("#step")) == ["Step {step}"] and tab.screen() == screen
      expect tab.attribute(css(if step == 7 { ".cord" } else { ".cord-to-come" }), "d") == cord
    }
  }
}
