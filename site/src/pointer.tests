import random
import test_tabs { css, open_blank_tab, open_tab }
import ./chambers { chambers }
import ./helpers { answers, route }
import ./model { Model }
import ./page_helpers { Silence, drag, drawn_cord, keys, status }
import ./speaker { Speaker }

with test_tabs, Speaker = Silence {}

const three_steps = "M5 10.5V10Q5 9 4 9Q3 9 3 8Q3 7 4 7L5 7"
const one_step = "M5 10.5V10Q5 9 4 9L3 9"

test "dragging lays the cord, even if the pointer skips rooms, and stops at the center" {
  tab = open_tab("/")
  drag(tab, [(5, 9), (3, 9), (3, 7), (9, 7), (9, 5), (5, 5), (7, 5)])
  expect status(tab) == "You've reached the center in 8 steps."
}

test "dragging the ball backward reels the cord in" {
  tab = open_tab("/")
  drag(tab, [(5, 9), (3, 9), (3, 7), (5, 7), (3, 7), (3, 9)])
  expect drawn_cord(tab) == one_step and tab.count(css(".cord-to-come")) == 0
}

test "dragging along the cord scrubs, and straying from it cuts nothing" {
  tab = open_tab("/")
  keys(tab, "wne")
  drag(tab, [(3, 7), (1, 7), (1, 9), (3, 9)])
  expect drawn_cord(tab) == one_step
  expect tab.attribute(css(".cord-to-come"), "d") == three_steps
}

test "after looking back, the ball can be dragged to the end of the cord and back again" {
  tab = open_tab("/")
  keys(tab, "wne")
  drag(tab, [(3, 7)])
  drag(tab, [(3, 7), (5, 7), (3, 7), (3, 9)])
  expect tab.count(css(".cord-to-come")) == 1
  expect drawn_cord(tab) == one_step and tab.attribute(css(".cord-to-come"), "d") == three_steps
}

test "after looking back, a quick drag of the ball along the cord takes no short cut" {
  tab = open_tab("/")
  keys(tab, "wnee")
  whole = drawn_cord(tab)
  drag(tab, [(5, 9)])
  drag(tab, [(5, 9), (7, 7)])
  expect drawn_cord(tab) == whole
}

test "a ball that's dragged off the cord draws again, even into a room that the cord took later" {
  tab = open_tab("/")
  keys(tab, "wnee")
  drag(tab, [(5, 9)])
  drag(tab, [(5, 9), (5, 7), (3, 7), (3, 5), (3, 7)])
  expect drawn_cord(tab) == "M5 10.5V10Q5 9 5 8Q5 7 4 7L3 7"
  expect tab.count(css(".cord-to-come")) == 0
}

test "a ball that only bumps into a wall goes on scrubbing" {
  tab = open_tab("/")
  keys(tab, "wne")
  drag(tab, [(5, 9)])
  drag(tab, [(5, 9), (7, 9), (3, 9), (3, 7), (5, 7), (3, 7), (3, 9)])
  expect drawn_cord(tab) == one_step and tab.attribute(css(".cord-to-come"), "d") == three_steps
}

// Each drag starts while looking back, on the ball or not, and jumps to any rooms of the cord.
test "a drag that keeps to the cord shows the step under the pointer, and loses nothing" {
  set_time_limit(4m)
  (number, length) = each((1, 8), (4, 15), (11, 24))
  letters = answers[number - 1][..length]
  rooms = Model(chambers[number - 1].maze).after_all(route(letters))?.rooms else panic("no way")
  tab = open_tab("/?maze={number}")
  keys(tab, letters)

  var rng = random.new(number)
  for _ in 0..8 {
    shown = rng.below(length)
    tab.type("Step on show", "{shown}")

    var step = if rng.chance(0.7) { shown } else { rng.below(length + 1) }
    var spots: List<(Int, Int)> = [(rooms[step].x, rooms[step].y)]
    for _ in 0..6 {
      next = if rng.chance(0.2) { length } else { rng.below(length + 1) }

      // Going next door to a later part of the cord is walking off it.
      if next > step + 1 and rooms[step].distance(rooms[next]) == 2 { continue }
      step = next
      spots.push((rooms[step].x, rooms[step].y))
    }

    drag(tab, spots)
    expect tab.attribute("Step on show", "max") == "{length}"
    expect tab.value("Step on show") == "{step}"
  }
}

test "a tap walks in a straight line, and a tap elsewhere says what to do" {
  tab = open_tab("/")
  drag(tab, [(1, 1), (3, 9)])
  expect status(tab) == "Start from the ball, or tap a room in line with it."
  drag(tab, [(3, 9)])
  drag(tab, [(9, 9)])
  expect status(tab) == "The cord can't cross itself."
  drag(tab, [(3, 5)])
  expect drawn_cord(tab) == "M5 10.5V10Q5 9 4 9Q3 9 3 8Q3 7 3 6L3 5"
}

test "a shut gate stops a drag, and says so" {
  tab = open_tab("/")
  drag(tab, [(5, 9), (5, 7), (9, 7)])
  expect status(tab) == "That gold gate is shut."
  expect drawn_cord(tab) == "M5 10.5V10Q5 9 5 8L5 7"
}

test "a pointer that has been let go draws nothing" {
  tab = open_tab("/")
  drag(tab, [(5, 9), (3, 9)])
  tab.point_at(css("#board"), 3.0, 7.0)
  expect drawn_cord(tab) == one_step
}

// When a menu opens during a drag and takes the release, this event is all that the page hears.
test "a mouse whose release was never heard draws nothing" {
  tab = open_tab("/")
  tab.point_at(css("#board"), 5.0, 9.0)
  tab.pointer_down()
  tab.point_at(css("#board"), 3.0, 9.0)
  tab.fire_event(css("#board"), "lostpointercapture")
  tab.point_at(css("#board"), 5.0, 9.0)
  expect drawn_cord(tab) == one_step and tab.count(css("#board.dragging")) == 0
}

test "a touch that's interrupted keeps its cord, and the next one goes on" {
  tab = open_blank_tab()
  tab.add_touch_screen()
  tab.visit("/")
  tab.finger_down(css("#board"), 5.0, 9.0)
  tab.finger_move(css("#board"), 3.0, 9.0)
  tab.cancel_touch()
  expect drawn_cord(tab) == one_step and tab.count(css("#board.dragging")) == 0

  tab.finger_down(css("#board"), 3.0, 7.0)
  tab.finger_move(css("#board"), 5.0, 7.0)
  tab.finger_up()
  expect drawn_cord(tab) == three_steps
}

test "a drag doesn't carry over into another maze" {
  tab = open_tab("/?maze=2")
  tab.click("1. The Bell")
  tab.point_at(css("#board"), 5.0, 9.0)
  tab.pointer_down()
  tab.back()
  tab.point_at(css("#board"), 7.0, 9.0)
  expect drawn_cord(tab) == "M5 10.5V10L5 9"
}

test "a drag that overshoots the center is still a win" {
  tab = open_tab("/")
  keys(tab, "wneeen")
  drag(tab, [(9, 5), (1, 5)])
  expect status(tab) == "You've reached the center in 8 steps."
}

test "the right button draws nothing" {
  tab = open_tab("/")
  keys(tab, "wneeenw")
  tab.right_click(css("#board"))
  expect tab.texts(css("#step")) == ["Step 7"]
}

test "with two fingers down, only the later one draws" {
  tab = open_blank_tab()
  tab.add_touch_screen()
  tab.visit("/")
  tab.finger_down(css("#board"), 1.0, 1.0)
  tab.finger_down(css("#board"), 5.0, 9.0, finger: 2)
  tab.finger_move(css("#board"), 1.0, 3.0)
  tab.finger_up()
  tab.finger_move(css("#board"), 3.0, 9.0, finger: 2)
  expect drawn_cord(tab) == one_step
}
