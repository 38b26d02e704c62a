// Measures the page in Chromium, in windows of many sizes.
import random
import test_tabs { BoundingBox, BrowserTab, css, open_tab }
import ./draft_helpers { chamber_copy, gated_spiral, post_of, spiral, spiral_answer, titled }
import ./helpers { answers }
import ./page_helpers { Silence, click_on, drag, drawn_cord, keys, open_link, open_maze, verdict }
import ./published { published }
import ./speaker { Speaker }

with test_tabs, Speaker = Silence {}

fn is_in_window(box: BoundingBox, width: Int, height: Int) -> Bool {
  0.0 <= box.x <= F64(width) - box.width and 0.0 <= box.y <= F64(height) - box.height
}

fn expect_first_screen(tab: BrowserTab, width: Int, height: Int) {
  boxes = tab.bounding_boxes(css("#board, .gauges dt, .gauges dd, input[type=range]"))
  expect boxes.size == 6 and boxes.all(box => is_in_window(box, width, height))
}

test "a phone held sideways shows the board, the gauges and the slider with no scrolling" {
  set_time_limit(120s)
  tab = open_maze(each(1, 12, 15))
  for (width, height, least) in [
    (568, 320, 224.0), (667, 375, 262.0), (700, 340, 238.0), (800, 390, 273.0), (932, 430, 301.0),
  ] {
    tab.resize(width, height)
    expect_first_screen(tab, width, height)
    expect tab.bounding_box(css("#board")).height >= least
  }
}

test "sideways, the board stays in view of Undo, and turning the phone keeps the walk" {
  set_time_limit(120s)
  tab = open_maze(12)
  tab.resize(667, 375)
  drag(tab, [(9, 17), (17, 17), (17, 11)])
  expect tab.texts(css("#cord-left, #step")) == ["27 of 34", "Step 7"]
  cord = drawn_cord(tab)

  tab.hover("Undo")
  expect is_in_window(tab.bounding_box("Undo"), 667, 375)
  expect is_in_window(tab.bounding_box(css("#board")), 667, 375)

  for step in [7, 4] {
    tab.type("Step on show", "{step}")
    screen = tab.screen()
    for (width, height) in [(375, 667), (667, 375)] {
      tab.resize(width, height)
      expect tab.texts(css("#step")) == ["Step {step}"] and tab.screen() == screen
      expect tab.attribute(css(if step == 7 { ".cord" } else { ".cord-to-come" }), "d") == cord
    }
  }
}

// All that there is to read or to press, apart from the board.
const parts = "h1, h2, .medal, button, .button, .lesson, .story, dt, dd, .name, .track, .lane"

fn expect_apart(boxes: [BoundingBox]) {
  for i, box in boxes { expect not boxes[..i].any(other => other.overlaps(box)) }
}

// Scrolls down from the top, and each part has to come wholly into view within so many looks. In a
// sideways window the board has to stay in view, and in an upright one the gate form is scrolled.
fn expect_within_reach(tab: BrowserTab, wanted: Str, width: Int, height: Int, looks: Int) {
  var unseen = List.filled_by(tab.count(css(wanted)), i => i)
  for _ in 0..looks {
    (board, boxes) = (tab.bounding_box(css("#board, #bench")), tab.bounding_boxes(css(wanted)))
    if width > height {
      expect is_in_window(board, width, height) and board.height >= 0.7 * F64(height)
    }

    expect_apart(boxes + [board])
    unseen.retain(i => not is_in_window(boxes[i], width, height))
    if unseen.is_empty() { break }
    tab.scroll_by(css(if width > height { "#board, #bench" } else { "form" }), 0.0, 150.0)
  }

  expect unseen == []
}

fn expect_sideways_layout(tab: BrowserTab, width: Int, height: Int) {
  tab.resize(width, height)
  expect_first_screen(tab, width, height)
  expect not tab.overflows_horizontally(css("html, .tools, .tools > *, .name"))
  expect_apart(tab.bounding_boxes(css(".chime, .mark")))
  expect_within_reach(tab, parts, width, height, 5)
  tab.scroll_by(css("#board"), 0.0, -1000.0)
}

// Chromium is slow, so each maze gets the corners of the range, and other windows drawn for it.
test "in any sideways window, the board stays in view, and the rest can be reached beside it" {
  set_time_limit(5m)
  mazes = List.filled_by(answers.size, i => (i + 1, answers[i]))
    + published.map(it => (Int(it.number), it.answer))
  (number, answer) = mazes[each(0..mazes.size)]
  tab = open_maze(number)
  var rng = random.new(number)

  // The lanes and the buttons are at their fullest after a win.
  for leg in [answer[..answer.size - 1], answer[answer.size - 1..]] {
    keys(tab, leg)
    for (width, height) in [(568, 320), (568, 430), (932, 320), (932, 430)] {
      expect_sideways_layout(tab, width, height)
    }

    for _ in 0..2 {
      expect_sideways_layout(tab, 568 + rng.below(365), 320 + rng.below(111))
    }
  }
}

test "a maze that's picked from the foot of a sideways page opens on its first screen" {
  tab = open_maze(1)
  tab.resize(568, 320)
  tab.click("12. The House of Asterion")
  expect_first_screen(tab, 568, 320)
}

test "all six buttons of a won maze can be read whole, and Next maze is the largest" {
  tab = open_maze(2)
  keys(tab, answers[1])
  for (width, height) in [(360, 740), (568, 320), (320, 568), (700, 600), (1280, 800)] {
    tab.resize(width, height)
    boxes = tab.bounding_boxes(css(".tools > *"))
    expect boxes.size == 6 and boxes[..5].all(box => box.width < boxes[5].width)
    expect not tab.overflows_horizontally(css("html, .tools, .tools > *"))
    expect_apart(boxes)

    tab.scroll_by("Next maze", 0.0, boxes[5].y - F64(height) / 2.0)
    expect tab.bounding_boxes(css(".tools > *")).all(box => is_in_window(box, width, height))
  }
}

test "an upright phone has the board across its width, between the lesson and the gauges" {
  tab = open_maze(12)
  for (width, height) in [(320, 568), (375, 667), (430, 932)] {
    tab.resize(width, height)
    expect tab.bounding_box(css("#board")).width == F64(width - 24)
    tops = ["nav", "h2", ".lesson", "#board", ".gauges", ".story", ".tools", ".timeline"].map(
      part => tab.bounding_box(css(part)).y
    )
    expect every i in 1..tops.size { tops[i - 1] < tops[i] }
  }
}

test "a desktop has the list of mazes on top, and the panel beside the board" {
  tab = open_maze(12)
  for (width, height, side) in [(1280, 800, 688.0), (1024, 768, 520.0), (1280, 420, 308.0)] {
    tab.resize(width, height)
    (board, panel) = (tab.bounding_box(css("#board")), tab.bounding_box(css("aside")))
    expect board.width == side and panel.x == board.x + side + 40.0
    expect tab.bounding_box(css("nav")).y < board.y
  }
}

test "Workshop, Sound and How to play stay at the right of the top row as the window narrows" {
  set_time_limit(2m)
  tab = open_tab(each("/?maze=1", "/?workshop"))
  for (width, height) in [
    (1280, 800), (1000, 700), (970, 420), (950, 700), (950, 1200), (897, 600), (896, 600),
    (800, 600), (673, 500),
  ] {
    tab.resize(width, height)
    (title, buttons) = (tab.bounding_box(css("h1")), tab.bounding_boxes(css(".settings > *")))
    expect buttons.size == 3 and buttons.all(box => box.y == 12.0) and title.height < 32.0
    expect (buttons[2].x + buttons[2].width).round() == F64(width - 24)
    expect not tab.overflows_horizontally(css("html, nav"))

    medals = tab.bounding_boxes(css("nav a"))
    expect medals.all(box => box.width >= 24.0 and (box.width - box.height).abs() < 1.0)
    expect_apart(buttons + medals + [title])
  }
}

test "on a phone, the longest made maze is wholly in view, and none of its 20 bells overlap" {
  set_time_limit(120s)

  tab = open_link(titled(each(spiral(), gated_spiral()), "W".repeat(40)))
  for leg in ["", spiral_answer] {
    keys(tab, leg)
    for (width, height) in [(568, 320), (360, 740), (1280, 800)] {
      tab.resize(width, height)
      expect is_in_window(tab.bounding_box(css("#board")), width, height)
      expect not tab.overflows_horizontally(css("html"))
      expect tab.count(css(".chime")) == 20
      expect_apart(tab.bounding_boxes(css(".chime, .mark")))
    }
  }

  expect tab.texts(css("#step")) == ["Step 40"]
}

const workshop_parts =
  "h1, h2, h3, nav a, button, .button, .verdict, .prompt, input, select, .shelf a"

test "on a phone held either way, all of the workshop can be reached, and nothing overlaps" {
  set_time_limit(3m)
  (width, height) = each((320, 568), (360, 740), (568, 320), (667, 375), (932, 430))
  tab = open_link(titled(chamber_copy(12), "W".repeat(40)))
  keys(tab, answers[11])
  tab.click("Edit a copy")
  tab.resize(width, height)
  _ = verdict(tab)
  boxes = tab.bounding_boxes(css("#bench, .verdict"))
  expect boxes.size == 2 and boxes.all(box => is_in_window(box, width, height))

  // Picking a post brings its form into view, and a refusal brings its reason.
  tab.click("Gates")
  click_on(tab, post_of("A7"))
  expect is_in_window(tab.bounding_box(css("form")), width, height)
  tab.type("Motion", "wheels")
  tab.click("Hang gate")
  expect is_in_window(tab.bounding_box(css(".refused")), width, height)
  expect not tab.overflows_horizontally(css("html, .buttons, .buttons > *, form, .shelf"))

  tab.scroll_by(css(".refused"), 0.0, -2000.0)
  expect_within_reach(tab, workshop_parts, width, height, 10)
}

test "each layout gives way to the next at its limits" {
  set_time_limit(2m)
  (address, board_id) = each(("/?maze=12", "#board"), ("/?workshop", "#bench"))
  tab = open_tab(address)
  for (width, height, is_at_foot) in [
    (672, 600, true), (960, 450, true), (1000, 399, true), (500, 320, true), (673, 600, false),
    (961, 450, false), (960, 451, false), (1000, 400, false), (499, 320, false),
  ] {
    tab.resize(width, height)
    (mazes, rest) = (tab.bounding_box(css("nav")), tab.bounding_box(css("main")))
    expect if is_at_foot { is_above(rest, mazes) } else { is_above(mazes, rest) }
  }

  for (width, height, is_beside) in [
    (499, 320, false), (896, 1000, false), (500, 320, true), (897, 1000, true),
  ] {
    tab.resize(width, height)
    (title, board) = (tab.bounding_box(css("h2")), tab.bounding_box(css(board_id)))
    expect if is_beside { board.x + board.width <= title.x } else { is_above(title, board) }
  }
}

fn is_above(upper: BoundingBox, lower: BoundingBox) -> Bool { upper.y + upper.height <= lower.y }
