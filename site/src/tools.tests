import test_tabs { BrowserTab, css, open_tab, wait }
import ./draft { Draft }
import ./draft_helpers { chamber_copy, hopeless_walls, odd_title, post_of, room, walled }
import ./page_helpers {
  Silence, all_saved, click_on, drawn_walls, gate_choices, keys, open_workshop, plan_gate, prompt,
  shown_title, toggle_walls, verdict,
}
import ./speaker { Speaker }

with test_tabs, Speaker = Silence {}

const real_gates = "#bench > .gate"

test "a gate takes a wall's place, refuses a wall and a wheel, and goes at one Undo" {
  set_time_limit(2m)
  tab = open_tab("/?workshop")
  toggle_walls(tab, "C3-C4")
  plan_gate(tab, "C3", "gold", "left, between C3 and C4", "swings clockwise")
  expect tab.count(css(real_gates)) == 0 and tab.count(css(".sketch .gate")) == 1
  tab.click("Hang gate")
  expect drawn_walls(tab) == shapes.walls(Draft(5).maze) and tab.count(css(".sketch")) == 0
  expect tab.attribute(css(".gate.gold"), "transform") == "translate(6 6)"
  expect tab.attribute(css(".leaf"), "style") == "rotate: 270deg;"
  expect tab.attribute(css(".next"), "transform") == "rotate(360)"
  expect verdict(tab) == "More than one way through, in 4 steps."

  before = all_saved(tab)
  tab.click("Walls")
  toggle_walls(tab, "C3-D3")
  expect prompt(tab)
    == "No wall can go there: the gold gate on the post of C3 needs the doorway between C3 and D3."
  plan_gate(tab, "B3", "jade", "up, between B3 and C3", "wheels")
  tab.click("Hang gate")
  expect prompt(tab)
    == "Two gates can't share a doorway: the gold gate on the post of C3 needs the doorway between C3 and C4."
  expect all_saved(tab) == before and tab.count(css(real_gates)) == 1

  tab.click("Undo")
  expect tab.count(css(".gate, form")) == 0
    and drawn_walls(tab) == shapes.walls(walled(5, "C3-C4").maze)
  expect prompt(tab) == Tool.gates.prompt
}

test "a gate's color, the bell and the entrance are each one change" {
  set_time_limit(2m)
  tab = open_workshop(chamber_copy(2))
  tab.click("Gates")
  click_on(tab, post_of("D4"))
  expect gate_choices(tab) == ["gold", "west", "swings_counterclockwise"]
  tab.type("Color", "jade")
  tab.click("Change gate")
  expect verdict(tab) == "One way through, in 12 steps."
  tab.click("Undo")
  expect tab.value("Color") == "gold"

  tab.type("Bell", "every 2 steps")
  expect verdict(tab) == "One way through, in 6 steps."
  tab.click("Undo")
  expect tab.value("Bell") == "4"

  tab.click("Entrance")
  click_on(tab, room("D5"))
  expect verdict(tab) == "One way through, in 7 steps. The cord holds 1 gate open from afar."
  tab.click("Undo")
  click_on(tab, room("A5"))
  click_on(tab, room("B4"))
  expect verdict(tab) == "No way through in 40 steps or fewer."
  tab.click("Undo")
  expect verdict(tab).starts_with("One way through, in 8 steps.") and tab.is_disabled("Undo")
}

test "removing a gate that's too hard to judge brings the right verdict, which stays" {
  set_time_limit(2m)
  tab = open_workshop(walled(9, hopeless_walls))
  plan_gate(tab, "E5", "gold", "left, between E5 and E6", "swings counterclockwise")
  tab.click("Hang gate")
  if each(true, false) { expect verdict(tab) == "Too open to judge. Add some walls." }
  tab.click("Remove gate")
  expect verdict(tab) == "More than one way through, in 6 steps."
  wait(5s)
  expect verdict(tab) == "More than one way through, in 6 steps." and tab.count(css(".gate")) == 0
}

test "an empty post starts with the last gate's choices, until another tool is picked up" {
  tab = open_tab("/?workshop")
  plan_gate(tab, "A1", "jade", "right, between B1 and B2", "wheels")
  tab.click("Hang gate")
  click_on(tab, post_of("D4"))
  expect gate_choices(tab) == ["jade", "east", "wheels"]
  expect tab.texts(css("option[value=east]")) == ["right, between E4 and E5"]

  tab.click("Walls")
  tab.click("Gates")
  click_on(tab, post_of("D4"))
  expect gate_choices(tab) == ["gold", "north", "swings_clockwise"]
  expect tab.texts(css("option[value=north]")) == ["up, between D4 and E4"]
}

test "a post that a smaller draft hasn't got can't be given a gate" {
  tab = open_workshop(Draft(9))
  tab.click("Gates")
  click_on(tab, post_of("E5"))
  expect tab.count(css("form")) == 1
  tab.click("New 5 × 5")
  expect tab.count(css("form, .sketch")) == 0
}

test "a title is kept as it's typed, up to 40 characters, and each burst of typing is one change" {
  tab = open_tab("/?workshop")
  for title in [odd_title, "🧶".repeat(40), " z  x "] {
    tab.type("Title", title)
    expect tab.value("Title") == title
    tab.focus("Walls")
  }

  tab.type("Title", "a".repeat(41))
  expect tab.value("Title") == "a".repeat(40)
    and prompt(tab) == "A title can have up to 40 characters."
  tab.click("Undo")
  expect tab.value("Title") == " z  x "
  tab.click("Undo")
  tab.click("Undo")
  tab.reload()
  expect tab.value("Title") == odd_title and shown_title(tab) == odd_title
}

test "a change to the title leaves the verdict on show" {
  tab = open_tab("/?workshop")
  before = verdict(tab)
  always(() => tab.texts(css(".verdict")) == [before], () => tab.type("Title", "Mine"))
}

test "a finger that misses a little still gets the wall, the post or the room that it meant" {
  set_time_limit(2m)
  tab = open_workshop(Draft(9))
  tab.resize(320, 568)
  for (label, x, y) in [("Walls", 9.4, 9.7), ("Entrance", 2.3, 18.5), ("Gates", 4.8, 3.2)] {
    tab.tap(label)
    tab.finger_down(css("#bench"), x, y)
    tab.finger_up()
  }

  var expected = walled(9, "E5-E6")
  expected.move_entrance(1)
  expect drawn_walls(tab) == shapes.walls(expected.maze)
    and tab.is_visible("The gate on the post of B2")
}

fn cursor_text(tab: BrowserTab) -> Text { tab.texts(css("#cursor")).join("") }

test "the keys alone can build a wall, hang and remove a gate, move the entrance and undo" {
  tab = open_tab("/?workshop")
  keys(tab, "s")
  tab.press(each("enter", "space"))
  expect cursor_text(tab) == "Wall between C3 and C4"
  expect verdict(tab) == "More than one way through, in 4 steps."

  keys(tab, "e")
  expect cursor_text(tab) == "No gate on the post of C3"
  tab.press("enter")
  expect tab.is_focused("Color")
  tab.type("Shuts first", "left, between C3 and C4")
  tab.press_in("Hang gate", "enter")
  expect tab.is_focused(css("#bench"))
  expect cursor_text(tab) == "On the post of C3, the gold gate swings clockwise"
  tab.press_in("Remove gate", "enter")
  expect verdict(tab) == "One way through, in 2 steps."

  keys(tab, "se")
  tab.press("enter")
  expect cursor_text(tab) == "Room D4"
    and prompt(tab) == "The entrance has to be in the bottom row."

  // The cursor stops at the outer wall.
  keys(tab, "sssseeee")
  tab.press("enter")
  expect cursor_text(tab) == "Entrance E5"
  for _ in 0..4 { tab.press("z") }
  expect drawn_walls(tab) == shapes.walls(Draft(5).maze) and tab.is_disabled("Undo")
}

test "the cursor comes back to the center of a draft that's too small for it" {
  tab = open_workshop(Draft(9))
  keys(tab, "ee")
  tab.click("New 5 × 5")
  expect cursor_text(tab) == "Room C3"
}
