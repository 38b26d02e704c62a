// Mirrors drafts in the workshop, and plays what comes of it.
import test_tabs { BrowserTab, css, open_blank_tab, open_tab }
import ./draft { Draft }
import ./draft_helpers { chamber_copy, changed, mirrored, post_of, room, titled, walled }
import ./helpers { answers }
import ./link
import ./page_helpers {
  Silence, all_saved, click_on, drawn_cord, drawn_walls, follow, gate_choices, keys, open_workshop,
  plan_gate, prompt, status, toggle_walls, verdict, wait_for_maze,
}
import ./shapes
import ./speaker { Speaker }

with test_tabs, Speaker = Silence {}

fn gate_form(tab: BrowserTab, name: Str) -> List<Text> {
  tab.click("Gates")
  click_on(tab, post_of(name))
  expect tab.is_enabled("Remove gate")
  gate_choices(tab)
}

fn expect_entrance(tab: BrowserTab, name: Str) {
  tab.click("Entrance")
  tab.point_at(css("#bench"), F64(room(name).x), F64(room(name).y))
  expect tab.texts(css("#cursor")) == ["Entrance {name}"]
}

fn expect_walls(tab: BrowserTab, walls: Str) {
  expect drawn_walls(tab) == shapes.walls(walled(5, walls).maze)
}

fn copied_code(tab: BrowserTab) -> Text {
  _ = verdict(tab)
  tab.click("Copy link")
  (tab.copied() else "").cut_text("/?made=").1 else panic("no link was copied")
}

test "a mirrored copy of chamber 2 has its gates across, and is won the other way round" {
  set_time_limit(2m)
  tab = open_tab("/?maze=2")
  keys(tab, answers[1])
  tab.click("Edit a copy")
  tab.click("Mirror")
  expect_entrance(tab, "C5")
  expect tab.count(css(".gate")) == 2
  expect gate_form(tab, "C2") == ["gold", "north", "swings_counterclockwise"]
  expect gate_form(tab, "A4") == ["gold", "east", "swings_clockwise"]
  expect verdict(tab) == "One way through, in 8 steps. The cord holds 1 gate open from afar."

  tab.click("Play")
  wait_for_maze(tab)
  keys(tab, "wwnennes")
  expect status(tab) == "You've reached the center in 8 steps. The cord held 1 gate open from afar."
}

test "a mirrored draft has its own link, outlasts a reload, and mirrors back to the first link" {
  set_time_limit(2m)
  tab = open_workshop(chamber_copy(2))
  tab.click("Entrance")
  click_on(tab, room("D5"))
  tab.type("Title", "Left hand")
  first = copied_code(tab)

  tab.click("Mirror")
  for _ in 0..2 {
    expect_entrance(tab, "B5")
    expect tab.value("Title") == "Left hand" and copied_code(tab) != first
    expect verdict(tab) == "One way through, in 7 steps. The cord holds 1 gate open from afar."
    tab.reload()
  }

  tab.click("Mirror")
  expect copied_code(tab) == first
}

test "a mirrored maze has its own cord, medal and place on the shelf" {
  draft = titled(changed(chamber_copy(2), [:entrance(3)]), "Left hand")
  tab = open_blank_tab()
  for (made, way) in [(draft, "enwnnws"), (mirrored(draft), "wnennes")] {
    follow(tab, link.write(made))
    expect tab.texts(css("#cord-left, #step")) == ["7 of 7", "Step 0"]
    keys(tab, way)
    expect status(tab).starts_with("You've reached the center in 7 steps.")
  }

  tab.click("Workshop")
  expect tab.texts(css(".shelf bdi")) == ["Left hand", "Left hand"]
  expect tab.count(css(".shelf .unaided")) == 2
}

test "Mirror is one change, or none for a draft that's its own mirror image" {
  set_time_limit(2m)
  tab = open_tab("/?workshop")
  toggle_walls(tab, "C3-C4")
  tab.click("Mirror")
  expect_walls(tab, "C3-C4")
  tab.click("Undo")
  expect_walls(tab, "")
  expect tab.is_disabled("Undo")

  toggle_walls(tab, "C3-C4 C3-B3")
  expect verdict(tab) == "More than one way through, in 4 steps."
  tab.press("m")
  expect_walls(tab, "C3-C4 C3-D3")
  expect verdict(tab) == "More than one way through, in 4 steps." and tab.is_disabled("Play")
  tab.click("Undo")
  expect_walls(tab, "C3-C4 C3-B3")
}

test "Mirror closes the gate form, and the gate needs its new doorways and not its old ones" {
  set_time_limit(2m)
  tab = open_tab("/?workshop")
  plan_gate(tab, "C3", "gold", "left, between C3 and C4", "swings clockwise")
  tab.click("Hang gate")
  expect tab.count(css("form")) == 1
  tab.click("Mirror")
  expect tab.count(css("form")) == 0
  expect gate_form(tab, "B3") == ["gold", "east", "swings_counterclockwise"]

  tab.click("Walls")
  toggle_walls(tab, "B3-C3")
  expect prompt(tab)
    == "No wall can go there: the gold gate on the post of B3 needs the doorway between B3 and C3."
  toggle_walls(tab, "C3-D3")
  expect_walls(tab, "C3-D3")
}

test "the form closes even if the draft doesn't change, or another gate comes to its post" {
  set_time_limit(2m)
  gates = changed(Draft(5), [
    :hang(0, :gold, :north, :swings_clockwise),
    :hang(3, :jade, :north, :swings_clockwise),
  ])
  tab = open_workshop(each(Draft(5), gates))

  // A wheel that's only a sketch is no part of the draft.
  plan_gate(tab, "A1", "gold", "up, between A1 and B1", "wheels")
  tab.click("Mirror")
  _ = verdict(tab)
  expect tab.count(css("form, .sketch, .refused")) == 0
}

test "a draft with a wheel is refused with the reason, until the wheel has gone" {
  set_time_limit(2m)
  tab = open_workshop(changed(walled(5, "A1-A2"), [:hang(10, :jade, :north, :wheels)]))
  _ = gate_form(tab, "C3")
  before = all_saved(tab)
  if each(true, false) { tab.click("Mirror") } else { tab.press("m") }
  expect prompt(tab)
    == "A wheel always goes clockwise, so the one on the post of C3 can't be mirrored."
  expect all_saved(tab) == before and tab.is_disabled("Undo")
  expect_walls(tab, "A1-A2")

  tab.click("Remove gate")
  tab.press("m")
  expect_walls(tab, "E1-E2")
  expect tab.count(css(".refused")) == 0
}

test "a copy of chamber 6 is refused, and doesn't change" {
  tab = open_workshop(chamber_copy(6))
  (saved, walls) = (all_saved(tab), drawn_walls(tab))
  tab.click("Mirror")
  expect prompt(tab).starts_with("A wheel always goes clockwise, so the one on the post of ")
  expect all_saved(tab) == saved and drawn_walls(tab) == walls and tab.is_disabled("Undo")
}

test "on a phone held either way, chamber 10 is mirrored, and an M in the title is a letter" {
  set_time_limit(2m)
  tab = open_tab("/?maze=10")
  (width, height) = each((568, 320), (360, 740))
  tab.resize(width, height)
  keys(tab, answers[9])
  (walls, cord) = (drawn_walls(tab), drawn_cord(tab))
  tab.click("Edit a copy")
  box = tab.bounding_box("Mirror")
  expect 0.0 <= box.x <= F64(width) - box.width and 0.0 <= box.y <= F64(height) - box.height
  tab.tap("Mirror")
  expect verdict(tab) == "One way through, in 28 steps. The cord holds 2 gates open from afar."

  for key in ["end", "shift+m", "m"] {
    tab.press_in("Title", key)
    expect drawn_walls(tab) == shapes.walls(mirrored(chamber_copy(10)).maze)
  }

  expect tab.value("Title") == "The StoreroomsMm"
  tab.click("Play")
  wait_for_maze(tab)
  keys(tab, "eenwwneeeennwnennnwwswswwsse")
  expect status(tab).starts_with("You've reached the center in 28 steps.")

  tab.click("10. The Storerooms, solved")
  expect drawn_walls(tab) == walls and drawn_cord(tab) == cord
}

test "another tab sees the mirrored draft, and can no longer Undo its own change" {
  one = open_workshop(walled(5, "A1-A2"))
  two = open_tab("/?workshop")
  two.type("Bell", "every 2 steps")
  one.click("Mirror")
  expect_walls(two, "E1-E2")
  expect two.is_disabled("Undo") and one.value("Bell") == "2"
  two.click("Mirror")
  expect_walls(one, "A1-A2")
}
