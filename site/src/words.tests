import ./builder
import ./draft { Draft }
import ./helpers { courtyard, route }
import ./levels

fn told(letters: Str) -> Text { story(Walk.along(courtyard(), route(letters))) }

expect told("ww") == "As the cord lies, the next bell will swing gold and jade."
expect told("neen") == "As the cord lies, the next bell will swing jade."
expect told("neennwn") == "Every gate is jammed where it stands."
expect told("wwn") == "The bell rings, and every gate swings."
expect told("nee") == "The bell rings, and every gate swings but gold. The cord has jammed gold."
expect told("neennwnww") == "The bell rings, and every gate sticks."
expect told("nwwse") == "There's no way on from here."
expect story(Walk.along(courtyard(cord_length: 2), route("ww"))) == "The cord has run out."

test "a maze that has no gates isn't said to swing or jam any" {
  expect story(Walk.along(Draft(5).maze, route("w"))) == "This maze has no gates to wait for."
  expect story(Walk.along(Draft(5).maze, route("wwn"))) == "The bell rings."
}

test "a wheel that's passed twice while it's held counts as one gate" {
  level = levels.try_level(17, 2) else panic("maze 17 has changed")
  walk = Walk.along(level.maze, route("wwnenesennennnwswwsse"))
  expect builder.estimated_holds(walk).size == 2
  expect story(walk)
    == "You've reached the center in 21 steps. The cord held 1 gate open from afar."
}

test "a wheel counts as held just when it would have been in the way without its link" {
  set_time_limit(120s)
  for (number, tries, answer, held) in [
    // The last wheel would have stuck by itself, out of the way.
    (34_429, 1, "wwnwnennnwneeseswsssenn", "1 gate"),
    // One wheel would have turned on, and then stuck in the way.
    (3509, 2, "neeenwwneenwnwnwsswse", "3 gates"),
  ] {
    level = levels.try_level(number, tries) else panic("maze {number} has changed")
    expect story(Walk.along(level.maze, route(answer))).ends_with("held {held} open from afar.")
  }
}
