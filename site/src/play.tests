import ./helpers { courtyard, route }

fn played(letters: Str) -> Play { Play(Walk.along(courtyard(), route(letters))) }

test "going back from the end reels the cord in" {
  var play = played("nee")
  expect play.move(:west) is none
  expect play == played("ne")
}

test "going along the cord from an earlier step keeps all of it" {
  var play = played("wwnn")
  play.scrub(2)
  expect play.move(:east) is none and play.shown == 1
  expect play.move(:west) is none and play.move(:north) is none and play.shown == 3
  expect play.walk.route() == route("wwnn")
}

test "leaving the cord from an earlier step drops the rest, and frees its rooms" {
  var play = played("wnen")
  play.scrub(0)
  expect play.move(:north) is none
  expect play == played("n")
}

test "a refused move from an earlier step loses nothing" {
  var play = played("wwnn")
  play.scrub(1)
  expect play.move(:south) == some(:wall)
  expect play.shown == 1 and play.walk.length() == 4
}

test "a drag goes round a wall, along the longer side first, and back along the cord" {
  expect played("n").heading_to(Spot { x: 3, y: 5 }) == some(:west)
  expect played("").heading_to(Spot { x: 1, y: 7 }) == some(:west)
  expect played("").heading_to(Spot { x: 3, y: 3 }) == some(:north)
  expect played("wn").heading_to(Spot { x: 5, y: 9 }) == some(:south)
  expect played("wn").heading_to(Spot { x: 3, y: 7 }) is none
}

test "a drag that strays behind the end doesn't reel the cord in" {
  expect played("w").heading_to(Spot { x: 9, y: 9 }) is none
}
