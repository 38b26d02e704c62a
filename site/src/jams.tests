import ./builder
import ./chambers { chambers }
import ./grid { Heading, Spot }
import ./helpers { courtyard, route }
import ./model { Model }

test "a color is jammed from the step that crosses a gate's next doorway" {
  walk = Walk.along(courtyard(), route("neennwnww"))
  expect jammed_from(walk, :gold) == 3
  expect jammed_from(walk, :jade) == 6
  expect jammed_from(walk.up_to(2), :gold) is none
}

test "the first gate to be wedged stays the cause of the jam" {
  walk = Walk.along(courtyard(), route("neennwnwwss"))
  expect first_wedge(walk, :gold)?.post == Spot { x: 8, y: 8 }
  expect first_wedge(walk.up_to(2), :gold) is none
}

// Tries every walk from here on, and counts those that the builder would say hold a gate.
fn count_holding_walks(walk: Walk) -> Int {
  needs_links = Model(walk.maze, links: :unlinked).after_all(walk.route()) is none
  expect held_from_afar(walk).is_empty() != needs_links

  var count = 0
  if not builder.estimated_holds(walk).is_empty() {
    expect needs_links
    count += 1
  }

  for heading in Heading.all {
    var longer = copy walk
    if longer.go(heading) { count += count_holding_walks(longer) }
  }

  count
}

test "no walk that's said to hold a gate could be taken if the gates weren't linked" {
  set_time_limit(120s)
  expect count_holding_walks(Walk(courtyard(cord_length: 24))) > 0
  for chamber in chambers[1..] { expect count_holding_walks(Walk(chamber.maze)) > 0 }
}
