import ./grid { Spot }
import ./helpers { courtyard, route }

test "a color is jammed from the step that crosses a gate's next doorway" {
  walk = Walk.along(courtyard(), route("neennwnww"))
  expect jammed_from(walk, :gold) == 3
  expect jammed_from(walk, :jade) == 6
  expect jammed_from(walk.up_to(2), :gold) is none
}

test "the first gate to be wedged stays the cause of the jam" {
  walk = Walk.along(courtyard(), route("neennwnwwss"))
  expect first_wedge(walk, :gold)?.post == Spot { x: 8, y: 8 }
  expect first_wedge(walk.up_to(2), :gold) is none
}

test "a gate is held only if the walk passes it when it would have been shut" {
  // The far gold gate would have been open again between the second bell and the third.
  expect held_gates(Walk.along(courtyard(), route("neennwwws"))).is_empty()

  held = held_gates(Walk.along(courtyard(), route("neennwnwwss")))
  expect held.map(it => (it.gate.post, it.wedge.post, it.step))
    == [(Spot { x: 2, y: 4 }, Spot { x: 8, y: 8 }, 11)]
}
