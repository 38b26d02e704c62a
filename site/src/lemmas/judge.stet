// Why `Search.explore` misses no way, and finds none twice.
part of judge

import ../solver { opens_onto }
import ../walk { same_way_same_maze }

spec fn has_each_once(order: [Heading]) -> Bool {
  (every heading: Heading { order.has(heading) })
    and every i, heading in order { not order[..i].has(heading) }
}

spec fn is_back_at(walk: Walk, start: Walk) -> Bool {
  walk.steps == start.steps and identical(walk.maze, start.maze)
}

spec fn goes_on_from(way: Walk, walk: Walk) -> Bool {
  is_way(way, walk.maze)
    and walk.steps.size <= way.steps.size
    and way.steps[..walk.steps.size] == walk.steps
}

// The way goes on from the walk, and its next step is one of these.
spec fn goes_on_by(way: Walk, walk: Walk, headings: [Heading]) -> Bool {
  goes_on_from(way, walk)
    and walk.steps.size < way.steps.size
    and headings.has(way.steps[walk.steps.size].heading)
}

spec fn Search.is_over(self) -> Bool { @has_given_up or @ways.size > 1 }

// The search has found this way, or else knows that it's too long to look for yet.
spec fn Search.accounts_for(self, way: Walk, longest: Int) -> Bool {
  (@ways.size > 0 and @ways[0].steps == way.steps)
    or (way.length() > longest and way.length() >= @next_length)
}

// The search has lost nothing that it knew before.
spec fn Search.builds_on(self, before: Search) -> Bool {
  identical(@distances, before.distances)
    and @next_length <= before.next_length
    and before.ways.size <= @ways.size <= 2
    and @ways[..before.ways.size] == before.ways
}

// What `explore` achieves. Each new way goes on from `start` and is short enough, two new ones
// differ, and unless the search is over, it accounts for every way on from there.
spec fn Search.has_explored(self, before: Search, start: Walk, longest: Int) -> Bool {
  @builds_on(before)
    and (every i in before.ways.size..@ways.size {
      goes_on_from(@ways[i], start) and @ways[i].length() <= longest
    })
    and (if before.ways.is_empty() and @ways.size == 2 { @ways[0].steps != @ways[1].steps })
    and (@is_over() or every way: Walk {
      if goes_on_from(way, start) { @accounts_for(way, longest) }
    })
}

// The same partway through its loop, for the ways whose next step is one that has been tried.
spec fn Search.has_tried(
  self,
  tried: [Heading],
  before: Search,
  start: Walk,
  longest: Int,
) -> Bool {
  @builds_on(before)
    and not @is_over()
    and (every i in before.ways.size..@ways.size {
      goes_on_by(@ways[i], start, tried) and @ways[i].length() <= longest
    })
    and every way: Walk {
      if goes_on_by(way, start, tried) { @accounts_for(way, longest) }
    }
}

// So the search loses no way by passing over a step that's refused.
proof fn no_way_takes_a_refused_step(walk: Walk, heading: Heading) {
  claim every way: Walk {
    if goes_on_by(way, walk, [heading]) { walk.may_go(heading) }
  }
}

// So exploring from the longer walk covers every way that takes its last step.
proof fn ways_that_take_a_step_go_on_from_it(start: Walk, heading: Heading, longer: Walk) {
  spec length = start.steps.size

  require identical(longer.maze, start.maze) and longer.steps.size == length + 1
  require longer.steps[..length] == start.steps and longer.steps[length].heading == heading

  claim every way: Walk {
    if goes_on_by(way, start, [heading]) { goes_on_from(way, longer) }
  } by {
    same_way_same_maze(way, longer, length + 1)
  }
}

// So the search loses no way by turning back where the center is too far.
proof fn no_way_on_beats_the_distances(distances: Map<Spot, Int>, walk: Walk) {
  require never_overstates(distances, walk.maze)
  claim every way: Walk {
    if goes_on_from(way, walk) {
      distances.get(walk.room()) is some(steps) and walk.length() + steps <= way.length()
    }
  } by {
    no_way_beats_the_distances(distances, way, walk.length())
  }
}

// From each room that it passes, a way has at least as far to go as the distances say.
proof fn no_way_beats_the_distances(distances: Map<Spot, Int>, way: Walk, step: Size) {
  require never_overstates(distances, way.maze) and way.has_arrived() and step <= way.steps.size
  claim distances.get(way.room_at(step)) is some(steps) and step + steps <= way.steps.size
  decreases way.steps.size - step

  if step < way.steps.size {
    no_way_beats_the_distances(distances, way, step + 1)
    back = way.steps[step].heading.turned(2)
    prove opens_onto(way.maze, way.room_at(step + 1), back, way.room_at(step))
  }
}
