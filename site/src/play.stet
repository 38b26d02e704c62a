// A walk that's being drawn, and the step of it that's on show.
import ./grid { Heading, Spot }
import ./walk { Obstacle, Walk }

pub type Play { pub readonly walk: Walk, pub readonly shown: Size }
  claim @shown <= @walk.steps.size

pub fn Play.new(take walk: Walk) -> Play {
  claim identical(result.walk, walk) and result.shown == walk.steps.size

  shown = walk.length()
  Play { walk, shown }
}

// What's on show is the walk itself, shortened to that step, so scrubbing and reeling in agree.
pub fn Play.seen(self) -> Walk {
  claim result.steps == @walk.steps[..@shown] and identical(result.maze, @walk.maze)

  @walk.up_to(@shown)
}

pub fn Play.is_looking_back(self) -> Bool { @shown < @walk.length() }

pub fn Play.scrub(edit self, step: Int) {
  claim identical(@walk, old @walk)
  claim if 0 <= step <= @walk.steps.size { @shown == step }
  claim if step < 0 { @shown == 0 }
  claim if step > @walk.steps.size { @shown == @walk.steps.size }

  @shown = step.clamp(0, @walk.length())
}

// Shortens the cord to this step, and shows its new end.
pub fn Play.cut(edit self, step: Size) {
  claim @walk.steps == (old @walk).steps[..min(step, (old @walk).steps.size)]
  claim @shown == @walk.steps.size and identical(@walk.maze, (old @walk).maze)

  @walk.shorten(step)
  @shown = @walk.length()
}

// Goes one room from the step on show, or else returns what's in the way. Going back from the end
// reels the cord in, and elsewhere going along the cord only scrubs. Leaving the cord drops the
// rest of it.
pub fn Play.move(edit self, heading: Heading) -> Obstacle? {
  spec before = old @walk
  spec at = old @shown
  spec goes_back = at > 0 and heading.is_opposite(before.steps[at - 1].heading)
  spec goes_along = at < before.steps.size and heading == before.steps[at].heading

  // It takes every legal step and every step back, and nothing else.
  claim (result is none) == (goes_back or before.may_go_from(at, heading))
  claim if result is not none { identical(self, old self) }
  claim if result is some(reason) { before.is_in_the_way(reason, at, heading) }
  claim identical(@walk.maze, before.maze)

  // Going back from the end is a shortening by one.
  claim if goes_back and at == before.steps.size {
    @walk.steps == before.steps[..at - 1] and @shown == at - 1
  }

  // Going along the cord, either way, keeps all of it.
  claim if goes_back and at < before.steps.size { identical(@walk, before) and @shown == at - 1 }
  claim if goes_along {
    result is none and identical(@walk, before) and @shown == at + 1
  }

  // Walking on, or off the cord, keeps the steps up to the one on show and adds this one.
  claim if result is none and not goes_back and not goes_along {
    @walk.steps.size == at + 1
      and @walk.steps[..at] == before.steps[..at]
      and @walk.steps[at].heading == heading
      and @shown == at + 1
  }

  // Whatever the rules above say, the ball goes to the next room that way, and what's still on
  // show of the old walk is just as it was.
  claim if result is none { @walk.room_at(@shown) == before.room_at(at).beyond(heading) }
  claim @walk.steps[..min(at, @shown)] == before.steps[..min(at, @shown)]

  room = @walk.room_at(@shown).beyond(heading)
  if @shown > 0 and room == @walk.room_at(@shown - 1) {
    if @is_looking_back() { @shown -= 1 } else { @cut(@shown - 1) }
    return none
  }

  if @is_looking_back() and room == @walk.room_at(@shown + 1) {
    @shown += 1
    return none
  }

  var branch = @seen()
  if not branch.go(heading) { return branch.obstacle(heading) }
  self = Play(branch)
  none
}

// The step at which the cord reaches this room, if it does.
pub fn Play.step_in(self, room: Spot) -> Int? {
  claim if result is some(step) { 0 <= step <= @walk.steps.size }
  claim every step in 0..=@walk.steps.size {
    (result == some(step)) == (@walk.room_at(step) == room)
  }

  for step in 0..=@walk.length() {
    if @walk.room_at(step) == room { return step }
  }

  none
}

// The way to go next, to follow a pointer that's in the target room. It's always a way that gets
// closer, and it's an open one if there's a choice.
pub fn Play.heading_to(self, target: Spot) -> Heading? {
  spec here = @walk.room_at(@shown)
  claim if result is some(heading) { here.offset_to(target, heading) > 0 }
  claim if result is some(heading) {
    here.beside(heading).distance(target) < here.distance(target)
  }

  // A drag only goes back along the cord if the pointer is on an earlier part of it.
  claim if result is some(heading)
      and @shown > 0
      and here.beyond(heading) == @walk.room_at(@shown - 1) {
    any step in 0..@shown { @walk.room_at(step) == target }
  }

  from = @walk.room_at(@shown)
  closer = Heading.all.filter(it => from.offset_to(target, it) > 0)

  // A pointer that's on the cord means to go along it, and not to take a short cut beside it.
  if @step_in(target) is some(step) and step != @shown {
    next = @walk.room_at(if step < @shown { @shown - 1 } else { @shown + 1 })
    if closer.first_where(it => from.beyond(it) == next) is some(heading) { return heading }
    if step < @shown { return closer.first_where(it => from.beyond(it) == target) }
  }

  seen = @seen()
  ahead = closer.filter(it => @shown == 0 or from.beyond(it) != @walk.room_at(@shown - 1))
  ahead.min_by(it => (seen.obstacle(it) is not none, -from.offset_to(target, it)))
}
