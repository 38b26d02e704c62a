// What the browser remembers of each maze.
import json { Json }
import storage
import ./chambers { chambers }
import ./grid { Heading }
import ./place { Place }
import ./walk { Walk }

// Only the route is kept. It's walked again when it's loaded, so no save can break a rule.
pub data Visit { route: List<Heading> = [], is_solved: Bool = false, had_hint: Bool = false }
Visit is Json

data Progress { visits: Map<Text, Visit> = Map() }
Progress is Json

live saved = storage.slot("cord-and-gates", Progress {})

pub fn visit(place: Place) -> Visit { @saved.value.visits.get(place.id()) else Visit {} }

pub fn first_unsolved() -> Place? {
  for number in 1..=chambers.size {
    if not visit(:chamber(number)).is_solved { return :chamber(number) }
  }

  none
}

pub fn keep_walk(place: Place, walk: Walk) {
  @saved.change(progress => {
    edit kept = progress.visits.get_or_insert(place.id(), Visit {})
    kept.route = walk.route()
    kept.is_solved = kept.is_solved or walk.has_arrived()
  })
}

// A hint counts only until the maze has been solved.
pub fn keep_hint(place: Place) {
  if visit(place).is_solved { return }
  @saved.change(progress => progress.visits.get_or_insert(place.id(), Visit {}).had_hint = true)
}
