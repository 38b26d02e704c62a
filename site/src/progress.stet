// What the browser remembers of each maze.
import json { Json }
import storage
import ./draft { Draft }
import ./levels { Number }
import ./link
import ./shelf
import ./visit { Visit }
import ./walk { Walk }

// Where a maze came from, which decides whose cord and medal it has.
pub type Source = numbered(Number) | made(Draft)

pub fn Source.key(self) -> Text {
  match self {
    :numbered(number) => "{number}"
    :made(draft) => link.maze_code(draft)
  }
}

data Progress { visits: Map<Text, Visit> = Map() }
Progress is Json

live saved = storage.slot("cord-and-gates", Progress {}, from_text: read_progress)

fn read_progress(text: Str) -> Progress? { json.try_decode<Progress>(text) else salvage(text) }

// Keeps each entry that can be read by itself, so that a damaged one costs no other maze anything.
fn salvage(text: Str) -> Progress? {
  // Without these, a repeated name or deep nesting in one entry would fail the whole save.
  options = json.Options { allow_duplicates: true, keep_deeper_raw: true }
  save = json.parse_with(text, options) catch _ { return none }

  var progress = Progress {}
  for entry in try save.at("visits").as_object() {
    progress.visits[entry.name] = entry.value.decode<Visit>() catch _ { continue }
  }

  progress
}

pub fn read_again() {
  @saved.read_again()
  shelf.read_again()
}

pub fn visit(source: Source) -> Visit {
  match source {
    :numbered(number) => @saved.value.visits.get("{number}") else Visit {}
    :made(draft) => shelf.visit(draft)
  }
}

// The first maze from this number on that hasn't been solved.
pub fn first_unsolved(from: Int) -> Number {
  var number = Number.of(from) else return 1
  while visit(:numbered(number)).is_solved { number = Number.of(number + 1) else return 1 }
  number
}

pub fn first_unsolved_chamber() -> Number {
  number = first_unsolved(1)
  if levels.is_chamber(number) { number } else { 1 }
}

pub fn keep_walk(source: Source, walk: Walk) {
  change_visit(source, (edit kept) => {
    kept.route = walk.route()
    kept.is_solved = kept.is_solved or walk.has_arrived()
  })
}

// A hint counts only until the maze has been solved, which another tab may only just have done.
pub fn keep_hint(source: Source) {
  change_visit(source, (edit kept) => if not kept.is_solved { kept.had_hint = true })
}

fn change_visit(source: Source, change: pure fn(edit Visit)) {
  match source {
    :numbered(number) =>
      @saved.change(it => change(edit it.visits.get_or_insert("{number}", Visit {})))
    :made(draft) => shelf.change_visit(draft, change)
  }
}
