// What the browser remembers of each made maze that has been opened. It's saved apart from the
// chambers and the numbered mazes, so that nothing here can cost them a cord or a medal.
import json { Json }
import storage
import ./draft { Draft, Title }
import ./link
import ./progress { Visit }

// `maze` is a `link.maze_code`, which all the titles of a maze share.
data Entry { maze: Text, title: Title, visit: Visit = Visit {} }
Entry is Json

// The last one opened comes first.
data Shelf { entries: List<Entry> = [] }
Shelf is Json

live saved =
  storage.slot("cord-and-gates.shelf", Shelf {}, from_text: read_shelf, to_text: write_shelf)

// Each entry has its own line, so even damage that breaks its JSON spoils no other. The blank line
// between two keeps them apart if a line break is what's damaged.
fn write_shelf(shelf: Shelf) -> Text { shelf.entries.map(it => json.encode(it)).join("\n\n") }

fn read_shelf(text: Str) -> Shelf? {
  var shelf = Shelf {}, mazes = Set<Text>()
  for line in text.lines() {
    entry = json.try_decode<Entry>(line) else continue
    if not mazes.has(entry.maze) { shelf.entries.push(entry) }
    mazes.add(entry.maze)
  }

  shelf
}

pub fn read_again() { @saved.read_again() }

pub data Shelved { key maze: Text, draft: Draft, visit: Visit }

// An entry whose maze is damaged is left out.
pub fn listed() -> List<Shelved> {
  @saved.value.entries.filter_map(entry => {
    var draft = try link.read(entry.maze)
    draft.title = entry.title
    Shelved { maze: entry.maze, draft, visit: entry.visit }
  })
}

pub fn visit(draft: Draft) -> Visit {
  maze = link.maze_code(draft)
  @saved.value.entries.first_where(it => it.maze == maze)?.visit else Visit {}
}

pub fn put_first(draft: Draft) {
  maze = link.maze_code(draft)
  @saved.change(shelf => {
    entry = shelf.entries.remove(shelf.place_of(maze, draft.title))
    shelf.entries.insert(0, Entry { ..entry, title: draft.title })
  })
}

pub fn change_visit(draft: Draft, change: pure fn(edit Visit)) {
  maze = link.maze_code(draft)
  @saved.change(shelf => {
    place = shelf.place_of(maze, draft.title)
    change(edit shelf.entries[place].visit)
  })
}

// Adds an entry if the maze has none.
fn Shelf.place_of(edit self, maze: Str, title: Title) -> Int {
  if @entries.find_where(it => it.maze == maze) is some(place) { return place }
  @entries.insert(0, Entry { maze, title })
  0
}
