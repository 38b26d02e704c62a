// What the browser remembers of each made maze that has been opened. It's saved apart from the
// chambers and the numbered mazes, so that nothing here can cost them a cord or a medal.
import storage
import widgets/toasts
import ./draft { Draft }
import ./link
import ./old_shelf
import ./shelf_entry { Entry }
import ./visit { Medal, Visit }

var stored = shelf_entry.read_all()
live other_tabs = storage.watch(shelf_entry.key_prefix, on.outside_change: read_again())

// The entries that the browser has refused to store.
var unsaved = Map<Text, Entry>()

// What another tab has saved takes the place of what this one couldn't.
pub fn read_again() {
  old_shelf.read_again()
  before = replace(edit @stored, shelf_entry.read_all())
  @unsaved.retain((maze, _) => @stored.get(maze) == before.get(maze))
}

// A maze may have an entry in all three places, and this is the one that counts.
fn find(maze: Str) -> Entry? {
  @unsaved.get(maze) else @stored.get(maze) else old_shelf.entries.get(maze)
}

// The last one opened comes first.
live in_order = Set.of(@unsaved.keys() + @stored.keys() + old_shelf.entries.keys())
  .filter_map(maze => find(maze))
  .sorted_by(it => -it.turn)

pub data Shelved { key maze: Text, draft: Draft, medal: Medal }

// An entry whose maze is damaged is left out.
pub fn listed() -> List<Shelved> {
  @in_order.filter_map(entry => {
    var draft = try link.read(entry.maze)
    draft.title = entry.title
    Shelved { maze: entry.maze, draft, medal: entry.visit.medal() }
  })
}

pub fn visit(draft: Draft) -> Visit { entry_of(draft).visit }

pub fn put_first(draft: Draft) {
  read_again()
  save(Entry { ..entry_of(draft), title: draft.title, turn: next_turn() })
}

pub fn change_visit(draft: Draft, change: pure fn(edit Visit)) {
  // Another tab may only just have saved this maze.
  maze = link.maze_code(draft)
  if shelf_entry.read(maze) != @stored.get(maze) { read_again() }

  var entry = entry_of(draft)
  change(edit entry.visit)
  save(entry)
}

// It's a new one if the maze has none.
fn entry_of(draft: Draft) -> Entry {
  maze = link.maze_code(draft)
  find(maze) else Entry { maze, title: draft.title, turn: next_turn() }
}

// A damaged entry may have the last turn that there is, and mustn't stop others from being saved.
fn next_turn() -> Size {
  last = @in_order.first()?.turn else 0
  Size.of(last + 1) else last
}

fn save(entry: Entry) {
  @unsaved[entry.maze] = entry
  store_unsaved()
}

fn store_unsaved() {
  for entry in @unsaved.values() {
    if not shelf_entry.store(entry) { continue }
    @stored[entry.maze] = entry
    _ = @unsaved.swap_remove(entry.maze)
  }
}

task warn_of_unsaved {
  run while not @unsaved.is_empty()

  text = "Your changes couldn't be saved on this device."
  while await toasts.show_with_button(text, "Try again", kind: :error, duration: 0s) {
    store_unsaved()
  }
}
