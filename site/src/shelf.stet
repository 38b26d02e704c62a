// What the browser remembers of each made maze that has been opened. It's saved apart from the
// chambers and the numbered mazes, so that nothing here can cost them a cord or a medal.
import json { Json }
import storage
import widgets/toasts
import ./draft { Draft, Title }
import ./link
import ./visit { Medal, Visit }

// `maze` is a `link.maze_code`, which all the titles of a maze share. A maze that was opened later
// has a higher `turn`, and those that were opened at once may have the same.
data Entry { maze: Text, title: Title, visit: Visit = Visit {}, turn: Size = 0 }
Entry is Json

// A browser has no lock on its storage, so tabs that write one key at once lose each other's
// changes. Each entry has a key of its own, which is this and then its maze.
const key_prefix = "cord-and-gates.shelf/"

var stored = read_entries()
live other_tabs = storage.watch(key_prefix, on.outside_change: read_again())

// The entries that the browser has refused to store.
var unsaved = Map<Text, Entry>()

// Earlier versions kept the whole shelf under one key, last opened first. That's only read now, for
// the mazes that have no key of their own.
data Shelf { entries: List<Entry> = [] }
Shelf is Json

live earlier = storage.slot("cord-and-gates.shelf", Shelf {}, from_text: read_shelf)

// Each entry has its own line, so even damage that breaks its JSON spoils no other.
fn read_shelf(text: Str) -> Shelf? {
  Shelf { entries: first_of_each(text.lines().filter_map(line => json.try_decode<Entry>(line))) }
}

fn first_of_each(entries: [Entry]) -> List<Entry> {
  var firsts = Map<Text, Entry>()
  for entry in entries {
    if not firsts.has(entry.maze) { firsts[entry.maze] = entry }
  }

  firsts.values()
}

fn read_entries() -> Map<Text, Entry> {
  entries = Storage.keys(:local).filter_map(key => read_entry(try key.strip_prefix(key_prefix)))
  Map.of(entries, it => (it.maze, it))
}

fn read_entry(maze: Str) -> Entry? {
  entry = try json.try_decode<Entry>(try Storage.get(:local, key_prefix + maze))
  if entry.maze == maze { entry } else { none }
}

// What another tab has saved takes the place of what this one couldn't.
pub fn read_again() {
  @earlier.read_again()
  before = replace(edit @stored, read_entries())
  @unsaved.retain((maze, _) => @stored.get(maze) == before.get(maze))
}

// The last one opened comes first.
live in_order = first_of_each(@unsaved.values() + @stored.values() + @earlier.value.entries)
  .sorted_by(it => -it.turn)

pub data Shelved { key maze: Text, draft: Draft, medal: Medal }

// An entry whose maze is damaged is left out.
pub fn listed() -> List<Shelved> {
  @in_order.filter_map(entry => {
    var draft = try link.read(entry.maze)
    draft.title = entry.title
    Shelved { maze: entry.maze, draft, medal: entry.visit.medal() }
  })
}

pub fn visit(draft: Draft) -> Visit { entry_of(draft).visit }

pub fn put_first(draft: Draft) {
  read_again()
  save(Entry { ..entry_of(draft), title: draft.title, turn: next_turn() })
}

pub fn change_visit(draft: Draft, change: pure fn(edit Visit)) {
  // Another tab may only just have saved this maze.
  maze = link.maze_code(draft)
  if read_entry(maze) != @stored.get(maze) { read_again() }

  var entry = entry_of(draft)
  change(edit entry.visit)
  save(entry)
}

// It's a new one if the maze has none.
fn entry_of(draft: Draft) -> Entry {
  maze = link.maze_code(draft)
  @unsaved.get(maze)
    else @stored.get(maze)
    else @earlier.value.entries.first_where(it => it.maze == maze)
    else Entry { maze, title: draft.title, turn: next_turn() }
}

// A damaged entry may have the last turn that there is, and mustn't stop others from being saved.
fn next_turn() -> Size {
  last = @in_order.first()?.turn else 0
  Size.of(last + 1) else last
}

fn save(entry: Entry) {
  @unsaved[entry.maze] = entry
  store_unsaved()
}

fn store_unsaved() {
  for entry in @unsaved.values() {
    if not Storage.set(:local, key_prefix + entry.maze, json.encode(entry)) { continue }
    @stored[entry.maze] = entry
    _ = @unsaved.swap_remove(entry.maze)
  }
}

task warn_of_unsaved {
  run while not @unsaved.is_empty()

  text = "Your changes couldn't be saved on this device."
  while await toasts.show_with_button(text, "Try again", kind: :error, duration: 0s) {
    store_unsaved()
  }
}
