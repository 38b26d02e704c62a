// One made maze's entry on the shelf, and the key that it's stored under.
import json { Json }
import ./draft { Title }
import ./visit { Visit }

// `maze` is a `link.maze_code`, which all the titles of a maze share. A maze that was opened later
// has a higher `turn`, and those that were opened at once may have the same.
pub data Entry { maze: Text, title: Title, visit: Visit = Visit {}, turn: Size = 0 }
Entry is Json

// A browser has no lock on its storage, so tabs that write one key at once lose each other's
// changes. Each entry has a key of its own, which is this and then its maze.
pub const key_prefix = "cord-and-gates.shelf/"

pub fn read_all() -> Map<Text, Entry> {
  entries = Storage.keys(:local).filter_map(key => read(try key.strip_prefix(key_prefix)))
  Map.of(entries, it => (it.maze, it))
}

pub fn read(maze: Str) -> Entry? {
  entry = try json.try_decode<Entry>(try Storage.get(:local, key_prefix + maze))
  if entry.maze == maze { entry } else { none }
}

// Returns false if the browser refuses it.
pub fn store(entry: Entry) -> Bool {
  Storage.set(:local, key_prefix + entry.maze, json.encode(entry))
}
