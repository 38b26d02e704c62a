// Earlier versions kept the whole shelf under one key. That's still read, but never written.
import json
import storage
import ./shelf_entry { Entry }

live saved = storage.slot("cord-and-gates.shelf", Map<Text, Entry>(), from_text: parse)

// The last one opened comes first.
pub live entries = @saved.value

pub fn read_again() { @saved.read_again() }

// Each entry has its own line, so even damage that breaks its JSON spoils no other. A maze's first
// line is the one that counts.
fn parse(text: Str) -> Map<Text, Entry>? {
  var found = Map<Text, Entry>()
  for line in text.lines() {
    entry = json.try_decode<Entry>(line) else continue
    if not found.has(entry.maze) { found[entry.maze] = entry }
  }

  found
}
