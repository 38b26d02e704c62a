import ./draft_helpers { walled }
import ./link
import ./visit { Visit }

test "whichever one character of an earlier version's shelf is damaged, at most one entry is lost" {
  written = ["A1-A2", "A1-B1", "B1-B2"].map(wall => Entry {
    maze: link.maze_code(walled(5, wall)),
    title: "a \"b\"\n",
    visit: Visit { route: [:north], had_hint: true },
  })

  text = written.map(it => json.encode(it)).join("\n\n")
  expect parse(text + "\n" + text)?.values() == written
  for at in 0..text.size {
    for stray in ["", "x", "\"", "\n", "\{"] {
      kept = parse(text[..at] + stray + text[at + 1..])?.values() else []
      expect written.count(it => kept.has(it)) >= 2
    }
  }
}
