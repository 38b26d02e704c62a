// Turns a draft into a maze to play.
import ./chambers { Level }
import ./draft { Draft }
import ./judge
import ./maze { Maze }

// It's none unless the verdict is one way.
pub fn level_of(draft: Draft) -> Level? {
  :one_way(way) = judge.judge(draft.maze) else return none
  Level {
    title: draft.shown_title(),
    lesson: "This maze was made in the workshop, and has exactly one way through. Send its address to a friend, and they'll get the same one.",
    maze: Maze { ..draft.maze, cord_length: way.length() },
  }
}
