// Turns a draft into a maze to play.
import ./chambers { Level }
import ./draft { Draft }
import ./judge { is_way }
import ./maze { Maze }
import ./walk { Walk }

// It's none unless the verdict is one way.
pub fn level_of(draft: Draft) -> Level? {
  // It's the maze that was made, on a cord of its own.
  claim if result is some(level) {
    identical(level.maze, Maze { ..draft.maze, cord_length: level.maze.cord_length })
  }

  // It can be won, in just one way, and that takes all of the cord.
  claim if result is some(level) {
    any way: Walk {
      is_way(way, level.maze) and way.cord_left() == 0 and every other: Walk {
        if is_way(other, level.maze) { other.steps == way.steps }
      }
    }
  }

  :one_way(way) = judge.judge(draft.maze) else return none
  taut = way.with_cord(way.length())
  prove every other: Walk {
    if is_way(other, taut.maze) { other.steps == taut.steps }
  } by {
    if is_way(other, taut.maze) {
      prove is_way(other.with_cord(draft.maze.cord_length), draft.maze)
    }
  }

  Level {
    title: draft.shown_title(),
    lesson: "This maze was made in the workshop, and has exactly one way through. Send its address to a friend, and they'll get the same one.",
    maze: taut.maze,
  }
}
