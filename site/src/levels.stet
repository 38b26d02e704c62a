// Mazes are numbered. The chambers come first, and each number after them is built when it's asked
// for, always in the same way, so that a link to one shows everyone the same maze.
import ./builder { Recipe }
import ./chambers { Level, chambers }

const last_number = 999_999

pub type Number = Int where 1 <= it <= last_number

pub fn parse(text: Str) -> Number? { Number.of(try text.to_int()) }

pub fn is_chamber(number: Number) -> Bool { number <= chambers.size }

// Saved routes and shared links depend on these, and on every choice that the builder makes.
const recipes: List<Recipe> = [
  Recipe {
    size: 7,
    steps_per_bell: 3,
    swinging: [:gold, :gold, :jade, :jade, :jade],
    length: 21,
    holds: 2,
  },
  Recipe {
    size: 7,
    steps_per_bell: 4,
    swinging: [:gold, :gold, :violet, :violet],
    wheeling: [:azure, :azure],
    length: 21,
    holds: 2,
  },
  Recipe {
    size: 7,
    steps_per_bell: 2,
    swinging: [:jade, :jade, :violet, :violet, :violet],
    length: 19,
    holds: 2,
  },
  Recipe {
    size: 9,
    steps_per_bell: 4,
    swinging: [:gold, :gold, :gold, :jade, :jade, :violet, :violet],
    length: 26,
    holds: 1,
  },
]

// A try at building a maze can fail, so the caller counts `tries` up from 0 until it gets one.
pub fn try_level(number: Number, tries: Int) -> Level? {
  if is_chamber(number) { return chambers[number - 1] }

  maze = try builder.attempt(recipes[number % recipes.size], tries * last_number + number)
  Level {
    title: "Uncharted Maze {number}",
    lesson: "This maze was built from its number, and has exactly one way through. Send its address to a friend, and they'll get the same one.",
    maze,
  }
}
