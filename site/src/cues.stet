// What's heard, and what ripples over the board, as the step on show moves forward.
import storage
import ./speaker { Sound, Speaker }
import ./walk { Walk }

live sound_setting = storage.slot("cord-and-gates.sound", true)
pub live has_sound = @sound_setting.value

// The board starts a ripple each time that this goes up.
pub var rings = 0

pub fn toggle_sound() { @sound_setting.set(not @has_sound) }

pub fn reset() { @rings = 0 }

pub fn play(before: Walk, after: Walk) {
  claim before Speaker.play(_) { last Speaker.is_allowed() returned true }

  if after.length() <= before.length() { return }

  has_rung = bells(after) > bells(before)
  if has_rung { @rings += 1 }
  if after.has_arrived() { return sound(:fanfare) }
  sound(if has_rung { :bell } else { :footstep })
  if jams(after) > jams(before) { sound(:jam) }
}

fn sound(which: Sound) {
  if @has_sound and Speaker.is_allowed() { Speaker.play(which) }
}

fn bells(walk: Walk) -> Int { walk.length() / walk.maze.steps_per_bell }

fn jams(walk: Walk) -> Int { walk.maze.colors().count(color => walk.is_jammed(color)) }
