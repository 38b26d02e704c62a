// The maze that's open, and the walk that's being drawn in it.
import ./chambers { Level, chambers }
import ./grid { Heading }
import ./play { Play }
import ./walk { Walk }

pub var level: Level = chambers[0]
pub var play = Play(Walk(chambers[0].maze))

// The walk up to the step on show. All that the board says about the gates comes from this.
pub live seen = @play.seen()

pub fn move(heading: Heading) { _ = @play.move(heading) }
